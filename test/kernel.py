#!/usr/bin/env python3
"""Runs the built program on real processes, whose tables are known, and on the real kernel.

Each test gets a new Subject for each parameter that it has. One that can't run here returns why."""
import ctypes
import glob
import inspect
import json
import os
import platform
import random
import re
import shutil
import subprocess
import sys
import tempfile

from helpers import (
    BLOCK, CHURN, GIB, MIB, OLD_KERNEL, PAGE, Subject, THIS_KERNEL, TIB, cache_and_users,
    can_follow_map_files, command, is_marked, needed_by_plan, only_looks, own_memory,
    read_as_a_child_leaves, read_proc, report, report_without_map_files, run, run_interrupted,
    state_of, still_needed, subjects, tables_of, tables_to_fill, wait_for_state,
)


# The count.


def test_only_touched_memory_costs_tables(subject):
    subject.map("shared", 0, 4 * GIB)
    assert subject.tables() == {}
    subject.do("write", 0, 2 * GIB, 2 * BLOCK)
    assert subject.tables() == {0: [512, 2, 1]}


def test_neighbors_share_a_table(subject):
    subject.map("shared", 0, MIB)
    subject.map("private", MIB, MIB)
    subject.do("write", 0, BLOCK)
    assert subject.tables() == {0: [1, 1, 1], MIB: [1, 1, 1]}


def test_reading_private_memory_costs_tables_though_nothing_is_resident(subject):
    subject.map("private", 0, GIB)
    subject.do("read", 0, GIB, BLOCK)
    assert subject.tables() == {0: [512, 1, 1]}


def test_emptied_tables_are_unexplained(subject):
    subject.map("private", 0, GIB)
    subject.do("write", 0, 10 * BLOCK, BLOCK)
    for block in range(3):
        subject.do("discard", block * BLOCK, PAGE)
    assert subject.tables(unexplained=3 * PAGE) == {0: [7, 1, 1]}


def test_private_transparent_huge_pages_save_nothing(subject):
    subject.do("private", 0, 16 * BLOCK)
    subject.can("huge", 0, 16 * BLOCK)
    subject.do("write", 0, 8 * BLOCK, BLOCK)
    subject.do("read", 8 * BLOCK, 8 * BLOCK, BLOCK)
    assert subject.tables() == {0: [16, 1, 1]}


def test_shared_transparent_huge_pages_save_tables(subject):
    subject.do("shared", 0, 8 * BLOCK)
    subject.do("write", 0, 8 * BLOCK)
    if subject.tables() != {0: [8, 1, 1]}:
        return "shared memory is in huge pages already"
    if not subject.can("collapse", 2 * BLOCK, 5 * BLOCK):
        return "no huge pages for shared memory"
    subject.do("write", 0, 8 * BLOCK)
    assert subject.tables() == {0: [3, 1, 1]}


def test_reserved_huge_pages_save_tables(subject):
    if not subject.can("hugetlb", 0, 2 * BLOCK):
        return "no reserved huge pages"
    subject.do("write", 0, 2 * BLOCK, BLOCK)
    assert subject.tables() == {0: [0, 1, 1]}


def test_entries_without_pages_cost_tables(subject):
    # A guard page's entry is of the same kind as a swapped page's.
    subject.map("private", 0, GIB)
    if not subject.can("guard", 0, 3 * BLOCK):
        return "no guard pages"
    assert subject.tables() == {0: [3, 1, 1]}


def test_each_worker_pays_for_the_cache_that_it_has_touched(subject):
    subject.map("shared", 0, 2 * GIB)
    subject.do("write", 0, 2 * GIB, BLOCK)
    for size in [0, GIB, 2 * GIB]:
        subject.do("worker", 0, size, BLOCK)
    found = report(subject, "--children")
    tables = sorted(tables_of(process).get(0, []) for process in found["processes"])
    assert tables == [[], [512, 1, 1], [1024, 2, 1], [1024, 2, 1]], tables
    cache = found["sources"][0]
    assert (cache["touched_by"], cache["own_bytes"]) == (3, (514 + 2 * 1027) * PAGE), cache


def test_random_layouts_leave_nothing_unexplained(subject):
    chance = random.Random(1)
    at = 0
    for _ in range(300):
        size = PAGE * chance.choice([1, 3, 511, 512, 513, 5000, 300_000])
        subject.map(chance.choice(["shared", "private"]), at, size)
        for _ in range(chance.randrange(5)):
            offset = chance.choice([0, size - PAGE, chance.randrange(size)])
            subject.do(chance.choice(["read", "write"]), at + offset, 1)
        at += size + chance.choice([0, 0, PAGE, BLOCK, GIB, 20 * GIB])
    assert len(subject.tables()) > 100


def test_a_terabyte_and_many_regions(subject):
    subject.map("private", 0, 1024 * GIB)
    subject.do("read", 0, 1024 * GIB, 32 * BLOCK)
    for i in range(1, 20_001):
        subject.map("private", 1024 * GIB + i * MIB, PAGE)
        subject.do("write", 1024 * GIB + i * MIB, 1)
    tables = subject.tables()
    assert tables[0] == [16_384, 1024, 2] and len(tables) == 20_001


# The projections.


def test_the_projection_for_a_touched_cache_comes_true(subject):
    subject.map("shared", 3 * PAGE, 3 * GIB)
    subject.do("write", 3 * PAGE, GIB, 7 * BLOCK)
    [projected] = [row["total_bytes"] for row in report(subject)["projections"]
                   if row["is_all_touched"] and row["page_limit"] == PAGE]
    subject.do("write", 3 * PAGE, 3 * GIB, BLOCK)
    subject.do("write", 3 * GIB, PAGE)
    assert report(subject)["totals"]["kernel_bytes"] == projected


def test_all_touched_stops_at_the_end_of_a_file():
    for size, start, tables in [(GIB, 0, 514), (GIB, GIB // 2, 258), (GIB, GIB, 0), (BLOCK + 1, 0, 4)]:
        with Subject() as subject, tempfile.NamedTemporaryFile(dir=".") as file:
            file.truncate(size)
            subject.map_file(file, start=start)
            found = report(subject)
            assert tables_to_fill(found)[0] == tables, (size, start, tables_to_fill(found))
            assert found["unsized_regions"] == 0 and subject.tables() == {}


def test_the_projection_for_a_small_file_in_a_large_region_comes_true(subject):
    with tempfile.NamedTemporaryFile(dir=".") as file:
        file.truncate(MIB)
        subject.map_file(file)
        projected = report(subject)["projections"][1]["total_bytes"]
        subject.do("read", 0, MIB)
        found = report(subject)
    assert found["totals"]["kernel_bytes"] == projected and tables_to_fill(found) == [0, 0, 0]


def test_a_file_in_memory_or_with_no_name_has_an_end_too():
    if not can_follow_map_files():
        return "finding a file that has no name takes root"
    for make, tables in [(lambda: tempfile.NamedTemporaryFile(dir="/dev/shm"), [514, 2, 1]),
                         (lambda: open(os.memfd_create("cache"), "wb"), [514, 2, 1]),
                         (lambda: tempfile.TemporaryFile(dir="."), [514, 514, 514])]:
        with Subject() as subject, make() as file:
            file.truncate(GIB)
            subject.map_file(file)
            assert tables_to_fill(report(subject)) == tables


def test_a_file_whose_size_cannot_be_learned_is_filled_whole_and_counted(subject):
    with tempfile.TemporaryFile(dir=".") as file:
        file.truncate(GIB)
        subject.map_file(file)
    subject.map("shared", 2 * TIB, GIB)
    found = report_without_map_files(subject)
    assert (tables_to_fill(found)[0], found["unsized_regions"]) == (525_314 + 514, 1)


def test_a_file_is_found_by_its_name_until_another_takes_it(subject):
    with open("table", "wb") as file:
        file.truncate(GIB)
        subject.map_file(file)
    found = report_without_map_files(subject)
    assert (tables_to_fill(found)[0], found["unsized_regions"]) == (514, 0)
    os.remove("table")
    for name in ["table", "table (deleted)"]:
        open(name, "wb").close()
    found = report_without_map_files(subject)
    assert (tables_to_fill(found)[0], found["unsized_regions"]) == (525_314, 1)


def test_a_device_is_filled_whole(subject):
    with open("/dev/zero", "rb") as device:
        subject.map_file(device, GIB)
    for found in [report(subject), report_without_map_files(subject)]:
        assert (tables_to_fill(found)[0], found["unsized_regions"]) == (514, 0)


def test_a_cache_in_several_regions_is_reserved_once(subject):
    subject.do("shared", 0, 4 * GIB)
    if not subject.can("small", GIB + PAGE, GIB + PAGE):
        return "no transparent huge pages, whose advice splits the region"
    reserves = [row["reserve_bytes"] for row in report(subject)["projections"]]
    assert reserves == [0, 0] + [4 * GIB] * 4, reserves


# The plans.


def test_a_servers_cache_is_planned_once_and_to_the_end_of_its_file(subject):
    subject.map("private", 0, 256 * MIB)
    subject.do("write", 0, 256 * MIB)
    with tempfile.NamedTemporaryFile(dir="/dev/shm") as file:
        file.truncate(3 * MIB)
        for at in [GIB, 2 * GIB]:
            subject.map_file(file, 64 * MIB, at=at)
        assert own_memory(subject, "--fit") >= 256 * MIB
        for _ in range(10):
            subject.do("worker", 0, 0)
        assert needed_by_plan(subject, "--children") == [3, 4, 4]
        found = report(subject, "--children", "--fit")
        text = subprocess.check_output(command(subject, "--children", "--fit"), text=True)
    assert re.search(r"^Room: (.*)", text, re.M)[1] == re.search(r"with (.*) available", text)[1], text
    plans = found["fit"]["plans"]
    assert all(plan["worker_memory_bytes"] < 16 * MIB for plan in plans), plans
    assert [plan["huge_pages"] for plan in plans] == [[]] + [[{"page_bytes": BLOCK, "count": 2}]] * 2, plans
    # With larger pages, each of the two regions needs one table, in each of the 11 processes.
    assert [plan["growth_bytes"] - 22 * PAGE for plan in plans[1:]] == [4 * MIB] * 2, plans


def test_what_is_written_in_a_cache_is_no_longer_to_come_and_is_not_a_workers_own(subject):
    subject.map("shared", 0, 64 * MIB)
    subject.do("write", 0, 48 * MIB)
    assert still_needed(subject) == 16 and own_memory(subject, "--fit") < 16 * MIB


def test_a_caches_page_counts_in_full_whoever_else_maps_it():
    with cache_and_users(3, is_full=False) as (file, a, b, c):
        for user in [a, b, c]:
            user.map_file(file, 64 * MIB, way="writable:")
        a.do("write", 0, 16 * MIB)
        b.do("read", 8 * MIB, 16 * MIB)
        c.do("read", 0, 32 * MIB)
        needed = [still_needed(a), still_needed(a, b), still_needed(a, b, c)]
        assert needed == [48, 40, 32], needed


def test_a_full_cache_needs_nothing_however_its_workers_read_it():
    for way in ["", "private:"]:
        with cache_and_users(9) as (file, server, *workers):
            server.map_file(file, 64 * MIB)
            for worker in workers:
                worker.map_file(file, 64 * MIB, way=way)
            for user in [server, *workers]:
                user.do("read", 0, 64 * MIB)
            assert still_needed(workers[0]) == still_needed(server, *workers) == 0


def test_a_private_mapping_has_the_caches_pages_until_it_copies_them():
    with cache_and_users(2) as (file, a, b):
        a.map_file(file, 64 * MIB)
        b.map_file(file, 64 * MIB, way="private:")
        before = own_memory("--like", b)
        b.do("read", 0, 32 * MIB)
        b.do("write", 0, 8 * MIB)
        assert still_needed(a, b) == still_needed(a, "--like", b) == 40
        assert own_memory(a, "--like", b) == before + 8 * MIB


def test_a_private_mapping_adds_nothing_to_a_caches_full_size():
    def huge_pages(*arguments):
        return report("--fit", *arguments)["fit"]["plans"][1]["huge_pages"]

    with cache_and_users(2) as (file, a, b):
        a.map_file(file, 16 * MIB)
        b.map_file(file, 64 * MIB, way="private:")
        b.do("read", 8 * MIB, 56 * MIB)
        assert still_needed(a, b) == still_needed(b, a) == 8
        assert huge_pages(a, b) == [{"page_bytes": BLOCK, "count": 8}]
        assert still_needed(b) == 0 and huge_pages(b) == []


def test_a_region_that_cannot_be_accessed_has_none_of_a_cache():
    with cache_and_users(2) as (file, a, b):
        for user, size in [(a, 16 * MIB), (b, 64 * MIB)]:
            user.map_file(file, 64 * MIB)
            user.do("read", 0, size)
        b.do("protect", 0, 64 * MIB)
        assert still_needed(a, b) == 48


def test_a_child_of_vfork_does_not_fill_its_parents_cache(subject):
    subject.map("shared", 0, 64 * MIB)
    subject.do("write", 0, 32 * MIB)
    subject.map("private", GIB, MIB)
    with subject.stopped_child(GIB, MIB):
        assert still_needed(subject, "--children") == 32


def test_a_caches_huge_pages_are_in_memory_and_its_guard_pages_are_not(subject):
    subject.do("shared", 0, 64 * MIB)
    subject.do("write", 0, 16 * MIB)
    if not subject.can("collapse", 0, 8 * MIB) or not subject.can("guard", 32 * MIB, 8 * MIB):
        return "no huge pages or guard pages for shared memory"
    subject.do("write", 0, 16 * MIB)
    assert still_needed(subject) == 48


def test_only_what_is_written_in_a_private_mapping_of_a_file_is_a_workers_own(subject):
    with open(os.memfd_create("cache"), "wb", 0) as file:
        file.write(b"x" * 64 * MIB)
        subject.map_file(file, 64 * MIB, way="private:")
    before = own_memory(subject, "--fit")
    subject.do("read", 0, 64 * MIB)
    assert own_memory(subject, "--fit") == before
    subject.do("write", 0, 8 * MIB)
    shown = re.search(r"/memfd:cache.*?Private_Dirty: +(\d+).*?Anonymous: +(\d+)", read_proc(subject.pid, "smaps"), re.S)
    assert shown.groups() == ("65536", "8192"), shown.groups()
    assert own_memory(subject, "--fit") == own_memory("--like", subject) == before + 8 * MIB


def test_a_named_worker_is_found_by_its_thread_and_a_large_helper_does_not_change_it(subject):
    subject.end_first_thread()
    [thread] = set(os.listdir(f"/proc/{subject.pid}/task")) - {str(subject.pid)}
    with Subject() as helper:
        helper.map("private", 0, 256 * MIB)
        helper.do("write", 0, 256 * MIB)
        found = report(helper, "--like", thread, "--like", subject)
        alone = report(subject, "--fit")
    assert [process["pid"] for process in found["processes"]] == [helper.pid, subject.pid]
    assert found["fit"]["like_pids"] == [subject.pid]
    for key in ["worker_table_bytes", "worker_memory_bytes"]:
        assert [plan[key] for plan in found["fit"]["plans"]] == [plan[key] for plan in alone["fit"]["plans"]]


def test_a_cache_with_two_names_is_planned_and_reserved_once(subject):
    with tempfile.TemporaryDirectory(dir="/dev/shm") as folder, open(f"{folder}/cache", "wb") as file:
        file.truncate(GIB)
        os.link(file.name, f"{folder}/link")
        subject.map_file(file, GIB)
        with open(f"{folder}/link", "rb") as link:
            subject.map_file(link, GIB, at=TIB)
        assert still_needed(subject) == 1024
        found = report(subject, "--fit")
    assert sum(row["name"].startswith(folder) for row in found["sources"]) == 2
    assert found["fit"]["plans"][2]["huge_pages"] == [{"page_bytes": GIB, "count": 1}]
    reserves = [row["reserve_bytes"] for row in found["projections"]]
    assert reserves == [0, 0] + [GIB] * 4, reserves


# Finding a process.


def test_a_process_is_found_by_its_own_name_and_no_other():
    unique = b"%08d" % os.getpid()
    for own, other in [("рабА".encode(), "рабя".encode()), (b"db\xfe", b"db\xff"),
                       (b"db\xfe", "db\ufffd".encode()), ("\U0010fefe".encode(), b"\xfe")]:
        os.symlink("subject", unique + own)
        with Subject(b"./" + unique + own) as subject:
            [found] = report("--name", os.fsdecode(unique + own))["processes"]
            code, output, errors = run("--name", os.fsdecode(unique + other))
        os.remove(unique + own)
        assert (found["pid"], found["name"]) == (subject.pid, (unique + own)[:15].decode(errors="replace")), found
        assert (code, output) == (1, "") and "no process is named" in errors, other


def test_a_process_whose_first_thread_has_exited(subject):
    subject.map("private", 0, GIB)
    subject.do("write", 0, GIB, BLOCK)
    subject.end_first_thread()
    assert subject.tables() == {0: [512, 1, 1]}
    if can_follow_map_files():
        with tempfile.TemporaryFile(dir=".") as file:
            subject.map_file(file, at=TIB)
        assert tables_to_fill(report(subject)) == [0, 0, 0]


# Processes that change while they're read.


def test_a_process_that_keeps_changing():
    with subprocess.Popen([sys.executable, "-c", CHURN], stdout=subprocess.PIPE) as busy:
        try:
            busy.stdout.readline()
            for kernel in [THIS_KERNEL, OLD_KERNEL] * 25:
                found = report(busy.pid, "--children", kernel=kernel)
                assert found["processes"][0]["pid"] == busy.pid
        finally:
            busy.kill()


def test_a_process_that_keeps_running_its_program_again_is_never_free():
    with subprocess.Popen(["./restart"]) as busy:
        try:
            for _ in range(2000):
                code, output, errors = run("--like", busy.pid, "--room", "1G", "--regions", "--json")
                if code != 0:
                    assert (code, output) == (1, ""), (code, output, errors)
                    continue
                found = json.loads(output)
                [process] = found["processes"]
                assert process["regions"] and found["fit"]["plans"][0]["worker_table_bytes"] > 0, process
                names = {os.path.basename(row["name"]) for row in found["sources"]}
                assert process["has_changed"] or {"restart", "[stack]"} <= names, process
            assert busy.poll() is None
        finally:
            busy.kill()


def test_a_process_that_grows_while_it_is_read_is_marked(subject):
    subject.map("private", 0, GIB)
    for block, step in enumerate(["open", "scan"]):
        assert is_marked(subject.pid, step, lambda: subject.do("write", block * BLOCK, PAGE))
        assert not is_marked(subject.pid, step, lambda: None)


def test_a_process_whose_region_moves_while_it_is_read_is_marked(subject):
    subject.map("private", 0, GIB)
    subject.do("write", 0, GIB, BLOCK)
    tables = report(subject)["totals"]["kernel_bytes"]
    assert is_marked(subject.pid, "regions", lambda: subject.do("move", 0, GIB, 2 * GIB))
    assert report(subject)["totals"]["kernel_bytes"] == tables
    code, output, _ = run_interrupted(subject.pid, "regions", lambda: subject.do("move", 2 * GIB, GIB, 2 * GIB), [])
    assert code == 0 and "(changed while it was read)" in output, output
    assert not is_marked(subject.pid, "regions", lambda: None)


def test_a_process_that_ends_or_runs_another_program_has_no_figures():
    def end():
        subject.process.kill()
        wait_for_state(subject.pid, "Z")

    def run_another():
        subject.tell("exec")
        wait_for_state(subject.pid, "S")
        subject.do("read", 0, 0)

    for step in ["open", "scan"]:
        for change in [end, run_another]:
            with Subject() as subject:
                code, output, errors = run_interrupted(subject.pid, step, change)
            assert (code, output) == (1, "") and "it isn't running, or it ended" in errors, (code, errors)


def test_a_child_that_leaves_its_parents_memory_is_marked():
    # Its open pagemap stays live, since the parent still has that memory. Unless their addresses
    # are random, the parent has pages where the new program's regions are.
    personality, no_random_addresses = ctypes.CDLL(None).personality, 0x40000
    usual = personality(no_random_addresses)
    if usual < 0:
        return "random addresses can't be turned off"
    with Subject() as subject:
        personality(usual)
        code, output, errors = read_as_a_child_leaves(subject)
    assert (code, errors) == (0, "") and json.loads(output)["processes"][0]["has_changed"], (code, errors)


def test_a_child_that_leaves_its_parents_memory_is_unread_if_no_page_is_found(subject):
    if "7ffffffff000 " in read_proc(subject.pid, "maps"):
        return "addresses aren't random"
    code, output, errors = read_as_a_child_leaves(subject)
    assert (code, output) == (1, "") and "or ran another program" in errors, (code, errors)


# The tool only looks.


def test_measuring_changes_nothing(subject):
    for at, kind in enumerate(["shared", "private", "private"]):
        subject.map(kind, at * GIB, 32 * BLOCK)
        subject.do("write", at * GIB, 8 * BLOCK, 100 * PAGE)
        subject.do("read", at * GIB + 16 * BLOCK, 8 * BLOCK, BLOCK)
        subject.do("discard", at * GIB + 16 * BLOCK, PAGE)
    subject.can("guard", GIB + 30 * BLOCK, PAGE)
    is_tracked = subject.can("track", 2 * GIB, 32 * BLOCK)
    subject.do("private", 3 * GIB, 4 * BLOCK)
    subject.can("huge", 3 * GIB, 4 * BLOCK)
    subject.do("write", 3 * GIB, 2 * BLOCK, BLOCK)
    subject.can("small", 3 * GIB, 4 * BLOCK)  # so that the kernel doesn't make more of them later
    wait_for_state(subject.pid, "S")

    state_of(subject.pid)  # Reading the contents marks the pages as referenced.
    before = state_of(subject.pid)
    for kernel in [THIS_KERNEL, OLD_KERNEL]:
        assert len(tables_of(report(subject, kernel=kernel)["processes"][0])) == 4
        after = state_of(subject.pid)
        assert after == before, [key for key in {**before, **after} if before.get(key) != after.get(key)]
    if not is_tracked:
        return "the part about write protection, since this kernel can't track writes"


def test_every_system_call_only_looks(subject):
    # The limits in package.stet don't cover kernel.c, so this watches the whole program.
    if os.geteuid() != 0 or not shutil.which("strace"):
        return "tracing the tool takes root and strace"
    subject.map("shared", 0, GIB)
    subject.do("write", 0, GIB, 8 * BLOCK)
    with open("never_opened", "wb") as file:
        subject.map_file(file, at=TIB)
    for name, options in [("scan", []), ("entries", ["-E", f"LD_PRELOAD={OLD_KERNEL}"])]:
        subprocess.check_output(["strace", "-ff", "-y", "-qq", "-e", "signal=none", "-o", name, *options,
                                 *command(subject, "--children", "--regions", "--fit")])
        calls = [line for trace in glob.glob(f"{name}.*") for line in open(trace)]
        assert any(f"/proc/{subject.pid}/pagemap" in call for call in calls)
        assert [call[:6] for call in calls if "never_opened" in call.split(", {")[0] or "map_files" in call] == ["statx("]
        for call in calls:
            # old_kernel.so makes that file, and the tool's exit can cut another thread's call short.
            assert call.startswith(('creat("scan_was_refused"', "???")) or only_looks(call, subject.pid), call


def main():
    if platform.machine() != "x86_64":
        with open(os.environ["SKIP_FILE"], "w") as reason:
            reason.write("the expected counts are for x86-64")
        return

    here = os.path.dirname(os.path.abspath(__file__))
    for program in ["subject", "restart"]:
        subprocess.check_call(["cc", "-O1", "-pthread", "-o", program, f"{here}/{program}.c"])
    for library in ["old_kernel", "pause"]:
        subprocess.check_call(["cc", "-shared", "-fPIC", "-o", f"{library}.so", f"{here}/{library}.c"])
    for name, test in list(globals().items()):
        if name.startswith("test_"):
            with subjects(len(inspect.signature(test).parameters)) as started:
                skipped = test(*started)
            print(name, f"skipped: {skipped}" if skipped else "passed")

    assert os.path.exists("scan_was_refused"), "old_kernel.so had no effect"


main()
