#!/usr/bin/env python3
"""Runs the built program on real processes, whose tables are known, and on the real kernel."""
import json
import os
import platform
import random
import subprocess
import sys
import time

PAGE, MIB, GIB = 4096, 1 << 20, 1 << 30
BLOCK = 2 * MIB
BASE = 1 << 44


class Subject:
    """Drives a process built from subject.c."""

    def __enter__(self):
        self.process = subprocess.Popen(
            ["./subject"], stdin=subprocess.PIPE, stdout=subprocess.PIPE, text=True)
        self.pid = self.process.pid
        self.do("read", 0, 0)
        return self

    def __exit__(self, *_):
        self.process.stdin.close()
        self.process.wait()

    def can(self, command, offset, size, step=PAGE):
        print(command, offset, size, step, file=self.process.stdin, flush=True)
        return self.process.stdout.readline() == "ok\n"

    def do(self, *command):
        assert self.can(*command), command

    def map(self, kind, offset, size):
        self.do(kind, offset, size)
        self.can("small", offset, size)

    def tables(self, unexplained=0):
        """Returns the tables that each region above BASE needs, by its offset."""
        [process] = report(self.pid)["processes"]
        assert process["totals"]["unexplained_bytes"] == unexplained, process["totals"]
        [on_old_kernel] = report(self.pid, LD_PRELOAD="./old_kernel.so")["processes"]
        assert on_old_kernel["totals"] == process["totals"]
        assert tables_of(on_old_kernel) == tables_of(process)
        return tables_of(process)


def report(*arguments, **variables):
    command = [os.environ["PROGRAM"], "--json", "--regions", *map(str, arguments)]
    return json.loads(subprocess.check_output(command, env={**os.environ, **variables}))


def tables_of(process):
    rows = {int(row["start"], 16) - BASE: row["required_tables"] for row in process["regions"]}
    return {offset: tables for offset, tables in rows.items() if 0 <= offset < BASE}


def test_only_touched_memory_costs_tables(subject):
    subject.map("shared", 0, 4 * GIB)
    assert subject.tables() == {}
    subject.do("write", 0, 2 * GIB, 2 * BLOCK)
    assert subject.tables() == {0: [512, 2, 1]}


def test_neighbors_share_a_table(subject):
    subject.map("shared", 0, MIB)
    subject.map("private", MIB, MIB)
    subject.do("write", 0, BLOCK)
    assert subject.tables() == {0: [1, 1, 1], MIB: [1, 1, 1]}


def test_reading_private_memory_costs_tables_though_nothing_is_resident(subject):
    subject.map("private", 0, GIB)
    subject.do("read", 0, GIB, BLOCK)
    assert subject.tables() == {0: [512, 1, 1]}


def test_emptied_tables_are_unexplained(subject):
    subject.map("private", 0, GIB)
    subject.do("write", 0, 10 * BLOCK, BLOCK)
    for block in range(3):
        subject.do("discard", block * BLOCK, PAGE)
    assert subject.tables(unexplained=3 * PAGE) == {0: [7, 1, 1]}


def test_private_transparent_huge_pages_save_nothing(subject):
    subject.do("private", 0, 16 * BLOCK)
    subject.can("huge", 0, 16 * BLOCK)
    subject.do("write", 0, 8 * BLOCK, BLOCK)
    subject.do("read", 8 * BLOCK, 8 * BLOCK, BLOCK)
    assert subject.tables() == {0: [16, 1, 1]}


def test_shared_transparent_huge_pages_save_tables(subject):
    subject.do("shared", 0, 8 * BLOCK)
    subject.do("write", 0, 8 * BLOCK)
    if subject.tables() != {0: [8, 1, 1]}:
        return "shared memory is in huge pages already"
    if not subject.can("collapse", 2 * BLOCK, 5 * BLOCK):
        return "no huge pages for shared memory"
    subject.do("write", 0, 8 * BLOCK)
    assert subject.tables() == {0: [3, 1, 1]}


def test_reserved_huge_pages_save_tables(subject):
    if not subject.can("hugetlb", 0, 2 * BLOCK):
        return "no reserved huge pages"
    subject.do("write", 0, 2 * BLOCK, BLOCK)
    assert subject.tables() == {0: [0, 1, 1]}


def test_entries_without_pages_cost_tables(subject):
    # A guard page's entry is of the same kind as a swapped page's.
    subject.map("private", 0, GIB)
    if not subject.can("guard", 0, 3 * BLOCK):
        return "no guard pages"
    assert subject.tables() == {0: [3, 1, 1]}


def test_each_worker_pays_for_the_cache_that_it_has_touched(subject):
    subject.map("shared", 0, 2 * GIB)
    subject.do("write", 0, 2 * GIB, BLOCK)
    for size in [0, GIB, 2 * GIB]:
        subject.do("worker", 0, size, BLOCK)
    found = report(subject.pid, "--children")
    tables = sorted(tables_of(process).get(0, []) for process in found["processes"])
    assert tables == [[], [512, 1, 1], [1024, 2, 1], [1024, 2, 1]], tables
    cache = found["sources"][0]
    assert (cache["touched_by"], cache["own_bytes"]) == (3, (514 + 2 * 1027) * PAGE), cache


def test_the_projection_for_a_touched_cache_comes_true(subject):
    subject.map("shared", 3 * PAGE, 3 * GIB)
    subject.do("write", 3 * PAGE, GIB, 7 * BLOCK)
    [projected] = [row["total_bytes"] for row in report(subject.pid)["projections"]
                   if row["is_all_touched"] and row["page_limit"] == PAGE]
    subject.do("write", 3 * PAGE, 3 * GIB, BLOCK)
    subject.do("write", 3 * GIB, PAGE)
    assert report(subject.pid)["totals"]["kernel_bytes"] == projected


def test_random_layouts_leave_nothing_unexplained(subject):
    chance = random.Random(1)
    at = 0
    for _ in range(300):
        size = PAGE * chance.choice([1, 3, 511, 512, 513, 5000, 300_000])
        subject.map(chance.choice(["shared", "private"]), at, size)
        for _ in range(chance.randrange(5)):
            offset = chance.choice([0, size - PAGE, chance.randrange(size)])
            subject.do(chance.choice(["read", "write"]), at + offset, 1)
        at += size + chance.choice([0, 0, PAGE, BLOCK, GIB, 20 * GIB])
    assert len(subject.tables()) > 100


def test_a_terabyte_and_many_regions(subject):
    subject.map("private", 0, 1024 * GIB)
    subject.do("read", 0, 1024 * GIB, 32 * BLOCK)
    for i in range(1, 20_001):
        subject.map("private", 1024 * GIB + i * MIB, PAGE)
        subject.do("write", 1024 * GIB + i * MIB, 1)
    tables = subject.tables()
    assert tables[0] == [16_384, 1024, 2] and len(tables) == 20_001


CHURN = """
import mmap, os, random, time
regions, end = [None] * 500, time.time() + 60
print(flush=True)
while time.time() < end:
    region = regions[random.randrange(500)] = mmap.mmap(-1, random.randint(1, 2000) << 12, mmap.MAP_PRIVATE)
    region[random.randrange(len(region))] = 1
    if random.random() < 0.01:
        os.waitpid(os.fork() or os._exit(0), 0)
"""


def test_a_process_that_keeps_changing(_):
    with subprocess.Popen([sys.executable, "-c", CHURN], stdout=subprocess.PIPE) as busy:
        try:
            busy.stdout.readline()
            for library in ["", "./old_kernel.so"] * 25:
                found = report(busy.pid, "--children", LD_PRELOAD=library)
                assert found["processes"][0]["pid"] == busy.pid
        finally:
            busy.kill()


def test_a_process_whose_first_thread_has_exited(subject):
    subject.map("private", 0, GIB)
    subject.do("write", 0, GIB, BLOCK)
    print("leave 0 0 0", file=subject.process.stdin)
    subject.do("read", 0, 0)
    while "VmPTE" in open(f"/proc/{subject.pid}/status").read():
        time.sleep(0.01)
    assert subject.tables() == {0: [512, 1, 1]}


if platform.machine() != "x86_64":
    with open(os.environ["SKIP_FILE"], "w") as reason:
        reason.write("the expected counts are for x86-64")
    sys.exit(0)

here = os.path.dirname(os.path.abspath(__file__))
subprocess.check_call(["cc", "-O1", "-pthread", "-o", "subject", f"{here}/subject.c"])
subprocess.check_call(["cc", "-shared", "-fPIC", "-o", "old_kernel.so", f"{here}/old_kernel.c"])
for name, test in list(globals().items()):
    if name.startswith("test_"):
        with Subject() as subject:
            skipped = test(subject)
        print(name, f"skipped: {skipped}" if skipped else "passed")

assert os.path.exists("scan_was_refused"), "old_kernel.so had no effect"
