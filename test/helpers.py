"""Helpers for kernel.py's tests, which use the programs that it builds in the working folder."""
import array
import contextlib
import ctypes
import glob
import json
import os
import re
import signal
import subprocess
import time

PAGE, MIB, GIB, TIB = 4096, 1 << 20, 1 << 30, 1 << 40
BLOCK = 2 * MIB
BASE = 1 << 44

# What to load into the tool, for it to see this kernel, or one from before Linux 6.7.
THIS_KERNEL, OLD_KERNEL = "", "./old_kernel.so"


# Processes to measure.


class Subject:
    """Drives a process built from subject.c."""

    def __init__(self, program="./subject"):
        self.program = program

    def __enter__(self):
        self.process = subprocess.Popen(
            [self.program], stdin=subprocess.PIPE, stdout=subprocess.PIPE, text=True)
        self.pid = self.process.pid
        self.do("read", 0, 0)
        return self

    def __exit__(self, *_):
        self.process.stdin.close()
        self.process.wait()

    def __str__(self):
        """On a command line, it stands for its PID."""
        return str(self.pid)

    def tell(self, verb, offset=0, size=0, step=PAGE):
        print(verb, offset, size, step, file=self.process.stdin, flush=True)

    def can(self, *order):
        self.tell(*order)
        return self.process.stdout.readline() == "ok\n"

    def do(self, *order):
        assert self.can(*order), order

    def map(self, kind, offset, size):
        self.do(kind, offset, size)
        self.can("small", offset, size)

    def map_file(self, file, size=TIB, start=0, at=0, way=""):
        """Maps an open file, from the file's byte `start`. `way` can be "private:" or "writable:"."""
        self.do(f"{way}/proc/{os.getpid()}/fd/{file.fileno()}", at, size, start)
        self.can("small", at, size)

    def end_first_thread(self):
        """Another thread takes over."""
        self.tell("leave")
        self.do("read", 0, 0)
        while "VmPTE" in read_proc(self.pid, "status"):
            time.sleep(0.01)

    @contextlib.contextmanager
    def stopped_child(self, stack_offset, stack_size):
        """A child that shares its memory, as after vfork. Once continued, it runs another program."""
        self.do("lend", stack_offset, stack_size)
        [child] = [row["pid"] for row in report(self, "--children")["processes"][1:]]
        try:
            wait_for_state(child, "T")
            yield child
        finally:
            os.kill(child, signal.SIGKILL)

    def tables(self, unexplained=0):
        """Returns the tables that each region above BASE needs, by its offset."""
        [process] = report(self)["processes"]
        assert process["totals"]["unexplained_bytes"] == unexplained, process["totals"]
        [on_old_kernel] = report(self, kernel=OLD_KERNEL)["processes"]
        assert on_old_kernel["totals"] == process["totals"]
        assert tables_of(on_old_kernel) == tables_of(process)
        return tables_of(process)


@contextlib.contextmanager
def subjects(count):
    with contextlib.ExitStack() as stack:
        yield [stack.enter_context(Subject()) for _ in range(count)]


@contextlib.contextmanager
def cache_and_users(count, is_full=True):
    """A memfd of 64 MiB, and some processes that don't map it yet."""
    with open(os.memfd_create("cache"), "wb", 0) as file, subjects(count) as users:
        file.truncate(64 * MIB)
        if is_full:
            file.write(b"x" * 64 * MIB)
        yield file, *users


# A Python program that keeps mapping regions and forking, for a minute.
CHURN = """
import mmap, os, random, time
regions, end = [None] * 500, time.time() + 60
print(flush=True)
while time.time() < end:
    region = regions[random.randrange(500)] = mmap.mmap(-1, random.randint(1, 2000) << 12, mmap.MAP_PRIVATE)
    region[random.randrange(len(region))] = 1
    if random.random() < 0.01:
        os.waitpid(os.fork() or os._exit(0), 0)
"""


def read_proc(pid, name):
    with open(f"/proc/{pid}/{name}") as file:
        return file.read()


def wait_for_state(pid, state):
    deadline = time.time() + 30
    while f"State:\t{state}" not in read_proc(pid, "status"):
        assert time.time() < deadline, f"process {pid} never reached state {state}"
        time.sleep(0.01)
    time.sleep(0.1)  # The state is set just before the process leaves the processor.


# Running the tool.


def command(*arguments):
    return [os.environ["PROGRAM"], *map(str, arguments)]


def run(*arguments):
    """Runs the tool, and returns its exit code, its output and its errors."""
    result = subprocess.run(command(*arguments), capture_output=True, text=True, errors="surrogateescape")
    return result.returncode, result.stdout, result.stderr


def report(*arguments, kernel=THIS_KERNEL, prepare=None):
    """Returns the tool's JSON. `prepare` is called in its process, just before it starts."""
    return json.loads(subprocess.check_output(
        command("--json", "--regions", *arguments), env={**os.environ, "LD_PRELOAD": kernel}, preexec_fn=prepare))


def can_follow_map_files():
    return os.path.exists(glob.glob("/proc/self/map_files/*")[0])


def report_without_map_files(subject):
    """Runs the tool without the capabilities that those links take, as most users are."""
    def drop_capabilities():
        drop_from_bounding_set, sys_admin, checkpoint_restore = 24, 21, 40
        for capability in [sys_admin, checkpoint_restore]:
            ctypes.CDLL(None).prctl(drop_from_bounding_set, ctypes.c_ulong(capability))

    return report(subject, prepare=drop_capabilities)


def run_interrupted(pid, step, change, options=("--json",)):
    """Runs the tool, and calls `change` while pause.c has it stopped after `step`."""
    variables = {**os.environ, "LD_PRELOAD": "./pause.so", "PAUSE_AFTER": step}
    with subprocess.Popen(command(*options, pid), env=variables, text=True,
                          stdout=subprocess.PIPE, stderr=subprocess.PIPE) as tool:
        try:
            wait_for_state(tool.pid, "T")
            change()
        finally:
            tool.send_signal(signal.SIGCONT)
        output, errors = tool.communicate()
    return tool.returncode, output, errors


def is_marked(pid, step, change):
    code, output, errors = run_interrupted(pid, step, change)
    assert (code, errors) == (0, ""), (code, errors)
    return json.loads(output)["processes"][0]["has_changed"]


def read_as_a_child_leaves(subject):
    """Measures a child that shares the subject's memory, and runs another program meanwhile."""
    subject.map("private", 0, GIB)
    subject.do("write", 0, GIB, BLOCK)

    def run_another():
        os.kill(child, signal.SIGCONT)
        wait_for_state(child, "S")

    with subject.stopped_child(0, GIB) as child:
        return run_interrupted(child, "open", run_another)


# Figures from its reports.


def tables_of(process):
    rows = {int(row["start"], 16) - BASE: row["required_tables"] for row in process["regions"]}
    return {offset: tables for offset, tables in rows.items() if 0 <= offset < BASE}


def tables_to_fill(found):
    """How many tables "all touched" adds to "as touched", at each size of page."""
    totals = [row["total_bytes"] // PAGE for row in found["projections"]]
    return [filled - now for now, filled in zip(totals[::2], totals[1::2])]


def own_memory(*arguments):
    return report(*arguments)["fit"]["plans"][0]["worker_memory_bytes"]


def needed_by_plan(*arguments):
    """What the caches still need in each plan, in MiB. That's its growth, less the change in tables.
    It has to be the same on an older kernel."""
    def needed(kernel):
        found = report("--fit", *arguments, kernel=kernel)
        # A plan only shows a process's tables if that's its worker.
        alone = [report("--like", process["pid"])["fit"]["plans"] for process in found["processes"]]
        tables = [sum(plan["worker_table_bytes"] for plan in plans) for plans in zip(*alone)]
        assert tables[0] == found["projections"][1]["total_bytes"], 'the first plan is "as now, all touched"'
        changes = [planned - found["totals"]["counted_bytes"] for planned in tables]
        return [(plan["growth_bytes"] - change) / MIB for plan, change in zip(found["fit"]["plans"], changes)]

    on_this_kernel, on_old_kernel = needed(THIS_KERNEL), needed(OLD_KERNEL)
    assert on_this_kernel == on_old_kernel, (on_this_kernel, on_old_kernel)
    return on_this_kernel


def still_needed(*arguments):
    """The same, for caches that need as much in every plan."""
    needed = needed_by_plan(*arguments)
    assert len(set(needed)) == 1, needed
    return needed[0]


# Seeing that it only looks.


def state_of(pid):
    """What a process's memory is like, and whether it has run. It leaves out what other processes
    can change, such as how many of them map a library."""
    status = read_proc(pid, "status")
    state = {"status": re.findall(r"^(?:State|VmPTE|VmSize|\w+_ctxt_switches):.*", status, re.M)}
    with open(f"/proc/{pid}/pagemap", "rb", 0) as pagemap, open(f"/proc/{pid}/mem", "rb", 0) as memory:
        for entry in re.split(r"^(?=[0-9a-f]+-)", read_proc(pid, "smaps"), flags=re.M)[1:]:
            start, end = (int(digits, 16) for digits in entry.split()[0].split("-"))
            if not BASE <= start < 2 * BASE:
                state[hex(start)] = entry.splitlines()[0]
                continue
            entries = array.array("Q", os.pread(pagemap.fileno(), (end - start) // PAGE * 8, start // PAGE * 8))
            assert len(entries) == (end - start) // PAGE
            # The top bits say if a page is present, swapped, a guard, write-protected or written.
            flags = {start + at * PAGE: bits >> 55 for at, bits in enumerate(entries) if bits >> 55}
            contents = [os.pread(memory.fileno(), PAGE, at) for at, bits in flags.items() if bits >> 8]
            state[hex(start)] = entry, flags, hash(tuple(contents))
    return state


# These system calls only read, or only affect the tool itself.
HARMLESS = """
    access arch_prctl brk clock_gettime clock_nanosleep close epoll_create1 epoll_ctl epoll_pwait
    epoll_pwait2 epoll_wait eventfd2 exit exit_group fstat fstatfs futex getcwd getdents64 getpid
    getrandom gettid lseek madvise mmap mprotect mremap munmap nanosleep newfstatat poll ppoll prctl
    pread64 preadv2 read readlink readlinkat rseq rt_sigaction rt_sigprocmask sched_getaffinity
    sched_yield set_robust_list set_tid_address sigaltstack statx
""".split()


def only_looks(call, pid):
    """Judges one line of strace's output, in which each descriptor is followed by its path."""
    name, arguments = call.split("(", 1)
    if name in ["openat", "openat2"]:
        # Even reading a process's mem, cmdline or environ can bring its pages in.
        path = os.path.normpath(arguments.split('"')[1])
        return ("O_RDONLY" in arguments and not re.search("O_CREAT|O_TRUNC", arguments)
                and not re.match(rf"/proc/{pid}/(?!(status|smaps|maps|pagemap)$)", path))
    patterns = {
        "write": r"[12]<|\d+<anon_inode:\[eventfd\]>",
        "ioctl": r"\d+</proc/\d+/pagemap>, (PAGEMAP_SCAN|_IOC\(_IOC_READ\|_IOC_WRITE, 0x66, 0x10,)|.*, TCGETS",
        "fcntl": r".*, F_(GET|SETFD|DUPFD)",
        "prlimit64": r"0,",
        "clone": r".*CLONE_THREAD",
        "clone3": r".*CLONE_THREAD",
        "execve": re.escape(f'"{os.environ["PROGRAM"]}"'),
    }
    return name in HARMLESS or name in patterns and re.match(patterns[name], arguments)
