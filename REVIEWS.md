# Reviews

## 2027-01-09, of commit 8225775

I ran the built tool on real processes, as root on x86-64, and found two small bugs.

- **Layouts.** 400 random ones, of anonymous, System V, memfd and file memory, with guard pages,
  transparent huge pages and inaccessible parts, each read by the scan and by the older way. The scan
  matched the kernel in 395. The other five had one table unexplained, apparently one that the kernel
  emptied and kept. The older way differed only in the inaccessible regions that NOTES.md says it skips.
  `--like`, `--fit` and neither gave the same projections.
- **Files.** A cache reached by a symbolic and a hard link, cut short, emptied and replaced, with and
  without the right to follow map_files.
- **Change.** Thousands of readings of processes that fork, end, remap, lose threads or run another program.
- **Text.** Names with control characters, colons and bytes that aren't UTF-8, and the options' edges.
- **Size.** 5,000 processes, 60,000 regions, 8 million scattered pages and 2 GiB of tables each took
  under 2 s. An untouched 20 TiB region took 9 s by the older way.

Not tried: swap, pages from the pool of reserved huge pages, containers and other users.

### Bugs

**1. A process whose second thread runs another program can be reported as having no memory, with no
mark.** It's a rare race, seen in 9 of 96,325 readings of this program, which restarts itself:

    #include <pthread.h>
    #include <string.h>
    #include <unistd.h>
    char own[1 << 20], **args;
    void *again(void *_) { usleep(3000); execv(args[0], args); return 0; }
    int main(int n, char **v) { pthread_t t; args = v; memset(own, 1, sizeof own); pthread_create(&t, 0, again, 0); pause(); }

- Input: `--like PID --room 1G --regions --json`, over and over. Look for `"regions": []` with
  `"has_changed": false`.
- Right: the process is unread, or marked as changed, or has its real figures, which are 48 KiB of
  tables and 1.1 MiB of its own, for 891 more workers. Rule 5 says that a process that couldn't be read
  is never passed off as costing nothing, and one that changed is marked.
- Got: no regions, and 0 for PSS, the count, the worker's tables and its own memory. The kernel's whole
  figure was unexplained. `has_changed` and `is_incomplete` were false, 262,144 more workers fit,
  standard error was empty and the exit code was 0. A `--children` search of other such processes gave
  the same empty, unmarked row.

**2. `--name` finds a process with a different name, if the bytes that differ aren't whole UTF-8.** The
kernel's cut at 15 bytes makes that so for ordinary names that aren't in ASCII.

- Input: a process names itself `рабочийА` (its 15th byte is D0), and no other has a name like it. Run
  `--name рабочийя` (its 15th byte is D1). Or it names itself `db\xfe`, and run `--name $'db\xff'`.
- Right: "no process is named …" and exit code 1, since NOTES.md says that `--name` compares the first
  15 bytes.
- Got: a report on that process, and exit code 0. With both `рабочийА` and `рабочийя` running,
  `--name рабочийА` measured both.

### For the owner to decide
These follow the rules as written, but could hurt a user. The report warns of none of them.

1. **`--like PID` by itself takes most of a full cache as still to come.** A server and eight workers
   have each touched all of a 2 GiB cache. `--like WORKER --room 1G` gives 1.8 GiB of growth and "0, short
   by 796.4 MiB". With the other eight PIDs too, growth is 8 KiB and 205 fit. Growth takes off only the
   measured processes' PSS, which is a ninth of the cache here. The ticket says that no other PID is
   needed, and README.md's limit names only pages that no measured process maps. Should growth use
   what's resident, or the report warn when other processes map a cache?
2. **Shared memory that each worker makes for itself costs a new worker nothing.** Four workers each
   fill their own 256 MiB of anonymous shared memory, which is what Python's `mmap.mmap(-1, n)` makes.
   `--room 4G` says that 2,826 more fit, where 15 would. README.md says that new workers are taken to
   share the present caches. Should a cache that only one of several workers maps count as its own?
3. **A worker that has forked a helper loses its own memory.** A worker writes 256 MiB, and forks an
   idle child. `--like WORKER --children --room 4G` gives it 624 KiB of its own, and says that 3,460 more
   fit, where 15 would. README.md gives this limit only for memory that's shared with a parent.
4. **The excess "just after a fork" doesn't wear off.** A parent writes half of a private mapping of a
   64 MiB memfd, and its child only reads the other half. The child has 32.9 MiB of its own, against
   0.9 MiB for an idle one, so 123 fit in 4 GiB and not about 4,000. That was five seconds later, and
   nothing but a write, an unmapping or an exit would change it. It errs on the safe side.
5. **A running process can be said to have ended.** If its first thread has exited and its others are
   short-lived (0.5 ms here), half of the readings say that it isn't running or has no memory. By
   NOTES.md, a search that meets such a process names it on standard error, and still exits with 0.

## 2027-01-09, second review, of commit 6180c7f

I looked where the first review didn't, again on real processes, as root on x86-64. I found two bugs,
both in a plan's growth, and none in the count.

- **Predictions.** 150 random sets of up to four workers, which map windows of up to four caches, some past
  the end. Once they had touched everything, the kernel's figure was "all touched" to the byte, and the
  real growth was within 32 KiB of the plan's. Five other geometries matched a separate count from pagemap.
- **Unusual memory.** userfaultfd's markers, secret, droppable and lazily freed memory, the huge zero page,
  collapsed shared memory, remapped pages, AIO, io_uring, packet and perf rings, an offset near 2^63, a
  100 KB path and a 32-bit process. Only the perf ring's tables were unexplained, as a device's may be.
  Reserved huge pages of both sizes were tried only untouched. Two JVMs, one with ZGC, matched the kernel.
- **Change.** 49,000 readings, three at a time, of processes that fork, spawn, or remap from two threads.
  None panicked or failed. One had an empty, unmarked row, which is the first review's bug 1.
- **Running it.** The release build through a link, with closed or full streams, under low limits and on
  itself, and `--like` with odd numbers and with a process that's denied. All was right, except that a
  stack limit of 256 KiB ends it with SIGSEGV and no message.
- **Size.** 160,000 caches took 2.3 s and 311 MB. 3,000 of `--like`, and 50 caches of 60 TiB, took under 1 s.

Not tried: swap, pages from the pool of reserved huge pages, a tmpfs other than /dev/shm, containers and
other users.

### Bugs
Each agrees with NOTES.md's formula, "less its regions' PSS", but not with rule 11, that a plan pays for
a cache's memory once, however many processes or regions map it.

**1. A full cache is taken as mostly still to come if its workers read it through private mappings, even
when all of them are measured.**

- Input: fill a 2 GiB memfd. A server maps it with MAP_SHARED, and eight workers with MAP_PRIVATE and
  PROT_READ. Each of the nine reads all of it. Run with all nine PIDs and `--room 1G`.
- Right: growth of about 0, and about 200 more workers as now. Nothing is left to touch. README.md says,
  as proved, that the rest of a cache is its full size less the measured processes' share of it (PSS), and
  their PSS of it adds up to 2 GiB. Its advice, to measure all that use the cache, was followed.
  With MAP_SHARED in the workers, the tool gives 8 KiB and 204.
- Got: 1.8 GiB of growth and "0, short by 796.4 MiB", and no workers in the other plans either. There was
  no warning, and the exit code was 0. It's the same with `--like`.

**2. The unfilled part of a cache costs nothing while a child of vfork shares the server's memory.** It takes
a child that stays that way for a while. A server that kept calling `system` didn't show it in 3,789 readings.

    #include <string.h>
    #include <sys/mman.h>
    #include <unistd.h>
    int main() { char *cache = mmap(0, 2L << 30, 3, MAP_SHARED | MAP_ANONYMOUS, -1, 0); memset(cache, 1, 1L << 30);
      sleep(3); if (!vfork()) { sleep(3); _exit(0); } }

- Input: `PID --children --room 512M`, four seconds after that starts.
- Right: 1 GiB of growth and no more workers, since half of the cache is still to come. Before the vfork,
  the tool says "0, short by 514 MiB". README.md warns only that such a child's tables are charged twice.
- Got: 4 MiB of growth, and 122, 3,774 and 4,003 more workers, with no mark or warning. "Their sizes" was
  2 GiB, for 1 GiB of memory.

### For the owner to decide
These follow the rules as written, but could hurt a user. The first three say that too many fit.

1. **"All touched" doesn't fill a private mapping of a cache.** A new worker maps a server's empty 64 GiB
   memfd with MAP_PRIVATE and PROT_READ. `SERVER --like WORKER --room 68G` gives it 80 KiB of tables, and says
   that 4,180 more fit as now. With MAP_SHARED it's 128.3 MiB and 29, and reading it all takes the same
   tables either way. README.md's limits don't name this. Should such a mapping be filled too?
2. **A plan leaves out a worker's unexplained tables.** A worker writes and discards one page in each 2 MiB
   of a 16 GiB private region, and the kernel keeps 32 MiB of empty tables. `--room 4G` says that 2,421 more
   fit, where 121 would. The projections say that they leave this out, but the plans and README.md's list
   of their limits don't. Should a new worker pay for them, or the plans warn?
3. **The kernel's other costs are a quarter of a small worker's.** `--like` on a `sleep` gives 148 KiB, so
   7,084 fit in 1 GiB. Each of 5,000 real ones took 198 KiB of available memory, so about 5,280 would.
4. **PAGES TO RESERVE has memory that's shared after a fork once for each process.** A parent writes 1 GiB
   of private memory, and forks 20 idle workers. They use 1 GiB in all, and it says to reserve 21.1 GiB.
   That's needed only if every worker writes all of it. README.md says "each shared page taken once".
5. **A cache that's in memory but untouched, or made inaccessible, counts as growth.** A server that maps a
   full 2 GiB memfd and hasn't read it, as after a restart, is "short by 1 GiB" with `--room 1G`. If it has
   read it, but three measured workers have too and then made it PROT_NONE, it's short by 512 MiB.
