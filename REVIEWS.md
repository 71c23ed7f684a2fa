# Reviews

## 2027-01-09, of commit 8225775

I ran the built tool on real processes, as root on x86-64, and found two small bugs.

- **Layouts.** 400 random ones, of anonymous, System V, memfd and file memory, with guard pages,
  transparent huge pages and inaccessible parts, each read by the scan and by the older way. The scan
  matched the kernel in 395. The other five had one table unexplained, apparently one that the kernel
  emptied and kept. The older way differed only in the inaccessible regions that NOTES.md says it skips.
  `--like`, `--fit` and neither gave the same projections.
- **Files.** A cache reached by a symbolic and a hard link, cut short, emptied and replaced, with and
  without the right to follow map_files.
- **Change.** Thousands of readings of processes that fork, end, remap, lose threads or run another program.
- **Text.** Names with control characters, colons and bytes that aren't UTF-8, and the options' edges.
- **Size.** 5,000 processes, 60,000 regions, 8 million scattered pages and 2 GiB of tables each took
  under 2 s. An untouched 20 TiB region took 9 s by the older way.

Not tried: swap, pages from the pool of reserved huge pages, containers and other users.

### Bugs

**1. A process whose second thread runs another program can be reported as having no memory, with no
mark.** It's a rare race, seen in 9 of 96,325 readings of this program, which restarts itself:

    #include <pthread.h>
    #include <string.h>
    #include <unistd.h>
    char own[1 << 20], **args;
    void *again(void *_) { usleep(3000); execv(args[0], args); return 0; }
    int main(int n, char **v) { pthread_t t; args = v; memset(own, 1, sizeof own); pthread_create(&t, 0, again, 0); pause(); }

- Input: `--like PID --room 1G --regions --json`, over and over. Look for `"regions": []` with
  `"has_changed": false`.
- Right: the process is unread, or marked as changed, or has its real figures, which are 48 KiB of
  tables and 1.1 MiB of its own, for 891 more workers. Rule 5 says that a process that couldn't be read
  is never passed off as costing nothing, and one that changed is marked.
- Got: no regions, and 0 for PSS, the count, the worker's tables and its own memory. The kernel's whole
  figure was unexplained. `has_changed` and `is_incomplete` were false, 262,144 more workers fit,
  standard error was empty and the exit code was 0. A `--children` search of other such processes gave
  the same empty, unmarked row.

**2. `--name` finds a process with a different name, if the bytes that differ aren't whole UTF-8.** The
kernel's cut at 15 bytes makes that so for ordinary names that aren't in ASCII.

- Input: a process names itself `рабочийА` (its 15th byte is D0), and no other has a name like it. Run
  `--name рабочийя` (its 15th byte is D1). Or it names itself `db\xfe`, and run `--name $'db\xff'`.
- Right: "no process is named …" and exit code 1, since NOTES.md says that `--name` compares the first
  15 bytes.
- Got: a report on that process, and exit code 0. With both `рабочийА` and `рабочийя` running,
  `--name рабочийА` measured both.

### For the owner to decide
These follow the rules as written, but could hurt a user. The report warns of none of them.

1. **`--like PID` by itself takes most of a full cache as still to come.** A server and eight workers
   have each touched all of a 2 GiB cache. `--like WORKER --room 1G` gives 1.8 GiB of growth and "0, short
   by 796.4 MiB". With the other eight PIDs too, growth is 8 KiB and 205 fit. Growth takes off only the
   measured processes' PSS, which is a ninth of the cache here. The ticket says that no other PID is
   needed, and README.md's limit names only pages that no measured process maps. Should growth use
   what's resident, or the report warn when other processes map a cache?
2. **Shared memory that each worker makes for itself costs a new worker nothing.** Four workers each
   fill their own 256 MiB of anonymous shared memory, which is what Python's `mmap.mmap(-1, n)` makes.
   `--room 4G` says that 2,826 more fit, where 15 would. README.md says that new workers are taken to
   share the present caches. Should a cache that only one of several workers maps count as its own?
3. **A worker that has forked a helper loses its own memory.** A worker writes 256 MiB, and forks an
   idle child. `--like WORKER --children --room 4G` gives it 624 KiB of its own, and says that 3,460 more
   fit, where 15 would. README.md gives this limit only for memory that's shared with a parent.
4. **The excess "just after a fork" doesn't wear off.** A parent writes half of a private mapping of a
   64 MiB memfd, and its child only reads the other half. The child has 32.9 MiB of its own, against
   0.9 MiB for an idle one, so 123 fit in 4 GiB and not about 4,000. That was five seconds later, and
   nothing but a write, an unmapping or an exit would change it. It errs on the safe side.
5. **A running process can be said to have ended.** If its first thread has exited and its others are
   short-lived (0.5 ms here), half of the readings say that it isn't running or has no memory. By
   NOTES.md, a search that meets such a process names it on standard error, and still exits with 0.
