# Notes

## Open questions
None.

## Rules that must always hold
1. A region is charged for exactly the tables that its present pages need, however large it is and however few pages are present.
2. A table that serves neighboring regions is counted once.
3. Shared memory costs tables in every process that has touched it, and in no other.
4. Any difference from the kernel's figure is shown as unexplained, and never changes what a region is charged.
5. A process that couldn't be read is never passed off as costing nothing, and one that changed while it was read is marked.
6. A projection promises no saving from larger pages for a region that couldn't use them.
7. The tool only looks: it never changes a process, its memory or any file.
8. "All touched" never adds a page past a file's end, unless the report says that it couldn't learn the size.
9. A search that was denied a process always says so.
10. A plan's growth plus its number of workers never exceeds the room, unless the plan says that it's short, and one more worker always would.
11. A plan pays for a cache's page once, however many processes or regions map it and however they do, and never as a worker's own, apart from the excess after a fork that README.md describes. It pays for a cache's tables in every worker.
12. The rest of the report and the exit code are the same with and without `--fit`, which needs no more access.
13. With `--like`, a measured process that wasn't named never changes the new worker's figures, however the tool came to measure it.
14. With `--like`, growth, huge pages and the projections are the same as when those PIDs are given in the ordinary way.
15. If a process that `--like` names can't be read, the average is of those that were, there are no plans if none was, and the exit code is 1.

## Other rules
These are the rules that neither SPEC.md nor README.md gives.

**Choosing processes**
- A thread's id stands for its process, and no process is measured or averaged twice.
- `--name` compares the first 15 bytes, which is all that the kernel keeps, whether or not they're UTF-8. Bytes that aren't are shown as U+FFFD, so two names can look the same. It's an error if no process has the name.
- A search never finds the tool itself. A process that it found, and that has since ended or has no memory, doesn't change the exit code, unless none could be measured.
- A search passes over each process whose status it's denied, whatever its name or parent may be, unless it was given by PID. `--children` doesn't find descendants through one. If there are any, the "Measured" line and standard error both give the number. JSON always has `passed_over`.
- A process that `--like` names is reported as if its PID came after the ordinary ones. `--children` finds its descendants, but they aren't named. If none that's named can be read, standard error says why there are no plans.

**Reading a process**
- A page counts as present if it has an entry, so swapped pages, guard pages and the shared zero page do.
- What a region maps, for the mark of a change, is its device, inode, name and offset, and whether it's shared. So renaming or deleting a mapped file marks a process, and changing a whole region's permissions doesn't. A marked process is reported with the later kernel's figure and the earlier regions.
- A private mapping of /dev/zero by another path, as in a chroot, is taken for a file unless it has transparent huge pages of its own. A region that's shown as [anon_shmem:NAME] is taken for a file, since a memfd can be given such a name.
- A file's size is asked for through /proc/PID/map_files, which takes CAP_SYS_ADMIN or CAP_CHECKPOINT_RESTORE, or else by its name, if that still leads to the same device and inode. On a network file system, it's the size that this machine last saw. Not learning it is no error, and JSON always has `unsized_regions`, which leaves out regions that can't be accessed.
- Before Linux 6.7, a region that can't be accessed and has nothing resident or swapped isn't read, so any tables that it has are unexplained. And a cache's transparent huge pages may be taken as still to come if they're only reached through a private mapping that has copies too. The copies never count as the cache's pages.

**The report**
- "All page tables" is the machine's own total, which includes the levels that the count leaves out.
- JSON has `fit` only if there are plans, and `like_pids` only with `--like`.
- Regions are added up by the file or shared object that they map, or else by name, so all unnamed private memory is one row. A file that's mapped by two names, as with a hard link, has two rows.
- The plans and PAGES TO RESERVE tell shared memory apart by device and inode. A System V segment is told by its id and key, so two that have the same in different IPC namespaces are taken for one.

**Projections and plans**
- Larger pages go to caches, memory that's in reserved huge pages already, and private anonymous memory that's at least half resident, apart from the heap and the stack. A region that can't be accessed gets none. Each other one gets the largest page that fits in it. The sizes follow from the geometry, and the machine isn't asked whether it has them. There's a plan for each size that the projections have.
- A region stays at its address, so aligning it for larger pages could change its count by a table at each level.
- "All touched" allows for a region's offset in its file, and stops at the same address with larger pages. Anonymous shared memory, System V memory, and devices and whatever else isn't a regular file are filled whole.
- A cache's full size is what "all touched" fills, rounded out, by offset, to whole pages of the plan. Each byte counts at the largest page that any region gives it. Neither a private mapping nor a region that can't be accessed adds to it. A region has the cache's pages in memory by whatever name it maps the file, but a guard page isn't one of them.
- A worker's tables and own memory are shown as they are, even if they come to less than the one page that it's taken to cost.
