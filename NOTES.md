# Notes

## Open questions
None.

## Rules that must always hold
1. A region is charged for exactly the tables that its present pages need, however large it is and however few pages are present.
2. A table that serves neighboring regions is counted once.
3. Shared memory costs tables in every process that has touched it, and in no other.
4. Any difference from the kernel's figure is shown as unexplained, and never changes what a region is charged.
5. A process that couldn't be read is never passed off as costing nothing, and one that changed while it was read is marked.
6. A projection promises no saving from larger pages for a region that couldn't use them.
7. The tool only looks: it never changes a process, its memory or any file.
8. "All touched" never adds a page past a file's end, unless the report says that it couldn't learn the size.
9. A search that was denied a process always says so.
10. A plan's growth plus its number of workers never exceeds the room, unless the plan says that it's short, and one more worker always would.
11. A plan pays for a cache's page once, however many processes or regions map it and however they do, and never as a worker's own. It pays for a cache's tables in every worker.
12. The rest of the report and the exit code are the same with and without `--fit`, which needs no more access.
13. With `--like`, a measured process that wasn't named never changes the new worker's figures, however the tool came to measure it.
14. With `--like`, growth, huge pages and the projections are the same as when those PIDs are given in the ordinary way.
15. If a process that `--like` names can't be read, the average is of those that were, there are no plans if none was, and the exit code is 1.

## Other rules
- A table that serves neighboring regions is charged to none of them, and has a line of its own.
- The page size always comes from the kernel. The rest of the geometry is worked out from the machine, and options can replace it.
- In the projections, a new worker is taken to be like the measured process whose tables cost most, so that a projection errs on the high side.
- Larger pages go to shared memory that's named as such (/dev/shm, System V, memfd or anonymous), memory that's in reserved huge pages already, and private anonymous memory that's at least half resident, apart from the heap and the stack. A region that can't be accessed gets none. Each other one gets the largest page that fits in it. The sizes follow from the geometry, and the machine isn't asked whether it has them.
- Tables that processes really share are charged to each of them, as in the kernel's figure.
- The levels counted are those in the kernel's figure, VmPTE: the lowest three, but never the top one. The machine's total includes the others.
- A page counts as present if it has an entry, so swapped pages, guard pages and the shared zero page do.
- Regions are added up by the file or shared object that they map, or else by name, so all unnamed private memory is one row. A file that's mapped by two names, as with a hard link, has two rows.
- A private mapping of /dev/zero by another path, as in a chroot, is taken for a file unless it has transparent huge pages of its own.
- A thread's id stands for its process, and no process is measured twice.
- `--name` compares the first 15 bytes, which is all that the kernel keeps, whether or not they're UTF-8. Bytes that aren't are shown as U+FFFD, so two names can look the same. It's an error if no process has the name. A search never finds the tool itself.
- A process that a search found, and that has since ended or has no memory, is named on standard error but doesn't change the exit code.
- A search that can measure nothing exits with 1.
- A search counts each process whose status it's denied, whatever its name or parent may be, unless it was given by PID. If there are any, the "Measured" line and standard error say how many were passed over, and standard error does even if there's no report. JSON always has `passed_over`. They're in no figure, and don't change the exit code. `--children` doesn't find their descendants through them.
- A process is marked as changed if the kernel's figure, its regions' addresses or what they map differed before and after its pages were read. The later figure and the earlier regions are used. What a region maps is its device, inode, name and offset, and whether it's shared. So renaming or deleting a mapped file marks it, and changing a whole region's permissions doesn't.
- A reading that finds no regions, or no page in any of them, leaves the process unread, like one that has ended.
- A process is also marked as changed if the regions that were found add up to less than the kernel's VmSize, or if the kernel is still loading its program (VmExe is 0).
- Before Linux 6.7, a region that can't be accessed and has nothing resident or swapped isn't read, so any tables that it has are unexplained.
- A projection leaves each region at its address, so aligning it for larger pages could change its count by a table at each level.
- "All touched" fills a shared file through the page that holds its last byte, allowing for the region's offset, and stops at that same address with larger pages. Pages that are present always count. Anonymous shared memory, System V memory, and devices and whatever else isn't a regular file are filled whole.
- A file's size is asked for through /proc/PID/map_files, which takes CAP_SYS_ADMIN or CAP_CHECKPOINT_RESTORE, or else by its name, if that still leads to the same device and inode. So without those rights, the size of a memfd, a deleted file or a file on btrfs can't be learned. On a network file system, it's the size that this machine last saw.
- A file whose size can't be learned is filled whole too, which is no error. A line under the projections says how many regions were, and JSON always gives that count, over all measured processes, as `unsized_regions`. A region that can't be accessed isn't filled, so it isn't counted.
- A region that's shown as [anon_shmem:NAME] is taken for a file, since a memfd can be given such a name.
- PAGES TO RESERVE covers only the measured processes, and the report says under the table that it leaves out new workers. It takes each region whole, even past the end of its file.
- `--fit` adds the last table, after those of `--regions`, and only then does JSON have `fit`. The room is the available memory in the report's heading, or `--room SIZE`, which implies `--fit`. SIZE is digits, perhaps followed by a capital K, M, G or T (powers of 1024). Anything else, or 2^63 bytes or more, exits with 2.
- There's a plan for each page limit of the projections, and each assumes "all touched". `--more-workers` and `--top` don't affect them.
- A cache is accessible shared memory that's named as such and isn't in reserved huge pages already. In a plan only caches move, each region to the page that the projections give it. Other shared files, devices and reserved huge pages cost only tables.
- The plans and PAGES TO RESERVE tell shared memory apart by device and inode, so a file with two names is one cache, and is reserved once. A System V segment is told by its id and key, so two that have the same in different IPC namespaces are taken for one.
- A cache's full size is what "all touched" fills, rounded out, by offset, to whole pages of the plan. Each byte counts once, at the largest page that any region gives it.
- A plan's growth is the measured processes' tables in that plan less their counted tables now, plus each page of a cache's full size that no measured process has in memory. It can be negative, and what's unexplained plays no part.
- A process has a cache's page in memory if any accessible region of that file has it, shared or private, and by any name. A private copy isn't the cache's page, and nor is a guard page or one that's swapped out. Neither a private mapping nor a region that can't be accessed adds to a cache's full size.
- Before Linux 6.7, a cache's transparent huge pages may be taken as still to come if they're only reached through a private mapping that has copies too.
- Without `--like`, a plan's worker is the measured process whose tables in that plan and own memory add up to most, or on a tie the one with the lowest PID.
- `--like PID` names a typical worker, can be repeated, and implies `--fit`. Each named process is measured and reported as if its PID came after the ordinary ones, so `--children` finds its descendants, but they aren't named. A value that's no valid PID exits with 2.
- With `--like`, a plan's worker is the average of the named processes, each taken once. Its tables in that plan and its own memory are averaged separately, and each is rounded up to a whole byte. The plans then have no PID column or `worker_pid`. The line under them lists the PIDs that were averaged, lowest first, as `like_pids` does in JSON's `fit`, which otherwise doesn't have it.
- If no process that `--like` names can be read, standard error says why there are no plans, and any other process is still reported.
- Own memory is Private_Dirty plus SwapPss, over private regions. In a private mapping of any file, Private_Dirty counts only up to the region's Anonymous figure, since pages that were only read there aren't the worker's own. Just after a fork, that figure includes pages that are still shared, so some that were only read can count, as an exception to rule 11.
- A worker's tables plus its own memory are taken as at least one page, but the two are shown as they are.
- If growth alone exceeds the room, no workers fit, and the plan says by how much it's short. That's no error.
- If a process was passed over, or is unread for any reason, a line under the plans says that fewer may fit, as `is_incomplete` does in JSON.
