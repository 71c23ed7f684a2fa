# Notes

## Open questions
- **Who pays for a table that serves two regions?** SPEC.md says only that it's counted once. Any split would be arbitrary, so it's charged to neither, and has a line of its own.
- **Who gives the geometry?** The page size always comes from the kernel, which can't be wrong about it. The rest is worked out from the machine, and options can replace it.
- **Which process is "a worker"?** A new worker is taken to be like the measured process whose tables cost most, so that a projection errs on the high side.
- **Which memory gets larger pages?** Shared memory that's named as such (/dev/shm, System V, memfd or anonymous), memory that's in reserved huge pages already, and private anonymous memory that's at least half resident, apart from the heap and the stack. A region that can't be accessed gets none. Each other one gets the largest page that fits in it.

## Rules that must always hold
1. A region is charged for exactly the tables that its present pages need, however large it is and however few pages are present.
2. A table that serves neighboring regions is counted once.
3. Shared memory costs tables in every process that has touched it, and in no other.
4. Any difference from the kernel's figure is shown as unexplained, and never changes what a region is charged.
5. A process that couldn't be read is never passed off as costing nothing, and one that changed while it was read is marked.
6. A projection promises no saving from larger pages for a region that couldn't use them.
7. The tool only looks: it never changes a process, its memory or any file.

## Other rules
- The levels counted are those in the kernel's figure, VmPTE: the lowest three, but never the top one. The machine's total includes the others.
- A page counts as present if it has an entry, so swapped pages, guard pages and the shared zero page do.
- Processes can share tables for reserved huge pages. Those count in each process, as they do in VmPTE. So do all the tables of a child that still runs in its parent's memory, as after vfork.
- Regions are added up by the file or shared object that they map, or else by name, so all unnamed private memory is one row.
- A thread's id stands for its process, and no process is measured twice.
- `--name` compares the first 15 bytes, which is all that the kernel keeps. It's an error if no process has the name. A search never finds the tool itself.
- A process that a search found, and that has since ended or has no memory, is named on standard error but doesn't change the exit code, unless no process at all could be measured.
- A search passes over a process whose status it isn't allowed to read, as when /proc is mounted with hidepid.
- A process is marked as changed if the kernel's figure differed before and after it was read. The later figure is used. So a change that leaves that figure the same isn't marked.
- Before Linux 6.7, a region that can't be accessed and has nothing resident or swapped isn't read, so any tables that it has are unexplained.
- A projection leaves each region at its address, so aligning it for larger pages could change its count by a table at each level.
