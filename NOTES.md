# Notes

## Open questions
- **Who pays for a table that serves two regions?** SPEC.md says only that it's counted once. Any split would be arbitrary, so it's charged to neither, and has a line of its own.
- **Who gives the geometry?** The page size always comes from the kernel, which can't be wrong about it. The rest is worked out from the machine, and options can replace it.
- **Which process is "a worker"?** A new worker is taken to be like the measured process whose tables cost most, so that a projection errs on the high side.

## Rules that must always hold
1. A region is charged for exactly the tables that its present pages need, however large it is and however few pages are present.
2. A table that serves neighboring regions is counted once.
3. Shared memory costs tables in every process that has touched it, and in no other.
4. Any difference from the kernel's figure is shown as unexplained, and never changes what a region is charged.
5. A process that couldn't be read is never passed off as costing nothing, and one that changed while it was read is marked.
6. A projection never promises a saving that the kernel wouldn't give.
7. The tool only looks: it never changes a process, its memory or any file.
