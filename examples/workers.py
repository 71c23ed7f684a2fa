"""Starts a server and four workers on a shared cache, for the example in README.md.

It prints the server's PID once they're ready, and leaves them running. They all end when the
server is killed, or after ten minutes."""
import mmap
import os
import time

MIB = 1 << 20
WORKERS, CACHE_BYTES, OWN_BYTES = 4, 1024 * MIB, 4 * MIB


def new_memory(size, sharing):
    memory = mmap.mmap(-1, size, sharing)
    if os.path.exists("/sys/kernel/mm/transparent_hugepage"):
        memory.madvise(mmap.MADV_NOHUGEPAGE)  # so that the figures are alike on every machine
    return memory


def work(cache, ready, server_is_alive):
    # One byte in each 2 MiB needs as many page tables as all of them would.
    for at in range(0, CACHE_BYTES // 2, 2 * MIB):
        cache[at] = 1
    own = new_memory(OWN_BYTES, mmap.MAP_PRIVATE)
    own[::mmap.PAGESIZE] = bytes(OWN_BYTES // mmap.PAGESIZE)
    os.write(ready, b".")
    os.close(ready)
    os.read(server_is_alive, 1)


def serve(ready):
    os.close(1)  # The shell is waiting for the end of this output.
    cache = new_memory(CACHE_BYTES, mmap.MAP_SHARED)
    is_alive, held_by_server = os.pipe()
    for _ in range(WORKERS):
        if os.fork() == 0:
            os.close(held_by_server)
            return work(cache, ready, is_alive)
    os.close(ready)
    time.sleep(600)


def main():
    news, ready = os.pipe()
    server = os.fork()
    if server == 0:
        return serve(ready)
    os.close(ready)
    if len(os.fdopen(news).read()) != WORKERS:
        raise SystemExit("the workers couldn't start")
    print(server)


main()
