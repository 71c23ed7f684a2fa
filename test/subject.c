// A process for the tool to look at. It reads commands, one on each line, and answers each with
// "ok" or "no". Offsets and sizes are in bytes, and offsets count from `base`, which nothing else
// is near, so that its tables are known exactly.
#define _GNU_SOURCE
#include <fcntl.h>
#include <linux/userfaultfd.h>
#include <pthread.h>
#include <sched.h>
#include <signal.h>
#include <stdint.h>
#include <stdio.h>
#include <string.h>
#include <sys/ioctl.h>
#include <sys/mman.h>
#include <sys/syscall.h>
#include <unistd.h>

#define MADV_COLLAPSE_NOW 25
#define MADV_GUARD 102
#define FAULTS_OF_USER_ONLY 1
#define TRACK_WRITES (1 << 15)

static char *const base = (char *)((uintptr_t)1 << 44);

static int map(char *at, size_t size, int flags) {
  flags |= MAP_ANONYMOUS | MAP_FIXED_NOREPLACE;
  return mmap(at, size, PROT_READ | PROT_WRITE, flags, -1, 0) == at;
}

static int map_file(const char *path, char *at, size_t size, size_t from, int access, int flags) {
  int file = open(path, flags == MAP_SHARED && access & PROT_WRITE ? O_RDWR : O_RDONLY);
  return mmap(at, size, access, flags | MAP_FIXED_NOREPLACE, file, from) == at && !close(file);
}

// Starts a worker, which reads a byte at each `step`, and then waits for this process to end.
static int start_worker(volatile char *at, size_t size, size_t step) {
  int ready[2], alive[2];
  char byte;
  if (pipe(ready) || pipe(alive)) return 0;
  if (fork() == 0) {
    close(alive[1]);
    for (size_t i = 0; i < size; i += step) (void)at[i];
    _exit(write(ready[1], "", 1) != 1 || read(alive[0], &byte, 1) != 0);
  }
  return read(ready[0], &byte, 1) == 1;
}

// Has the kernel track writes to a range. Only such a range can be write-protected by a scan.
static int track_writes(char *at, size_t size) {
  int faults = syscall(SYS_userfaultfd, FAULTS_OF_USER_ONLY);
  struct uffdio_api api = {.api = UFFD_API, .features = TRACK_WRITES};
  struct uffdio_register range = {.range = {(uintptr_t)at, size}, .mode = UFFDIO_REGISTER_MODE_WP};
  return faults >= 0 && !ioctl(faults, UFFDIO_API, &api) && !ioctl(faults, UFFDIO_REGISTER, &range);
}

// A child that shares this process's memory, as after vfork. Once continued, it runs another program.
static int borrow_memory(void *unused) {
  kill(getpid(), SIGSTOP);
  return execlp("sleep", "sleep", "60", NULL);
}

static int obey(const char *command, char *at, size_t size, size_t step) {
  if (command[0] == '/') return map_file(command, at, size, step, PROT_READ, MAP_SHARED);
  if (!strncmp(command, "private:", 8)) return map_file(command + 8, at, size, step, PROT_READ | PROT_WRITE, MAP_PRIVATE);
  if (!strncmp(command, "writable:", 9)) return map_file(command + 9, at, size, step, PROT_READ | PROT_WRITE, MAP_SHARED);
  if (!strcmp(command, "shared")) return map(at, size, MAP_SHARED | MAP_NORESERVE);
  if (!strcmp(command, "hugetlb")) return map(at, size, MAP_SHARED | MAP_HUGETLB);
  if (!strcmp(command, "private")) return map(at, size, MAP_PRIVATE | MAP_NORESERVE);
  if (!strcmp(command, "small")) return !madvise(at, size, MADV_NOHUGEPAGE);
  if (!strcmp(command, "huge")) return !madvise(at, size, MADV_HUGEPAGE);
  if (!strcmp(command, "collapse")) return !madvise(at, size, MADV_COLLAPSE_NOW);
  if (!strcmp(command, "guard")) return !madvise(at, size, MADV_GUARD);
  if (!strcmp(command, "protect")) return !mprotect(at, size, PROT_NONE);
  if (!strcmp(command, "discard")) return !madvise(at, size, MADV_DONTNEED);
  if (!strcmp(command, "move")) return mremap(at, size, size, MREMAP_MAYMOVE | MREMAP_FIXED, at + step) == at + step;
  if (!strcmp(command, "track")) return track_writes(at, size);
  if (!strcmp(command, "lend")) return clone(borrow_memory, at + size, CLONE_VM | SIGCHLD, NULL) > 0;
  if (!strcmp(command, "exec")) return execl("./subject", "subject", NULL) == 0;
  if (!strcmp(command, "worker")) return start_worker(at, size, step);
  for (size_t i = 0; i < size; i += step) {
    if (!strcmp(command, "write")) at[i] = 1; else (void)((volatile char *)at)[i];
  }
  return 1;
}

static void *serve(void *unused) {
  char command[64];
  size_t offset, size, step;
  while (scanf("%63s %zu %zu %zu", command, &offset, &size, &step) == 4) {
    pthread_t next;
    if (!strcmp(command, "leave") && !pthread_create(&next, NULL, serve, NULL)) return unused;
    puts(obey(command, base + offset, size, step) ? "ok" : "no");
    fflush(stdout);
  }
  _exit(0);
}

// After "leave", another thread takes over, and the first one exits.
int main(void) { pthread_exit(serve(NULL)); }
