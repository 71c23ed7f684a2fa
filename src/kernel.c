// Answers the port in kernel.stet. It only makes the calls, and leaves every decision to Stet.
#ifndef _GNU_SOURCE
#define _GNU_SOURCE
#endif
#include <errno.h>
#include <fcntl.h>
#include <stdio.h>
#include <string.h>
#include <sys/auxv.h>
#include <sys/ioctl.h>
#include <sys/stat.h>
#include <unistd.h>
#include "stet.h"

// PAGEMAP_SCAN came with Linux 6.7, and is declared here so that older headers will do.
struct scan_request {
  uint64_t size, flags, start, end, walk_end, ranges, max_ranges, max_pages;
  uint64_t inverted, needs_all, needs_any, reported;
};
struct scan_range { uint64_t start, end, categories; };
enum { IS_FILE = 1 << 2, IS_PRESENT = 1 << 3, IS_SWAPPED = 1 << 4, IS_HUGE = 1 << 6 };
#define SCAN _IOWR('f', 16, struct scan_request)

static StetOutcome fail_with_errno(void) {
  switch (errno) {
    case EACCES: case EPERM: return fail_with_Refusal((Refusal){.kind = Refusal_denied});
    case ENOENT: case ESRCH: return fail_with_Refusal((Refusal){.kind = Refusal_gone});
    case ENOTTY: return fail_with_Refusal((Refusal){.kind = Refusal_unsupported});
    default: return fail_with_Refusal((Refusal){.kind = Refusal_other, .other = stet_string(strerror(errno))});
  }
}

static Paging kernel_paging(void) {
  // The program's name is at the top of the first stack, which is near the top of the addresses.
  int address_bits = 64 - __builtin_clzll(getauxval(AT_EXECFN));
  return (Paging){.page_bytes = sysconf(_SC_PAGESIZE), .address_bits = address_bits};
}

static StetOutcome kernel_open(int64_t id, StetOutcome ok(int64_t result)) {
  char path[64];
  snprintf(path, sizeof path, "/proc/%lld/pagemap", (long long)id);
  int descriptor = open(path, O_RDONLY | O_CLOEXEC);
  return descriptor < 0 ? fail_with_errno() : ok(descriptor);
}

static void kernel_close(int64_t descriptor) { close(descriptor); }

static StetOutcome kernel_scan(int64_t descriptor, int64_t start, int64_t end, int64_t limit,
                               bool finds_file_pages, StetOutcome ok(U64List result)) {
  struct scan_range *ranges = stet_allocate(limit * sizeof *ranges);
  struct scan_request request = {
    .size = sizeof request,
    .flags = 0,  // The flags would write-protect the pages, so there must be none.
    .start = start, .end = end, .ranges = (uintptr_t)ranges, .max_ranges = limit,
    .needs_any = IS_PRESENT | IS_SWAPPED, .reported = IS_HUGE | (finds_file_pages ? IS_FILE : 0),
  };
  int count = ioctl(descriptor, SCAN, &request);
  if (count < 0) return fail_with_errno();
  return ok((U64List){.data = (uint64_t *)ranges, .size = 3 * (size_t)count});
}

static StetOutcome kernel_entries(int64_t descriptor, int64_t first_page, int64_t count,
                                  StetOutcome ok(U64List result)) {
  uint64_t *entries = stet_allocate(count * sizeof *entries);
  ssize_t size = pread(descriptor, entries, count * sizeof *entries, first_page * sizeof *entries);
  return size < 0 ? fail_with_errno() : ok((U64List){.data = entries, .size = size / sizeof *entries});
}

static FileFactsOrNone kernel_stat(Text path) {
  // A plain stat would have NFS write out the file's pages, and wait for its server.
  int flags = AT_STATX_DONT_SYNC | AT_NO_AUTOMOUNT;
  unsigned wanted = STATX_TYPE | STATX_SIZE | STATX_INO;
  struct statx file;
  if (strlen(path.data) != path.size || statx(AT_FDCWD, path.data, flags, wanted, &file) < 0
      || (file.stx_mask & wanted) != wanted) {
    return (FileFactsOrNone){.is_some = false};
  }
  FileFacts facts = {
    .is_regular = S_ISREG(file.stx_mode), .size = file.stx_size,
    .major = file.stx_dev_major, .minor = file.stx_dev_minor, .inode = file.stx_ino,
  };
  return (FileFactsOrNone){.is_some = true, .value = facts};
}
