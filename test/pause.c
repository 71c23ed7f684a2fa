// Loaded into the tool, this stops it once, so that a test can change the process that it's reading.
// PAUSE_AFTER is "open", for when it has opened pagemap, "regions", for when it's about to scan the
// first of them, or "scan", for when it has scanned one.
#include <errno.h>
#include <signal.h>
#include <stdlib.h>
#include <string.h>
#include <sys/syscall.h>
#include <unistd.h>

static int pause_after(const char *step, int result) {
  static int has_paused;
  int error = errno;
  if (!strcmp(step, getenv("PAUSE_AFTER")) && !has_paused++) raise(SIGSTOP);
  errno = error;
  return result;
}

int open(const char *path, int flags, int mode) {
  int descriptor = syscall(SYS_open, path, flags, mode);
  return strstr(path, "/pagemap") ? pause_after("open", descriptor) : descriptor;
}

int ioctl(int descriptor, unsigned long request, void *argument) {
  if ((request & 0xffff) != ('f' << 8 | 16)) return syscall(SYS_ioctl, descriptor, request, argument);
  pause_after("regions", 0);
  return pause_after("scan", syscall(SYS_ioctl, descriptor, request, argument));
}
