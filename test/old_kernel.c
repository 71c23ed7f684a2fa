// Loaded into the tool, this makes the kernel look like one from before PAGEMAP_SCAN.
#include <errno.h>
#include <fcntl.h>
#include <sys/syscall.h>
#include <unistd.h>

int ioctl(int descriptor, unsigned long request, void *argument) {
  if ((request & 0xffff) != ('f' << 8 | 16)) return syscall(SYS_ioctl, descriptor, request, argument);
  close(creat("scan_was_refused", 0600));
  errno = ENOTTY;
  return -1;
}
