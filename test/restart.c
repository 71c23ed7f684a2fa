// A process that writes 1 MiB, and whose second thread then runs this program again, over and over.
#include <pthread.h>
#include <string.h>
#include <unistd.h>

char own[1 << 20];

static void *restart(void *arguments) {
  usleep(3000);
  execv(*(char **)arguments, arguments);
  _exit(1);
}

int main(int count, char **arguments) {
  pthread_t second;
  memset(own, 1, sizeof own);
  if (pthread_create(&second, NULL, restart, arguments)) return 1;
  pause();
}
