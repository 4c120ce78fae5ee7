/* Changes a file in random ways, and checks that an index that's kept up to date always gives the
 * same answers as a new one. test/library.sh runs this. */
#include <assert.h>
#include <signal.h>
#include <stdio.h>
#include <stdlib.h>
#include <string.h>
#include <sys/wait.h>
#include <unistd.h>

#include "history_index.h"

enum { JANUARY_1 = 20819, DAYS = 12, MAX_SIZE = 2000, ROUNDS = 20000 };

static char text[MAX_SIZE + 100];
static size_t size;

static void save(void) {
  FILE *file = fopen("drive.history", "w");
  assert(file && fwrite(text, 1, size, file) == size && fclose(file) == 0);
}

static void change_text(void) {
  int choice = rand() % 10;
  if (size > MAX_SIZE || (choice == 0 && size > 0)) {
    size = (size_t)rand() % size; /* Tear a line, so that the next is appended to it. */
  } else if (choice == 1 && size > 0) {
    text[(size_t)rand() % size] = (char)(rand() % 2 ? '0' + rand() % 10 : rand());
  }
  if (rand() % 4 == 0 && (size == 0 || text[size - 1] == '\n')) return;
  size += (size_t)sprintf(text + size, "2027-01-%02d reallocated=%d\n", 1 + rand() % DAYS, rand() % 50);
}

static void expect_same(const history_index *kept, const history_index *fresh) {
  assert(history_last_damaged_line(kept) == history_last_damaged_line(fresh));
  for (int first = JANUARY_1; first < JANUARY_1 + DAYS; first++) {
    for (int last = first; last < JANUARY_1 + DAYS; last++) {
      history_counts a = history_count(kept, first, last), b = history_count(fresh, first, last);
      assert(a.readings == b.readings && a.growth == b.growth && a.latest == b.latest);
    }
  }
}

/* The other scripts rely on a torn last line to cause a real crash. */
static void expect_crash_on_torn_line(history_index *index) {
  size--;
  save();
  if (fork() == 0) _exit(history_update(index, "drive.history"));
  int status;
  assert(wait(&status) > 0 && WIFSIGNALED(status) && WTERMSIG(status) == SIGABRT);
}

int main(void) {
  history_index *kept = history_new(), *fresh = history_new();
  for (int round = 0; round < ROUNDS; round++) {
    change_text();
    save();
    assert(history_update(kept, "drive.history") == 0 && history_load(fresh, text, size) == 0);
    expect_same(kept, fresh);
  }
  assert(history_count(kept, JANUARY_1, JANUARY_1 + DAYS).readings > 0);
  expect_crash_on_torn_line(kept);
  history_free(kept);
  history_free(fresh);
}
