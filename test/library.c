/* Changes a file in random ways, and checks that an index that's kept up to date always gives the
 * same answers as a new one. It then tries the library's edges and errors, for the sanitizers to
 * watch. test/library.sh runs this. */
#include <assert.h>
#include <errno.h>
#include <signal.h>
#include <stdbool.h>
#include <stdio.h>
#include <stdlib.h>
#include <string.h>
#include <sys/stat.h>
#include <sys/wait.h>
#include <unistd.h>

#include "history_index.h"
#include "history_line.h"

enum { JANUARY_1 = 20819, DAYS = 12, MAX_SIZE = 2000, ROUNDS = 20000 };

static char text[MAX_SIZE + 100];
static size_t size;

static void save(void) {
  FILE *file = fopen("drive.history", "w");
  assert(file && fwrite(text, 1, size, file) == size && fclose(file) == 0);
}

static void change_text(void) {
  int choice = rand() % 10;
  if (size > MAX_SIZE || (choice == 0 && size > 0)) {
    size = (size_t)rand() % size; /* Tear a line, so that the next is appended to it. */
  } else if (choice == 1 && size > 0) {
    text[(size_t)rand() % size] = (char)(rand() % 2 ? '0' + rand() % 10 : rand());
  }
  if (rand() % 4 == 0 && (size == 0 || text[size - 1] == '\n')) return;
  size += (size_t)sprintf(text + size, "2027-01-%02d reallocated=%d\n", 1 + rand() % DAYS, rand() % 50);
}

static void expect_same(const history_index *kept, const history_index *fresh) {
  assert(history_last_damaged_line(kept) == history_last_damaged_line(fresh));
  for (int first = JANUARY_1; first < JANUARY_1 + DAYS; first++) {
    for (int last = first; last < JANUARY_1 + DAYS; last++) {
      history_counts a = history_count(kept, first, last), b = history_count(fresh, first, last);
      assert(a.readings == b.readings && a.growth == b.growth);
      assert(a.earliest == b.earliest && a.latest == b.latest);
      history_gap c = {0}, d = {0};
      assert(history_last_gap(kept, first, last, &c) == (a.readings <= last - first));
      assert(history_last_gap(fresh, first, last, &d) == (b.readings <= last - first));
      assert(c.first == d.first && c.last == d.last);
      history_drop e = {0}, f = {0};
      assert(history_last_drop(kept, first, last, &e) == (a.earliest + a.growth > a.latest));
      assert(history_last_drop(fresh, first, last, &f) == (b.earliest + b.growth > b.latest));
      assert(e.day == f.day && e.from == f.from && e.to == f.to);
    }
  }
}

/* The other scripts rely on a torn last line to cause a real crash. */
static void expect_crash_on_torn_line(history_index *index) {
  size--;
  save();
  if (fork() == 0) _exit(history_update(index, "drive.history", sizeof text));
  int status;
  assert(wait(&status) > 0 && WIFSIGNALED(status) && WTERMSIG(status) == SIGABRT);
}

/* Each line gets a buffer of just its size, so that reading one byte too many is caught. */
static history_line_kind parse_alone(const char *line, size_t length) {
  char *alone = memcpy(malloc(length), line, length);
  history_reading reading;
  history_line_kind kind = history_parse_line(alone, length, &reading);
  free(alone);
  return kind;
}

static void parse_every_cut_and_changed_byte(void) {
  char line[] = "9999-12-31 a=2027-01-0 reallocated=4294967295\t2027-01-0";
  assert(parse_alone(line, strlen(line)) == HISTORY_READING);
  for (size_t at = 0; at < sizeof line - 1; at++) {
    char original = line[at];
    for (int byte = 0; byte < 256; byte++) {
      line[at] = (char)byte;
      for (size_t length = at; length < sizeof line; length++) parse_alone(line, length);
    }
    line[at] = original;
  }
}

static history_counts totals(const history_index *index) {
  return history_count(index, INT32_MIN, INT32_MAX);
}

static void load_extremes(history_index *index) {
  const char lines[] = "9999-12-31 reallocated=4294967295\n0000-01-01 reallocated=0\n";
  assert(history_load(index, lines, sizeof lines - 1) == 0);
  assert(totals(index).readings == 2 && totals(index).growth == UINT32_MAX);
  assert(history_count(index, INT32_MAX, INT32_MIN).readings == 0);
  history_gap gap;
  assert(history_last_gap(index, INT32_MIN, INT32_MAX, &gap) && gap.last == INT32_MAX);
  assert(history_last_gap(index, INT32_MIN, INT32_MIN, &gap) && gap.first == INT32_MIN);
  assert(!history_last_gap(index, INT32_MAX, INT32_MIN, &gap));
  history_drop drop;
  assert(!history_last_drop(index, INT32_MIN, INT32_MAX, &drop));
  assert(!history_last_drop(index, INT32_MAX, INT32_MIN, &drop));
}

static bool is_out_of_memory;
void *__real_realloc(void *old, size_t bytes);
void *__wrap_realloc(void *old, size_t bytes) {
  return is_out_of_memory && old ? NULL : __real_realloc(old, bytes);
}

static int lowest_free_descriptor(void) {
  int descriptor = dup(STDERR_FILENO);
  close(descriptor);
  return descriptor;
}

static void expect_error(history_index *index, const char *path, int error) {
  load_extremes(index);
  int descriptor = lowest_free_descriptor();
  assert(history_update(index, path, sizeof text) == error && totals(index).readings == 0);
  assert(lowest_free_descriptor() == descriptor);
}

static void expect_errors_to_leave_nothing(history_index *index) {
  assert(mkfifo("pipe", 0600) == 0 && symlink("drive.history", "link") == 0);
  expect_error(index, "missing", ENOENT);
  expect_error(index, ".", EINVAL);
  expect_error(index, "pipe", EINVAL);
  expect_error(index, "link", ELOOP);

  for (size = 0; size < MAX_SIZE;) size += (size_t)sprintf(text + size, "2027-01-01 reallocated=1\n");
  save();
  is_out_of_memory = true;
  expect_error(index, "drive.history", ENOMEM);
  is_out_of_memory = false;

  assert(truncate("drive.history", sizeof text + 1) == 0);
  expect_error(index, "drive.history", EFBIG);
}

int main(void) {
  history_index *kept = history_new(), *fresh = history_new();
  for (int round = 0; round < ROUNDS; round++) {
    change_text();
    save();
    assert(history_update(kept, "drive.history", size) == 0);
    assert(history_load(fresh, text, size) == 0);
    expect_same(kept, fresh);
  }
  assert(history_count(kept, JANUARY_1, JANUARY_1 + DAYS).readings > 0);
  expect_crash_on_torn_line(kept);
  parse_every_cut_and_changed_byte();
  expect_errors_to_leave_nothing(kept);
  history_free(kept);
  history_free(fresh);
}
