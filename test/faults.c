/* Wraps the library's functions, to give them faults on demand. test/faults.py links this into a
 * copy of the program.
 *
 * Each wrapped call takes one byte from the named pipe rack/faults, which outlasts a crash, and
 * does as that says. With no byte, or one that doesn't apply to it, it works as usual. */
#include <fcntl.h>
#include <signal.h>
#include <unistd.h>

#include "history_index.h"

history_index *__real_history_new(void);
void __real_history_free(history_index *index);
int __real_history_load(history_index *index, const char *text, size_t size);
int __real_history_update(history_index *index, const char *path, size_t max_bytes);
history_counts __real_history_count(const history_index *index, int32_t first, int32_t last);
bool __real_history_last_gap(const history_index *index, int32_t first, int32_t last, history_gap *gap);
bool __real_history_last_drop(const history_index *index, int32_t first, int32_t last, history_drop *drop);
size_t __real_history_last_damaged_line(const history_index *index);

static char next_fault(void) {
  char fault = 0;
  int faults = open(FAULTS_PATH, O_RDONLY | O_NONBLOCK);
  if (read(faults, &fault, 1) == 1 && fault == 'k') kill(getpid(), SIGKILL);
  close(faults);
  return fault;
}

history_index *__wrap_history_new(void) {
  next_fault();
  return __real_history_new();
}

void __wrap_history_free(history_index *index) {
  next_fault();
  __real_history_free(index);
}

int __wrap_history_load(history_index *index, const char *text, size_t size) {
  next_fault();
  return __real_history_load(index, text, size);
}

int __wrap_history_update(history_index *index, const char *path, size_t max_bytes) {
  next_fault();
  return __real_history_update(index, path, max_bytes);
}

history_counts __wrap_history_count(const history_index *index, int32_t first, int32_t last) {
  history_counts counts = __real_history_count(index, first, last);
  switch (next_fault()) {
    case 'g': counts.growth = 0; break;
    case 'r': counts.readings = 1; break;
    case '+': counts.growth++; break;
    case '-': counts.growth--; break;
    case '>': counts.readings++; break;
    case '<': counts.readings--; break;
    case 'e': counts.earliest++; break;
    case 'l': counts.latest++; break;
    case 'n': counts.growth = -1; break;
  }
  return counts;
}

bool __wrap_history_last_gap(const history_index *index, int32_t first, int32_t last, history_gap *gap) {
  if (next_fault() != 'o') return __real_history_last_gap(index, first, last, gap);
  *gap = (history_gap){last, last + 1};
  return true;
}

bool __wrap_history_last_drop(const history_index *index, int32_t first, int32_t last, history_drop *drop) {
  switch (next_fault()) {
    case 'h': return false;
    case 'm': *drop = (history_drop){.day = last, .from = 1, .to = 0}; return true;
  }
  return __real_history_last_drop(index, first, last, drop);
}

size_t __wrap_history_last_damaged_line(const history_index *index) {
  next_fault();
  return __real_history_last_damaged_line(index);
}
