#include "history_index.h"

#include <errno.h>
#include <fcntl.h>
#include <stdbool.h>
#include <stdlib.h>
#include <string.h>
#include <sys/stat.h>
#include <unistd.h>

#include "history_line.h"

typedef struct {
  history_reading reading;
  size_t line;
  /* All the growth up to this reading, so that a span's is one subtraction. Under 2^22 days of
   * rises under 2^32 can't overflow it. */
  int64_t total_growth;
} entry;

struct history_index {
  entry *entries; /* between calls, sorted by day, with at most one for each */
  size_t size, capacity;
  size_t lines, last_damaged_line;
  size_t indexed_bytes; /* how much of the history is in the index */
  uint64_t checksum;    /* of those bytes */
};

history_index *history_new(void) { return calloc(1, sizeof(history_index)); }

static void clear(history_index *index) {
  free(index->entries);
  *index = (history_index){0};
}

void history_free(history_index *index) {
  clear(index);
  free(index);
}

static bool push(history_index *index, entry added) {
  if (index->size == index->capacity) {
    size_t capacity = index->capacity + index->capacity / 2 + 32;
    entry *entries = realloc(index->entries, capacity * sizeof(entry));
    if (!entries) return false;
    index->entries = entries;
    index->capacity = capacity;
  }
  index->entries[index->size++] = added;
  return true;
}

static int by_day_then_line(const void *left, const void *right) {
  const entry *a = left, *b = right;
  if (a->reading.day != b->reading.day) return a->reading.day < b->reading.day ? -1 : 1;
  return (a->line > b->line) - (a->line < b->line);
}

/* Sorts the entries by day, and keeps only each day's last line. */
static void sort_entries(history_index *index) {
  entry *entries = index->entries;
  size_t sorted = 1;
  while (sorted < index->size && entries[sorted - 1].reading.day < entries[sorted].reading.day)
    sorted++;
  if (sorted >= index->size) return;

  qsort(entries, index->size, sizeof(entry), by_day_then_line);
  size_t kept = 0;
  for (size_t i = 0; i < index->size; i++) {
    bool is_replaced = i + 1 < index->size && entries[i + 1].reading.day == entries[i].reading.day;
    if (!is_replaced) entries[kept++] = entries[i];
  }
  index->size = kept;
}

static void add_up_growth(history_index *index) {
  entry *entries = index->entries;
  int64_t total = 0;
  for (size_t i = 0; i < index->size; i++) {
    /* A count that drops adds nothing, and the next rise is measured from it. */
    if (i > 0 && entries[i].reading.count > entries[i - 1].reading.count)
      total += entries[i].reading.count - entries[i - 1].reading.count;
    entries[i].total_growth = total;
  }
}

/* Continues an FNV-1a hash. Its offset is taken out between calls, so no bytes have the sum 0. */
static uint64_t add_to_checksum(uint64_t sum, const char *text, size_t size) {
  const uint64_t offset = 0xcbf29ce484222325, prime = 0x100000001b3;
  sum ^= offset;
  for (size_t i = 0; i < size; i++) sum = (sum ^ (unsigned char)text[i]) * prime;
  return sum ^ offset;
}

static int add_lines(history_index *index, const char *text, size_t size) {
  for (size_t at = 0; at < size;) {
    const char *line = text + at, *end = memchr(line, '\n', size - at);
    if (!end) abort(); /* This is the known fault that history_index.h describes. */
    size_t length = (size_t)(end - line);
    at += length + 1;

    entry added = {.line = ++index->lines};
    history_line_kind kind = history_parse_line(line, length, &added.reading);
    if (kind == HISTORY_DAMAGED) index->last_damaged_line = added.line;
    if (kind == HISTORY_READING && !push(index, added)) {
      clear(index);
      return ENOMEM;
    }
  }
  sort_entries(index);
  add_up_growth(index);
  index->indexed_bytes += size;
  index->checksum = add_to_checksum(index->checksum, text, size);
  return 0;
}

int history_load(history_index *index, const char *text, size_t size) {
  clear(index);
  return add_lines(index, text, size);
}

/* The caller frees `*text`, even after an error. */
static int read_all(int file, size_t max_bytes, char **text, size_t *size) {
  struct stat status;
  if (fstat(file, &status) != 0) return errno;
  if (!S_ISREG(status.st_mode)) return EINVAL;
  size_t expected = (size_t)status.st_size;
  if (expected > max_bytes) return EFBIG;
  if (!(*text = malloc(expected + 1))) return ENOMEM;
  while (*size < expected) {
    ssize_t got = read(file, *text + *size, expected - *size);
    if (got == 0) break;
    if (got > 0) *size += (size_t)got;
    else if (errno != EINTR) return errno;
  }
  return 0;
}

/* A file's size and times can't tell an append from an append that came with a correction to an
 * old line, so this goes by the bytes. */
static int catch_up(history_index *index, const char *text, size_t size) {
  size_t known = index->indexed_bytes;
  bool is_appended = known <= size && add_to_checksum(0, text, known) == index->checksum;
  if (!is_appended) return history_load(index, text, size);
  return add_lines(index, text + known, size - known);
}

int history_update(history_index *index, const char *path, size_t max_bytes) {
  char *text = NULL;
  size_t size = 0;
  /* Without O_NONBLOCK, a named pipe would block here forever. */
  int file = open(path, O_RDONLY | O_NONBLOCK | O_NOFOLLOW | O_CLOEXEC);
  int error = file < 0 ? errno : read_all(file, max_bytes, &text, &size);
  if (file >= 0) close(file);
  if (error) clear(index);
  else error = catch_up(index, text, size);
  free(text);
  return error;
}

static size_t entries_before(const history_index *index, int64_t day) {
  size_t low = 0, high = index->size;
  while (low < high) {
    size_t middle = low + (high - low) / 2;
    if (index->entries[middle].reading.day < day) low = middle + 1;
    else high = middle;
  }
  return low;
}

history_counts history_count(const history_index *index, int32_t first, int32_t last) {
  size_t start = entries_before(index, first), end = entries_before(index, (int64_t)last + 1);
  if (start >= end) return (history_counts){0};
  const entry *oldest = &index->entries[start], *newest = &index->entries[end - 1];
  return (history_counts){
      .readings = (int64_t)(end - start),
      .growth = newest->total_growth - oldest->total_growth,
      .earliest = oldest->reading.count,
      .latest = newest->reading.count,
  };
}

bool history_last_gap(const history_index *index, int32_t first, int32_t last, history_gap *gap) {
  size_t start = entries_before(index, first), end = entries_before(index, (int64_t)last + 1);
  for (; start < end && index->entries[end - 1].reading.day == last; end--) last--;
  if (last < first) return false;
  gap->first = start < end ? index->entries[end - 1].reading.day + 1 : first;
  gap->last = last;
  return true;
}

bool history_last_drop(const history_index *index, int32_t first, int32_t last, history_drop *drop) {
  size_t start = entries_before(index, first), end = entries_before(index, (int64_t)last + 1);
  for (; start + 1 < end; end--) {
    history_reading before = index->entries[end - 2].reading, after = index->entries[end - 1].reading;
    if (after.count < before.count) {
      *drop = (history_drop){.day = after.day, .from = before.count, .to = after.count};
      return true;
    }
  }
  return false;
}

size_t history_last_damaged_line(const history_index *index) { return index->last_damaged_line; }
