/* Indexes one drive's history, and gives its counts over any span of days.
 *
 * A history has a line for each daily reading, in any order:
 *
 *     2027-01-06 reallocated=12 temperature=34
 *
 * KNOWN FAULT: the library aborts if a history ends in the middle of a line, as it does when a
 * write is under way or was cut off. Run it in a process that you can afford to lose.
 *
 * An index has no lock, so only one thread may use it at a time.
 */
#ifndef HISTORY_INDEX_H
#define HISTORY_INDEX_H

#include <stdbool.h>
#include <stddef.h>
#include <stdint.h>

typedef struct history_index history_index;

typedef struct {
  int64_t readings;  /* how many days of the span have a reading */
  int64_t growth;    /* the sum of the rises from each of those readings to the next */
  uint32_t earliest; /* the count in the first of them, or 0 if there are none */
  uint32_t latest;   /* the count in the last of them, or 0 if there are none */
} history_counts;

typedef struct {
  int32_t first, last;
} history_gap;

typedef struct {
  int32_t day; /* of the lower reading */
  uint32_t from, to;
} history_drop;

/* Returns an empty index, or NULL if there's no memory. */
history_index *history_new(void);
void history_free(history_index *index);

/* Replaces the index with one of this text. Returns 0, or else an errno value, and then the index
 * is empty. */
int history_load(history_index *index, const char *text, size_t size);

/* Brings the index up to date with the file. If that has only been appended to, just the new lines
 * are parsed. Returns 0, or else an errno value, and then the index is empty. The path has to name
 * a regular file, and not a link. One of more than `max_bytes` gives EFBIG, and isn't read. */
int history_update(history_index *index, const char *path, size_t max_bytes);

/* Counts from the day `first` to the day `last`, including both. Day 0 is 1970-01-01. */
history_counts history_count(const history_index *index, int32_t first, int32_t last);

/* Finds the latest run of days without a reading, within the days from `first` to `last`. Returns
 * false if there's none. */
bool history_last_gap(const history_index *index, int32_t first, int32_t last, history_gap *gap);

/* Finds the latest reading that's lower than the one before it, even across a gap, where both lie
 * within the days from `first` to `last`. Returns false if there's none. */
bool history_last_drop(const history_index *index, int32_t first, int32_t last, history_drop *drop);

/* Returns the number of the last line that was skipped as damaged, from 1, or 0 if none was. */
size_t history_last_damaged_line(const history_index *index);

#endif
