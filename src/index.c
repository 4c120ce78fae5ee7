// Answers the port in index.stet with the library in clib/.
// files: clib
// cc: -Iclib clib/history_index.c clib/history_line.c
#include <pthread.h>
#include <stdio.h>
#include <stdlib.h>
#include <string.h>

#include "history_index.h"
#include "stet.h"

struct Index {
  pthread_mutex_t lock;  // The library has none, and calls may come on several threads.
  history_index *history;
  bool is_built;
  char path[];
};

static Index *index_Index_open(Text folder, Bytes file_name) {
  size_t path_size = folder.size + file_name.size + sizeof "/";
  Index *self = calloc(1, sizeof *self + path_size);
  if (!self || !(self->history = history_new())) abort();
  snprintf(self->path, path_size, "%s/%.*s", folder.data, (int)file_name.size, (const char *)file_name.data);
  pthread_mutex_init(&self->lock, NULL);
  return self;
}

static void index_free_Index(Index *self) {
  history_free(self->history);
  pthread_mutex_destroy(&self->lock);
  free(self);
}

static StetOutcome index_Index_update(Index *self, int64_t max_bytes, StetOutcome ok(void)) {
  pthread_mutex_lock(&self->lock);
  int error = history_update(self->history, self->path, (size_t)max_bytes);
  self->is_built = error == 0;
  pthread_mutex_unlock(&self->lock);
  return error ? stet_fail("%s", strerror(error)) : ok();
}

static void index_Index_rebuild(Index *self, Bytes lines) {
  pthread_mutex_lock(&self->lock);
  if (history_load(self->history, (const char *)lines.data, lines.size) != 0) abort();  // No memory.
  self->is_built = true;
  pthread_mutex_unlock(&self->lock);
}

static StetOutcome index_Index_count(Index *self, SpanList spans, StetOutcome ok(CountsList result)) {
  CountsList answers = {0};
  pthread_mutex_lock(&self->lock);
  bool is_built = self->is_built;
  for (size_t i = 0; i < spans.size; i++) {
    Span span = spans.data[i];  // A DayNumber fits in 32 bits.
    history_counts counts = history_count(self->history, (int32_t)span.first, (int32_t)span.last);
    Counts answer = {
        .readings = counts.readings, .growth = counts.growth, .earliest = counts.earliest, .latest = counts.latest};
    stet_push(&answers, answer);
  }
  pthread_mutex_unlock(&self->lock);
  return is_built ? ok(answers) : fail_with_NotBuilt((NotBuilt){0});
}

static StetOutcome index_Index_last_gap(Index *self, Span span, StetOutcome ok(SpanOrNone result)) {
  history_gap gap = {0};
  pthread_mutex_lock(&self->lock);
  bool is_built = self->is_built;
  bool is_found = history_last_gap(self->history, (int32_t)span.first, (int32_t)span.last, &gap);
  pthread_mutex_unlock(&self->lock);
  if (!is_built) return fail_with_NotBuilt((NotBuilt){0});
  return ok((SpanOrNone){.is_some = is_found, .value = {.first = gap.first, .last = gap.last}});
}

static StetOutcome index_Index_last_drop(Index *self, Span span, Counts counts, StetOutcome ok(DropOrNone result)) {
  (void)counts;  // They're only for the port's check of the answer.
  history_drop drop = {0};
  pthread_mutex_lock(&self->lock);
  bool is_built = self->is_built;
  bool is_found = history_last_drop(self->history, (int32_t)span.first, (int32_t)span.last, &drop);
  pthread_mutex_unlock(&self->lock);
  if (!is_built) return fail_with_NotBuilt((NotBuilt){0});
  return ok((DropOrNone){.is_some = is_found, .value = {.day = drop.day, .from = drop.from, .to = drop.to}});
}

static StetOutcome index_Index_last_damaged_line(Index *self, StetOutcome ok(IntOrNone result)) {
  pthread_mutex_lock(&self->lock);
  bool is_built = self->is_built;
  size_t line = history_last_damaged_line(self->history);
  pthread_mutex_unlock(&self->lock);
  if (!is_built) return fail_with_NotBuilt((NotBuilt){0});
  return ok((IntOrNone){.is_some = line > 0, .value = (int64_t)line});
}
