/* Calls src/index.c as the program's runtime may, from several threads at once, so that the
 * sanitizers can watch it. They can't run in the library's real process. test/library.sh runs this. */
#include <assert.h>

#include "index.c"

enum { THREADS = 4, ROUNDS = 5000, JANUARY_1 = 20819 };

static const char lines[] = "2027-01-01 reallocated=1\nnonsense\n2027-01-02 reallocated=4\n";

/* These stand in for the runtime. */
static _Thread_local CountsList answers;

static void stet_append_items(void **data, size_t *size, size_t item_size, const void *items, size_t count) {
  answers.data = *data = realloc(*data, (*size + count) * item_size);
  memcpy((char *)*data + *size * item_size, items, count * item_size);
  *size += count;
}

static StetOutcome stet_fail(const char *, ...) { return (StetOutcome){.is_ok = false}; }
static StetOutcome fail_with_NotBuilt(NotBuilt) { return (StetOutcome){.is_ok = false}; }
static StetOutcome updated(void) { return (StetOutcome){.is_ok = true}; }

static StetOutcome check_counts(CountsList counts) {
  assert(counts.size == 2 && counts.data[0].readings == 1 && counts.data[1].growth == 3);
  assert(counts.data[1].earliest == 1 && counts.data[1].latest == 4);
  return (StetOutcome){.is_ok = true};
}

static StetOutcome check_gap(SpanOrNone gap) {
  assert(gap.is_some && gap.value.first == JANUARY_1 + 2 && gap.value.last == JANUARY_1 + 3);
  return (StetOutcome){.is_ok = true};
}

static StetOutcome check_no_drop(DropOrNone drop) {
  assert(!drop.is_some);
  return (StetOutcome){.is_ok = true};
}

static StetOutcome check_damaged_line(IntOrNone line) {
  assert(line.is_some && line.value == 2);
  return (StetOutcome){.is_ok = true};
}

static bool has_counts(Index *index) {
  Span spans[] = {{JANUARY_1, JANUARY_1}, {JANUARY_1, JANUARY_1 + 1}};
  bool is_ok = index_Index_count(index, (SpanList){spans, 2}, check_counts).is_ok;
  free(answers.data);
  return is_ok;
}

/* The name's bytes have no zero after them. */
static Index *open_index(const char *name) {
  size_t size = strlen(name);
  uint8_t *bytes = memcpy(malloc(size), name, size);
  Index *index = index_Index_open((Text){".", 1}, (Bytes){bytes, size});
  free(bytes);
  return index;
}

static void *use_index(void *index) {
  for (int round = 0; round < ROUNDS; round++) {
    index_Index_rebuild(index, (Bytes){(const uint8_t *)lines, sizeof lines - 1});
    assert(has_counts(index) && index_Index_update(index, sizeof lines, updated).is_ok);
    assert(index_Index_last_gap(index, (Span){JANUARY_1, JANUARY_1 + 3}, check_gap).is_ok);
    assert(index_Index_last_drop(index, (Span){JANUARY_1, JANUARY_1 + 3}, (Counts){0}, check_no_drop).is_ok);
    assert(index_Index_last_damaged_line(index, check_damaged_line).is_ok);
  }
  return NULL;
}

int main(void) {
  Index *missing = open_index("missing.history");
  assert(!index_Index_update(missing, sizeof lines, updated).is_ok && !has_counts(missing));
  index_free_Index(missing);

  FILE *file = fopen("shared.history", "w");
  assert(file && fputs(lines, file) >= 0 && fclose(file) == 0);
  Index *shared = open_index("shared.history");
  pthread_t threads[THREADS];
  for (int i = 0; i < THREADS; i++) assert(pthread_create(&threads[i], NULL, use_index, shared) == 0);
  for (int i = 0; i < THREADS; i++) pthread_join(threads[i], NULL);
  index_free_Index(shared);
}
