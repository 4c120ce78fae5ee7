/* Parses one line of a history. This is private to the library. */
#ifndef HISTORY_LINE_H
#define HISTORY_LINE_H

#include <stddef.h>
#include <stdint.h>

typedef struct {
  int32_t day; /* Day 0 is 1970-01-01. */
  uint32_t count;
} history_reading;

typedef enum { HISTORY_READING, HISTORY_BLANK, HISTORY_DAMAGED } history_line_kind;

/* The line comes without its newline. `reading` is only meaningful after HISTORY_READING. */
history_line_kind history_parse_line(const char *line, size_t size, history_reading *reading);

#endif
