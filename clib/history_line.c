#include "history_line.h"

#include <stdbool.h>
#include <string.h>

#define COUNT_KEY "reallocated="
enum { DATE_SIZE = sizeof "YYYY-MM-DD" - 1, COUNT_KEY_SIZE = sizeof COUNT_KEY - 1 };

static bool is_space(char c) { return c == ' ' || c == '\t' || c == '\r'; }

static bool parse_number(const char *digits, size_t size, uint32_t *number) {
  uint64_t value = 0;
  for (size_t i = 0; i < size; i++) {
    if (digits[i] < '0' || digits[i] > '9') return false;
    value = value * 10 + (uint64_t)(digits[i] - '0');
    if (value > UINT32_MAX) return false;
  }
  *number = (uint32_t)value;
  return size > 0;
}

typedef struct { uint32_t year, month, day; } date;

/* Reads DATE_SIZE bytes in the form YYYY-MM-DD, whether or not there's such a day. */
static bool parse_date(const char *text, date *parsed) {
  return text[4] == '-' && text[7] == '-' && parse_number(text, 4, &parsed->year) &&
         parse_number(text + 5, 2, &parsed->month) && parse_number(text + 8, 2, &parsed->day);
}

static uint32_t days_in_month(uint32_t year, uint32_t month) {
  static const uint32_t days[] = {31, 28, 31, 30, 31, 30, 31, 31, 30, 31, 30, 31};
  bool is_leap = year % 4 == 0 && (year % 100 != 0 || year % 400 == 0);
  return days[month - 1] + (month == 2 && is_leap);
}

static bool to_day_number(date d, int32_t *number) {
  enum { DAYS_BEFORE_1970 = 719528 };
  if (d.month < 1 || d.month > 12 || d.day < 1 || d.day > days_in_month(d.year, d.month))
    return false;
  uint32_t earlier_leap_years = (d.year + 3) / 4 - (d.year + 99) / 100 + (d.year + 399) / 400;
  uint32_t days = d.year * 365 + earlier_leap_years + d.day - 1;
  for (uint32_t month = 1; month < d.month; month++) days += days_in_month(d.year, month);
  *number = (int32_t)days - DAYS_BEFORE_1970;
  return true;
}

static bool ends_with_date(const char *field, size_t size) {
  date d;
  return size >= DATE_SIZE && parse_date(field + size - DATE_SIZE, &d);
}

/* Succeeds if exactly one field is a count, and that's valid, whole and the line's own.
 *
 * If a line was torn and the next was appended to it, some field ends with the second line's date.
 * Up to the count, even an impossible date is enough, since the count could be that line's. A date
 * after the count does no harm, since the count was whole by then. */
static bool parse_fields(const char *fields, size_t size, uint32_t *count) {
  bool has_count = false;
  for (size_t at = 0; at < size; at++) {
    const char *field = fields + at;
    while (at < size && !is_space(fields[at])) at++;
    size_t length = (size_t)(fields + at - field);
    if (!has_count && ends_with_date(field, length)) return false;
    if (length < COUNT_KEY_SIZE || memcmp(field, COUNT_KEY, COUNT_KEY_SIZE) != 0) continue;
    if (has_count || !parse_number(field + COUNT_KEY_SIZE, length - COUNT_KEY_SIZE, count))
      return false;
    has_count = true;
  }
  return has_count;
}

history_line_kind history_parse_line(const char *line, size_t size, history_reading *reading) {
  while (size > 0 && is_space(line[size - 1])) size--;
  if (size == 0) return HISTORY_BLANK;

  date d;
  if (size <= DATE_SIZE || !is_space(line[DATE_SIZE])) return HISTORY_DAMAGED;
  if (!parse_date(line, &d) || !to_day_number(d, &reading->day)) return HISTORY_DAMAGED;

  /* Zero bytes are what a power cut leaves in place of lost writes. */
  const char *fields = line + DATE_SIZE;
  size -= DATE_SIZE;
  if (memchr(fields, '\0', size)) return HISTORY_DAMAGED;
  return parse_fields(fields, size, &reading->count) ? HISTORY_READING : HISTORY_DAMAGED;
}
