#!/bin/sh
# Builds the C library by itself, with warnings as errors, and runs test/library.c on it.
set -eu
top=$(dirname "$0")/..
ulimit -c 0
"${CC:-cc}" -O1 -Wall -Wextra -Wconversion -Werror -I"$top/clib" -o library "$top/test/library.c" "$top"/clib/*.c
./library
