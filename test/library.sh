#!/bin/sh
# Builds the C code by itself, with warnings as errors, and runs test/library.c and test/glue.c on
# it. Any memory error, leak or undefined behavior fails them.
set -eu
top=$(dirname "$0")/..
ulimit -c 0

# Without -no-pie, AddressSanitizer can't start on kernels that randomize addresses widely.
build() {
  "${CC:-cc}" -O1 -g -Wall -Wextra -Wconversion -Werror -no-pie \
    -fsanitize=address,undefined -fno-sanitize-recover=all -I"$top/clib" "$@" "$top"/clib/*.c
}

build -Wl,--wrap=realloc -o library "$top/test/library.c"
./library

# This writes the glue's header, stet.h, which declares more helpers than the glue uses.
cp -R "$top/src" "$top/clib" "$top/package.stet" .
stet foreign c src/index.stet > /dev/null
build -Wno-unused-function -pthread -Isrc -o glue "$top/test/glue.c"
./glue
