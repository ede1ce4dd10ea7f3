#!/bin/sh
# Builds the library for C, and runs README.md's program, the demo and the C tests. It runs in the
# package's folder.
set -eu

stet build --lib c fission.stet -o dist/c

compile() {
  cc -O2 -Wall -Wextra -Werror -iquote dist/c "$1" \
    dist/c/fission_rt.c dist/c/fission_try.c dist/c/libfission.a -pthread -lm -o "dist/$(basename "$1" .c)"
}

# Prints README.md's first block of code in some language.
first_block() {
  awk -v fence='```'"$1" 'inside && $0 == "```" { exit } inside { print } $0 == fence { inside = 1 }' README.md
}

first_block c > dist/outcrop.c
compile dist/outcrop.c
dist/outcrop > dist/outcrop.txt
first_block text | diff - dist/outcrop.txt

compile hosts/c/borehole.c
dist/borehole > dist/borehole.txt
diff hosts/c/borehole.txt dist/borehole.txt

compile hosts/c/tests.c
dist/tests
