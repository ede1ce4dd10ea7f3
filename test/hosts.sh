#!/bin/sh
# Builds the library for C, and runs the demo and the C tests. It runs in the package's folder.
set -eu

stet build --lib c fission.stet -o dist/c

compile() {
  cc -O2 -Wall -Wextra -Werror -iquote dist/c "hosts/c/$1.c" \
    dist/c/fission_rt.c dist/c/fission_try.c dist/c/libfission.a -pthread -lm -o "dist/$1"
}

compile borehole
dist/borehole > dist/borehole.txt
diff hosts/c/borehole.txt dist/borehole.txt

compile tests
dist/tests
