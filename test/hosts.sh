#!/bin/sh
set -e
# Builds the library for C, and runs its callers. It starts in the project's folder.

stet build --lib c camera.stet -o dist/c

# An export that tests an argument on the way in aborts the game, where it should return a failure.
if grep 'may stop:.*entry point' dist/c/camera.h; then exit 1; fi

build() {
  cc -O2 -Wall -Wextra -Werror -iquote dist/c "$1" dist/c/libcamera.a -pthread -lm -o "$2"
}

build hosts/c/tests.c dist/tests
dist/tests

build hosts/c/demo.c dist/demo
dist/demo >dist/demo.txt
grep -q '^ 0.0 s:  ABC at' dist/demo.txt
grep -q '^10.0 s:  A at.*(A respawns)' dist/demo.txt
grep -q '^12.0 s:  A at.*  B at.*  C at' dist/demo.txt
grep -q '^14.0 s: .*(A airborne)  (B airborne)' dist/demo.txt
grep -q '^22.0 s:  ABC at' dist/demo.txt

# The example in README.md prints what that says it does.
block() { sed -n "/^\`\`\`$1\$/,/^\`\`\`\$/p" README.md | sed '1d;$d'; }
block c >dist/example.c
build dist/example.c dist/example
dist/example >dist/example.txt
block text | diff - dist/example.txt
