#!/bin/sh
# Builds the library, and runs the callers in hosts/c against it.
set -eu

stet build --lib c titration.stet -o dist

compile() {
  cc -O2 -Wall -Wextra -iquote dist "hosts/c/$1.c" dist/libtitration.a -pthread -lm -o "dist/$1"
}

compile lecture
dist/lecture > dist/lecture.txt
diff hosts/c/lecture.txt dist/lecture.txt

compile check
dist/check
