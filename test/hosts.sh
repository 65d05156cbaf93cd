#!/bin/sh
# Builds the library, and runs the callers in hosts/c against it.
set -eu

stet build --lib c titration.stet -o dist

compile() {
  cc -O2 -Wall -Wextra -Werror=unused-function -iquote dist -iquote hosts/c "$1" \
    dist/libtitration.a -pthread -lm -o "dist/$(basename "$1" .c)"
}

compile hosts/c/lecture.c
dist/lecture > dist/lecture.txt
diff hosts/c/lecture.txt dist/lecture.txt

# The demo, with a size given in bytes by mistake, says what's wrong.
sed 's/{ph, POINTS}/{ph, sizeof ph}/' hosts/c/lecture.c > dist/slip.c
compile dist/slip.c
status=0
dist/slip > dist/slip.txt 2>&1 || status=$?
echo "ph must have a size of 65" | diff - dist/slip.txt
[ "$status" -eq 1 ]

compile hosts/c/check.c
dist/check
