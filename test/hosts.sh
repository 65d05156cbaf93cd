#!/bin/sh
# Builds the library, and runs the callers in hosts/c against it.
set -eu

stet build --lib c titration.stet -o dist

compile() {
  cc -O2 -Wall -Wextra -Werror=unused-function -iquote dist -iquote hosts/c "$1" \
    dist/libtitration.a -pthread -lm -o "dist/$(basename "$1" .c)"
}

compile hosts/c/lecture.c
dist/lecture > dist/lecture.txt
diff hosts/c/lecture.txt dist/lecture.txt

# The demo, with a size given in bytes by mistake, says what's wrong.
sed 's/{ph, POINTS}/{ph, sizeof ph}/' hosts/c/lecture.c > dist/slip.c
compile dist/slip.c
status=0
dist/slip > dist/slip.txt 2>&1 || status=$?
echo "ph must have a size of 65" | diff - dist/slip.txt
[ "$status" -eq 1 ]

# Prints README.md's nth block of code in this language.
readme_block() {
  awk -v fence="\`\`\`$1" -v wanted="$2" '
    $0 == "```" { is_inside = 0 }
    is_inside { print }
    $0 == fence && ++count == wanted { is_inside = 1 }' README.md
}

# README.md's example is the one in hosts/c, its commands work, and it prints what's shown.
readme_block c 1 | diff - hosts/c/vinegar.c
rm -f dist/vinegar
readme_block sh 1 | sh -eu
dist/vinegar > dist/vinegar.txt
readme_block text 1 | diff - dist/vinegar.txt

sed 's/pka = 4.76/pka = 1.8e-5/' hosts/c/vinegar.c > dist/ka.c
compile dist/ka.c
status=0
dist/ka > dist/ka.txt 2>&1 || status=$?
readme_block text 2 | diff - dist/ka.txt
[ "$status" -eq 1 ]

compile hosts/c/check.c
dist/check
