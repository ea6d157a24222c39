#!/bin/sh
# Builds the library, and runs the C++ callers. It starts in the package's folder.
set -eu

stet build --lib c digalign.stet -o dist/c
cc -O2 -c dist/c/digalign_rt.c -o dist/digalign_rt.o

# The header's types are hidden, so g++ warns of a class that holds one unless that's hidden too.
compile() {
  c++ -std=c++17 -O2 -Wall -Wextra -Werror -fvisibility=hidden -Idist/c "$1" \
    dist/digalign_rt.o dist/c/libdigalign.a -pthread -o "dist/$(basename "$1" .cpp)"
}

# Prints what README.md has in its code block of this language.
readme_block() {
  sed -n "/^\`\`\`$1\$/,/^\`\`\`\$/p" README.md | sed '1d;$d'
}

readme_block cpp > dist/example.cpp
compile dist/example.cpp
dist/example > dist/example.txt
readme_block text | diff - dist/example.txt

compile hosts/cpp/demo.cpp
dist/demo > dist/demo.txt
grep -Fx 'The scanner stood at (0.200, -2.000, 1.700).' dist/demo.txt

compile hosts/cpp/tests.cpp
dist/tests
