#!/bin/sh
# Builds the library, and runs the C++ callers. It starts in the package's folder.
set -eu

stet build --lib c digalign.stet -o dist/c
cc -O2 -c dist/c/digalign_rt.c -o dist/digalign_rt.o

# The header's types are hidden, so g++ warns of a class that holds one unless that's hidden too.
compile() {
  c++ -std=c++17 -O2 -Wall -Wextra -Werror -fvisibility=hidden -Idist/c "hosts/cpp/$1.cpp" \
    dist/digalign_rt.o dist/c/libdigalign.a -pthread -o "dist/$1"
}

compile demo
dist/demo > dist/demo.txt
grep -Fx 'The scanner stood at (0.200, -2.000, 1.700).' dist/demo.txt

compile tests
dist/tests
