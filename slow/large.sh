#!/bin/sh
# Runs the C++ tests with 2 million points, which takes over a minute. It starts in the package's
# folder.
set -eu

sh test/hosts.sh
dist/tests 2000000
