#!/bin/sh
# Builds the library, and runs the C++ tests against it. It runs in the package's folder.
set -eu

stet build --lib c reassigner.stet -o dist/c

compile() {
  name=$1
  shift
  c++ -std=c++17 -Wall -Wextra -Werror -iquote dist/c "$@" "hosts/cpp/$name.cpp" \
    dist/c/libreassigner.a -o "dist/$name"
}

compile test_calls -O1
dist/test_calls

compile demo -O1
dist/demo > dist/demo.txt

compile test_day -O2
dist/test_day 18 1

compile test_size -O2
dist/test_size
