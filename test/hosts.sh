#!/bin/sh
# Builds the library, and runs the C++ tests against it. It runs in the package's folder.
set -eu

stet build --lib c reassigner.stet -o dist/c

compile() {
  name=$1
  shift
  c++ -std=c++17 -Wall -Wextra -Werror -iquote dist/c "$@" "hosts/cpp/$name.cpp" \
    dist/c/libreassigner.a -o "dist/$name"
}

compile test_calls -O1
dist/test_calls

# README.md shows the example in full.
sed -n '/^```cpp$/,/^```$/p' README.md | sed '1d;$d' | diff - hosts/cpp/example.cpp

compile example -O1
dist/example > dist/example.txt
diff - dist/example.txt <<END
90: Shinano 7 will now leave from platform 2, not platform 1. Please cross the bridge. The step-free route takes about 4 minutes.
It leaves at 330.
END

compile dividing -O1
dist/dividing > dist/dividing.txt
diff - dist/dividing.txt <<END
Train 1 leaves at 500.
Train 2 leaves at 545.
END

compile demo -O1
dist/demo > dist/demo.txt
grep -q 'Local 10 will now leave from platform 3, not platform 4' dist/demo.txt

compile test_day -O2
dist/test_day 18 1

compile test_size -O2
dist/test_size
