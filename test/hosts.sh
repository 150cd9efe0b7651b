#!/bin/sh
# Builds the library for C++, and runs the tests that call it. It runs in the package's folder.
set -eu

stet build --lib c reefcolor.stet -o dist/c

compile() {
  c++ -std=c++17 -O2 -Wall -Wextra -fvisibility=hidden -Idist/c "hosts/cpp/$1.cpp" dist/c/libreefcolor.a -pthread -o "dist/$1"
}

compile library_test
dist/library_test

compile make_sample
compile restore_photo
sh hosts/cpp/restore_photo_test.sh dist

compile restore_dive
sh hosts/cpp/restore_dive_test.sh dist
sh hosts/cpp/white_balance_test.sh dist
