# What the callers' tests share. Each reads this in, and its argument is the folder of the built programs.
set -eu

PATH=$(cd "$1" && pwd):$PATH
work=$(mktemp -d)
trap 'rm -r "$work"' EXIT

# What a caller prints is kept apart from the files that it reads and writes.
report=$work/report
errors=$work/errors
mkdir "$work/files"
cd "$work/files"

expect_equal() {
  if [ "$1" != "$2" ]; then
    echo "expected '$2', but got '$1'" >&2
    exit 1
  fi
}

expect_different() {
  if cmp -s "$1" "$2"; then
    echo "expected $2 to differ from $1" >&2
    exit 1
  fi
}

snapshot() { find . -type f -exec cksum {} + | sort; }

# Takes a status, the errors and a command that has to end with those. No file may be added or changed.
expect_failure() {
  expected="$1 $2"
  shift 2
  before=$(snapshot)
  status=0
  "$@" >"$report" 2>"$errors" || status=$?
  expect_equal "$status $(cat "$errors")" "$expected"
  expect_equal "$(snapshot)" "$before"
}

# Takes a mask of make_sample's size, a column and a row. The marks follow a header of 15 bytes.
mark_at() { od -An -tu1 -j $((15 + $3 * 900 + $2)) -N1 "$1" | tr -d ' '; }

# Prints the marks of the open water at the top of a sample, and of its nearest fish.
water_and_fish_marks() { echo "$(mark_at "$1" 0 0) $(mark_at "$1" 180 432)"; }
