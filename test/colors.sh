#!/bin/sh
# Rings whose first colors clash are painted apart, and nothing but colors changes to do it.
set -eu
. "$(dirname "$0")/helpers.sh"

fill_of() { grep '<path' lesson/ornament.svg | sed -n "$1"'s/.*fill=//p'; }

# expect_apart OUTLINE OUTLINE CHECKSUM ROSETTE, where the checksum is of all but the fills.
expect_apart() {
  first=$1 second=$2 checksum=$3
  shift 3
  save lesson "$@"
  test "$(fill_of "$first")" != "$(fill_of "$second")" || fail "two rings of $* clash"
  test "$(cat lesson/*.svg | sed 's/Z" fill="#[0-9a-f]*"/Z"/' | cksum)" = "$checksum" ||
    fail "more than the colors of $* changed"
}

expect_apart 2 34 '3007239612 63473' 4 12 456767
expect_apart 2 38 '2778858655 49069' 6 8 543017
expect_apart 5 33 '4110160379 43601' 4 8 865390
