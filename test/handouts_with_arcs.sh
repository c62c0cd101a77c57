#!/bin/sh
# Numbers that are on handouts go on giving the same words and files, with --arcs.
set -eu
. "$(dirname "$0")/helpers.sh"

expect_lesson '526523580 139348' 12 10 5 --arcs
expect_lesson '2095034096 22110' 6 5 1 --arcs
expect_lesson '2267497511 80144' 6 10 1035 --arcs
expect_lesson '2054184337 65088' 4 9 7 --arcs
expect_lesson '1458960281 73937' 6 9 600965 --arcs
expect_lesson '1311825549 39811' 6 6 399599 --arcs

# The arcs are measured on the paper asked for, so their counts may change with it.
expect_lesson '4192209765 79994' 6 10 1035 --paper 148 --arcs
expect_lesson '741510874 59416' 4 9 7 --paper 100 --arcs
expect_lesson '4211829097 138864' 12 10 5 --paper 420 --arcs
expect_lesson '113547479 113982' 12 10 73989 --paper 197 --arcs

# The warning to mark dots comes before the words that place P and Q.
expect_lesson '1985152883 73903' 6 9 600965 --paper 148 --arcs
