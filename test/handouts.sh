#!/bin/sh
# Numbers that are on handouts go on giving the same words and files, with whole guides.
set -eu
. "$(dirname "$0")/helpers.sh"

expect_lesson '3636355240 22070' 6 5 1
expect_lesson '778360445 59540' 6 10 -7
expect_lesson '4007273017 62737' 6 1005 385322

# A student who kept the compass's opening could skip some of these guides.
expect_lesson '1054803752 96621' 12 10 1023

# A point of step 8 is just 2.1 mm from another crossing.
expect_lesson '3894242759 83372' 12 10 73989

# The second pass recolors the first two. In the third, two rings of one color meet at a point and
# soon part, which is no clash.
expect_lesson '2042839998 64703' 4 12 456767
expect_lesson '3407591234 44591' 4 8 865390
expect_lesson '113251324 59157' 6 9 600965

# A step says to mark its dots first. The second of these doesn't say so on A4.
expect_lesson '1008313105 71014' 4 12 262754
expect_lesson '1451549096 59319' 6 9 600965 --paper 148

# The size follows the paper. The last is the least paper that the compass allows for its number.
expect_lesson '3877633039 63026' 6 10 1035 --paper 148
expect_lesson '2284895583 21471' 4 6 198833 --paper 127
expect_lesson '2932997505 22070' 6 5 1 --paper 297
expect_lesson '2231348092 58715' 4 13 294182 --paper 138
