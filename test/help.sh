#!/bin/sh
# --help shows the usage, with the range of paper and its default.
set -eu

"$PROGRAM" --help | grep -q usage
"$PROGRAM" --help | grep -q -e "--paper N .*(100 to 420) (210 by default)"
