#!/bin/sh
# Two runs with the same options give the same words and files.
set -eu
. "$(dirname "$0")/helpers.sh"

save first 12 12 5
mv words first.txt
save again 12 12 5
test -s first/ornament.svg
diff -r first again
diff first.txt words
