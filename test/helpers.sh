# What the shell scripts here share. Each runs the built program, $PROGRAM, in an empty folder.
# A ROSETTE is a symmetry, a budget and a seed, and then any other options.

fail() { echo "$*" >&2; exit 1; }

# try_saving FOLDER ROSETTE sets $status, and leaves what was printed in `words` and `message`.
try_saving() {
  folder=$1 symmetry=$2 budget=$3 seed=$4
  shift 4
  status=0
  "$PROGRAM" --symmetry "$symmetry" --steps "$budget" --seed "$seed" "$@" --out "$folder" \
    > words 2> message || status=$?
}

# save FOLDER ROSETTE
save() {
  try_saving "$@"
  test $status = 0 || fail "$* exited with $status: $(cat message)"
}

# expect_refusal STATUS PATTERN checks the last try_saving.
expect_refusal() {
  test $status = "$1" || fail "it exited with $status, and not $1"
  test ! -s words || fail "a refused lesson was printed"
  grep -q "$2" message || fail "the message doesn't match $2: $(cat message)"
}

# expect_lesson CHECKSUM ROSETTE compares the files with the checksum, and the words with those in
# words/. The words of `6 5 1 --paper 297` are in words/6_5_1_paper_297.txt.
expect_lesson() {
  checksum=$1
  shift
  save lesson "$@"
  diff "$(dirname "$0")/words/$(echo "$*" | sed 's/--//g; s/ /_/g').txt" words
  test "$(cat lesson/*.svg | cksum)" = "$checksum" || fail "the files of $* changed"
}
