# What the scripts here share. Each runs in an empty folder, where it keeps a board in `board`, its
# table in `table` and the last command's output in `out`.

fail() { echo "$1"; exit 1; }

expect_text() { grep -qF -- "$1" out || fail "expected '$1', but got: $(cat out)"; }

# Runs the program, given its seconds of processor time and its arguments. A limit on that time holds
# however busy the machine is, and shows that even one core would be quick enough.
run_within() { (ulimit -t "$1"; shift; "$PROGRAM" "$@") > out; }

# Prints a sheet's puzzles, one to a line, given its seconds of processor time and its options.
puzzles() {
  seconds=$1
  shift
  run_within "$seconds" sheet board table "$@"
  rows=$(grep -cv '[=:]' board)
  grep '^|' out | tail -n +$((rows + 1)) | awk -F '|' -v rows="$rows" '
    { for (at = 2; at < NF; at += 2) cards[at] = cards[at] $at }
    NR % rows == 0 { for (at = 2; at < NF; at += 2) { print cards[at]; cards[at] = "" } }'
}

# A year of weekly sheets with these options has at least so many different puzzles, and none is on
# more than eight sheets.
expect_year() {
  for seed in $(seq 0 51); do puzzles 2 $1 --seed "$seed"; done > list
  found=$(sort -u list | wc -l)
  test "$found" -ge "$2" || fail "$1: expected $2 different puzzles, but got $found"
  sort list | uniq -c | awk '$1 > 8' > often
  test ! -s often || fail "$1: these came too often: $(cat often)"
}

# The largest sheet with these options is full, and doesn't take long.
expect_full_sheet() {
  puzzles 10 $1 --count 100 --seed 1 > list
  test "$(sort -u list | wc -l)" -eq 100 || fail "$1: the sheet of 100 isn't full"
}
