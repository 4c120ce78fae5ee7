#!/bin/sh
# Tests the output and exit codes of the built program, $PROGRAM. It runs in an empty folder.
set -eu

# Runs a command, saves what it prints in the files out and err, and checks its exit code.
expect_exit() {
  expected_code=$1
  shift
  code=0
  "$@" > out 2> err || code=$?
  if [ "$code" != "$expected_code" ]; then
    echo "$*: expected exit code $expected_code, but got $code: $(cat err)"
    exit 1
  fi
}

expect_text() {
  grep -qF -- "$2" "$1" || { echo "expected '$2' in $1, but got: $(cat "$1")"; exit 1; }
}

report() { "$PROGRAM" report rack --window 1 --through 2027-01-05; }

mkdir rack
printf '2027-01-0%s reallocated=%s\n' 1 10 2 10 3 11 4 13 5 16 > rack/sda.history
cat > expected <<'END'
Reallocated sectors through 2027-01-05: 1 of 1 drive flagged

Growth in the 1 day up to each date:
Rank  Drive  2027-01-02  2027-01-03  2027-01-04  2027-01-05  Count
   1  sda            +0          +1          +2          +3     16  new
END
expect_exit 0 report
diff expected out
diff /dev/null err

# A torn line crashes the library, and the report is the same.
printf '2027-01-05 reallocated=1' >> rack/sda.history
expect_exit 0 report
diff expected out
expect_text err 'killed by signal 6'
expect_text err 'crashed on sda'

# The library can't open a link, but that drive is still judged, like one whose name isn't UTF-8.
ln -s sda.history rack/link.history
cp rack/sda.history "rack/$(printf '\377').history"
expect_exit 0 report
expect_text out '3 of 3 drives flagged'

# A pipe mustn't block the report.
mkfifo rack/pipe.history
mkdir rack/folder.history
ln -s nowhere rack/dangling.history
expect_exit 1 report
expect_text out '3 of 6 drives flagged'
[ "$(grep -c "can't be read" out)" = 3 ]

# Inside the program, the byte 0xff in a name stands as U+10FEFF. A file may really have that name.
mkdir names
head -n 5 rack/sda.history > "names/$(printf '\377').history"
touch "names/$(printf '\364\217\273\277').history"
expect_exit 0 "$PROGRAM" report names --window 1 --through 2027-01-05
expect_text out '1 of 2 drives flagged'

# A file whose size has been corrupted doesn't hold back the others' warnings. It takes no space.
mkdir sizes
head -n 5 rack/sda.history > sizes/sda.history
truncate -s 1T sizes/huge.history
expect_exit 1 env STET_MEMORY=1G STET_FOREIGN_MB=1000 "$PROGRAM" report sizes --window 1 --through 2027-01-05
expect_text out '1 of 2 drives flagged'
expect_text out "huge  can't be read"

expect_exit 2 "$PROGRAM" report missing
expect_text err 'no such file or folder'

mkdir empty
for command in report watch; do
  expect_exit 2 timeout 60 "$PROGRAM" "$command" empty
  diff /dev/null out
  expect_text err 'the folder has no history files'
done

expect_exit 0 "$PROGRAM" --help
expect_text out usage
