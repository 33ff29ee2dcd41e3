#!/bin/sh
# Tests the output and exit codes of the built program, $PROGRAM. It runs in an empty folder.
set -eu

# Runs the program on the files here, saves what it prints in out and err, and checks its exit code.
expect_exit() {
  expected_code=$1
  shift
  code=0
  "$PROGRAM" --cues cues --from tour --to venue --swaps swaps "$@" > out 2> err || code=$?
  if [ "$code" != "$expected_code" ]; then
    echo "$*: expected exit code $expected_code, but got $code: $(cat err)"
    exit 1
  fi
}

expect_text() {
  grep -qF -- "$2" "$1" || { echo "expected '$2' in $1, but got: $(cat "$1")"; exit 1; }
}

printf 'universes 1\nmodel Par 1\ndimmer 1\nlamp A Par 1/1\n' > tour
printf 'universes 1\nmodel Led 2\ndimmer 1+2\nlamp B Led 1/511\n' > venue
echo 'B replaces A' > swaps
echo '0 Full' > cues
{ printf '\377'; head -c 511 /dev/zero; } > show
{ head -c 510 /dev/zero; printf '\377\377'; } > expected

expect_exit 0 show -o translated
cmp expected translated
expect_text out 'Translated 1 frame. No cue loses an effect.'

# The show can come through a pipe.
cat show | expect_exit 0 /dev/stdin -o piped
cmp expected piped

# A list of cues that's lost is a failure, though the show has been written.
code=0
"$PROGRAM" show --cues cues --from tour --to venue --swaps swaps -o kept > /dev/full 2> err || code=$?
test "$code" = 3
expect_text err "the list of cues wasn't"
cmp expected kept

# A long show is written by several cores. Its output keeps its permissions, and a link stays one.
head -c 20480000 /dev/zero | cat show - > long
head -c 20480000 /dev/zero | cat expected - > long_expected
chmod 640 translated
expect_exit 0 long -o translated
cmp long_expected translated
test "$(ls -l translated | cut -c-10)" = -rw-r-----
ln -s piped linked
expect_exit 0 long -o linked
test -L linked
cmp long_expected piped

# If it can't all be written, the old output stays, and no draft does.
(ulimit -f 1000 && expect_exit 3 long -o kept)
cmp expected kept
test -z "$(ls -A | grep '^[.]')"

# So it is with an output that no disk could hold. This show is a hole of 1.2 TB, and takes no space.
truncate -s 1200G endless
mv venue small_venue
sed 's/universes 1/universes 63999/' small_venue > venue
(ulimit -f 1000 && expect_exit 3 endless -o kept)
cmp expected kept
mv small_venue venue
rm endless

ln -s show link
expect_exit 1 show -o link
expect_text err 'show is an input'

echo 'lamp C Led 1/510' >> venue
expect_exit 1 show -o refused
expect_text err 'venue:5: C overlaps B at 1/511'
test ! -e refused

expect_exit 0 --help
expect_text out usage
