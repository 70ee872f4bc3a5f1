#!/bin/sh
# Tests the output and exit codes of the built program, $PROGRAM. It runs in an empty folder.
set -eu

# Runs a command, saves what it prints in the files out and err, and checks its exit code.
expect_exit() {
  expected_code=$1
  shift
  code=0
  "$@" > out 2> err || code=$?
  if [ "$code" != "$expected_code" ]; then
    echo "$*: expected exit code $expected_code, but got $code: $(cat err)"
    exit 1
  fi
}

expect_text() {
  grep -qF -- "$2" "$1" || { echo "expected '$2' in $1, but got: $(cat "$1")"; exit 1; }
}

printf '\357\273\277Phở bò\r\n\r\nNêm nước mắm.' > pho.txt
expect_exit 0 "$PROGRAM" add pho.txt
expect_exit 0 "$PROGRAM" show pho
cmp pho.txt out

expect_exit 0 "$PROGRAM" find nuoc mam
expect_text out '1  nước mắm  (see pho:3)'
expect_exit 1 "$PROGRAM" find phố

# This is "phởò" with its last letter in Windows-1258.
expect_exit 2 "$PROGRAM" find "$(printf 'phở\362')"
expect_text err "isn't UTF-8"

mkdir elsewhere
echo 'nho mua nuoc mam' | expect_exit 0 "$PROGRAM" --book elsewhere/book add - --name message
expect_exit 0 "$PROGRAM" --book elsewhere/book list
expect_text out message

expect_exit 2 "$PROGRAM" add missing
expect_text err 'no such file or folder'

expect_exit 0 "$PROGRAM" --help
expect_text out usage

# Runs the program with its output going to a full disk.
expect_full_disk() {
  expect_exit 2 sh -c '"$PROGRAM" "$@" > /dev/full' sh "$@"
  echo 'recipes: standard output: the disk is full' | cmp - err
}

for arguments in 'show pho' list 'find pho' 'draft pho' 'draft pho --why' stats --help 'add -h'; do
  expect_full_disk $arguments
done

# A change has been saved by then, and stays saved.
echo 'Canh chua' > canh.txt
expect_full_disk add canh.txt
expect_exit 0 "$PROGRAM" show canh
cmp canh.txt out
expect_full_disk remove canh
expect_exit 0 "$PROGRAM" list
echo pho | cmp - out
