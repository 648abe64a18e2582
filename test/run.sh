#!/bin/sh
# Tests the output and exit codes of the built program, $PROGRAM. It runs in an empty folder.
set -eu

# Runs a command, saves what it prints in the files out and err, and checks its exit code.
expect_exit() {
  expected_code=$1
  shift
  code=0
  "$@" > out 2> err || code=$?
  if [ "$code" != "$expected_code" ]; then
    echo "$*: expected exit code $expected_code, but got $code: $(cat err)"
    exit 1
  fi
}

expect_text() {
  grep -qF -- "$2" "$1" || { echo "expected '$2' in $1, but got: $(cat "$1")"; exit 1; }
}

cp "$(dirname "$0")"/../example/*.txt .

# The roast feeds the tacos, and one bunch of cilantro is finished.
expect_exit 0 "$PROGRAM" ./*.txt
expect_text out 'Sun Jan 10  Roast Chicken'
expect_text out 'Tue Jan 12  Chicken Tacos'
expect_text out 'uses cooked chicken from Sunday'
expect_text out 'uses cilantro from Monday'
expect_text out 'Thaw ground beef'
if grep '^cilantro' out; then
  echo 'some cilantro is left over'
  exit 1
fi

# Two weeks in a row, as README.md shows them.
mkdir home
cp ./*.txt home
carry_over() {
  code=0
  "$PROGRAM" --next home/*.txt > next.tmp 2> err || code=$?
  [ "$code" -le 1 ] && mv next.tmp home/pantry.txt
}

carry_over
expect_text home/pantry.txt '# throw out 2 oz spinach'
expect_text home/pantry.txt '2027-01-12: Chicken Tacos'
if carry_over; then
  echo 'the same week was carried over twice'
  exit 1
fi

sed 's/starts: 2027-01-10/starts: 2027-01-17/' week.txt > home/week.txt
expect_exit 0 "$PROGRAM" home/*.txt
expect_text out 'from the pantry'

# Now Theo can't have the soup, since its chicken was roasted with butter.
sed 's/^person Theo/&\
  avoids: dairy/' family.txt > changed
mv changed family.txt
sed 's/^week/&\
  Wednesday dinner: Chicken Noodle Soup/' week.txt > changed
mv changed week.txt
expect_exit 1 "$PROGRAM" ./*.txt
expect_text out "Theo can't eat the cooked chicken: Chicken Noodle Soup"

if [ -w /dev/full ]; then
  expect_exit 3 sh -c '"$PROGRAM" ./*.txt > /dev/full'
  expect_text err 'the output is incomplete'
fi

expect_exit 2 "$PROGRAM" missing
expect_text err 'no such file or folder'

expect_exit 0 "$PROGRAM" --help
expect_text out usage
