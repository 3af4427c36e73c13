#!/bin/sh
# Tests the built program, $PROGRAM, on real files and pipes. It runs in an empty folder.
set -eu

# Runs a command, saves what it prints in the files out and err, and checks its exit code.
expect_exit() {
  expected_code=$1
  shift
  code=0
  "$@" > out 2> err || code=$?
  if [ "$code" != "$expected_code" ]; then
    echo "$*: expected exit code $expected_code, but got $code: $(cat err)"
    exit 1
  fi
}

printf 'question age 0..120\nquestion works 0..1\nedition 1\nage\nworks if age >= 15\n' > survey
printf '\007\000\000\000\001\000\001\000\001\050\000' > records
printf 'household,person,edition,age,works\n7,1,1,40,missed\n' > forms

expect_exit 0 "$PROGRAM" expand survey records
diff forms out

"$PROGRAM" expand survey < records | "$PROGRAM" squeeze survey | cmp - records

expect_exit 1 "$PROGRAM" check survey records
grep -qx 'revisit: household 7: 1 answer owed' out

expect_exit 2 "$PROGRAM" expand survey missing
grep -q 'no such file or folder' err

if [ -w /dev/full ]; then
  for command in expand visits merge; do
    expect_exit 3 sh -c '"$PROGRAM" "$0" survey records > /dev/full' "$command"
    grep -q 'the output is incomplete' err
  done
fi

cp records district
expect_exit 2 sh -c '"$PROGRAM" merge survey district records > district'
grep -q "^skips: district: it's also the output" err
test ! -s district

expect_exit 0 "$PROGRAM" --help
grep -q usage out
