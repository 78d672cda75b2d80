#!/bin/sh
# Tests the output and exit codes of the built program, $PROGRAM. It runs in an empty folder.
set -eu

# Runs a command, saves what it prints in the files out and err, and checks its exit code.
expect_exit() {
  expected_code=$1
  shift
  code=0
  "$@" > out 2> err || code=$?
  if [ "$code" != "$expected_code" ]; then
    echo "$*: expected exit code $expected_code, but got $code: $(cat err)"
    exit 1
  fi
}

expect_text() {
  grep -qF -- "$2" "$1" || { echo "expected '$2' in $1, but got: $(cat "$1")"; exit 1; }
}

cat > job.json <<'END'
{
  "layouts": [{ "name": "plain", "first_page": 10, "later_pages": 10,
                "sheet_grams": 5, "sheet_price": 0.01 }],
  "envelopes": [{ "name": "letter", "max_sheets": 5, "grams": 4, "price": 0.02,
                  "postage": [{ "up_to_grams": 20, "price": 0.6 }] }]
}
END
echo 'a | 2: 4 4 = 2' > mailing.txt

expect_exit 0 "$PROGRAM" pages job.json mailing.txt a --layout plain
expect_text out 'heading again, entry 2, total'

expect_exit 2 "$PROGRAM" pages job.json missing a --layout plain
expect_text err 'no such file or folder'

expect_exit 0 "$PROGRAM" --help
expect_text out usage

# A pipe is held in memory, and a file is read where it is, but they give the same answers.
for command in compare manifest; do
  expect_exit 0 "$PROGRAM" $command job.json mailing.txt
  "$PROGRAM" $command job.json - < mailing.txt | cmp - out
  cat mailing.txt | "$PROGRAM" $command job.json - | cmp - out
done

# A statement of 100,000 sheets is split. A letter takes three of them.
awk 'BEGIN { printf "long | 2:"; for (row = 0; row < 100000; row++) printf " 8"; print "" }' > long.txt
expect_exit 0 "$PROGRAM" compare job.json long.txt
expect_text out 'envelope  letter  33,334'
expect_exit 0 "$PROGRAM" manifest job.json long.txt
expect_text out 'long,100000,33334,letter,1,9.000,0.6000,,'
