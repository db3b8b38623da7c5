#!/bin/sh
# Tries the built program, $PROGRAM, on a real disk. It runs in an empty folder.
set -eu
export REVIEW_DESK=desk

# Runs the program, saves what it prints in the files out and err, and checks its exit code.
run() {
  expected_code=$1
  shift
  code=0
  "$PROGRAM" "$@" > out 2> err || code=$?
  [ "$code" = "$expected_code" ] || { echo "$*: exited with $code: $(cat err)"; exit 1; }
}

expect_text() {
  grep -qF -- "$2" "$1" || { echo "expected '$2' in $1, but got: $(cat "$1")"; exit 1; }
}

expect_mode() {
  [ "$(stat -c %a "$1")" = "$2" ] || { echo "$1 has mode $(stat -c %a "$1"), not $2"; exit 1; }
}

# The desk is private whatever the umask, and isn't used once it's been opened up.
umask 000
run 0 init --period 90d
expect_mode desk 711
expect_mode desk/private 700
chmod 750 desk/private
run 3 status
expect_text err 'too much access to desk/private'
chmod 700 desk/private
run 0 status
expect_text out 'Barred period: 90 days'

mkdir -p in/acme/notes in/globex
echo "acme's terms" > in/acme/notes/terms
echo "globex's terms" > in/globex/terms
run 0 add-company acme
run 0 add-company globex
run 0 add-packet acme-1 acme in/acme
run 0 add-packet globex-1 globex "$PWD/in/globex"
run 3 add-packet everything acme .
expect_text err 'overlaps the desk'
ln -s ../globex/terms in/acme/link
run 3 add-packet acme-2 acme in/acme
expect_text err 'link is a symbolic link'
rm in/acme/link
