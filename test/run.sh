#!/bin/sh
# Tries the built program, $PROGRAM, on a real disk. It runs in an empty folder.
set -eu
export REVIEW_DESK=desk

# Runs the program, saves what it prints in the files out and err, and checks its exit code.
run() {
  expected_code=$1
  shift
  code=0
  "$PROGRAM" "$@" > out 2> err || code=$?
  [ "$code" = "$expected_code" ] || { echo "$*: exited with $code: $(cat err)"; exit 1; }
}

expect_text() {
  grep -qF -- "$2" "$1" || { echo "expected '$2' in $1, but got: $(cat "$1")"; exit 1; }
}

expect_mode() {
  [ "$(stat -c %a "$1")" = "$2" ] || { echo "$1 has mode $(stat -c %a "$1"), not $2"; exit 1; }
}

# The desk is private whatever the umask, and isn't used once it's been opened up.
umask 000
run 0 init --period 90d
expect_mode desk 711
expect_mode desk/private 700
chmod 750 desk/private
run 3 status
expect_text err 'too much access to desk/private'
chmod 700 desk/private
run 0 status
expect_text out 'Barred period: 90 days'

mkdir -p in/acme/notes in/globex
echo "acme's terms" > in/acme/notes/terms
echo "globex's terms" > in/globex/terms
run 0 add-company acme
run 0 add-company globex
run 0 add-packet acme-1 acme in/acme
run 0 add-packet globex-1 globex "$PWD/in/globex"
run 3 add-packet everything acme .
expect_text err 'overlaps the desk'
ln -s ../globex/terms in/acme/link
run 3 add-packet acme-2 acme in/acme
expect_text err 'link is a symbolic link'
rm in/acme/link

# Neither a new desk nor an old one works at this path, because of this folder or link.
expect_unsafe() {
  for command in 'desk status' 'desk serve' 'new init --period 90d'; do
    run 3 --desk "$1"/$command
    expect_text err "$(pwd -P)/$2"
  done
  [ ! -e "$1/new" ] || { echo "init made $1/new"; exit 1; }
}

umask 022
mkdir -p firm/team/deals
mkdir -m 777 open
ln -s ../firm/team/deals open/link
ln -s firm/team/deals link
run 0 --desk link/desk init --period 90d

for folder in firm firm/team/deals; do
  for mode in 777 775; do
    chmod $mode $folder
    expect_unsafe firm/team/deals "$folder has mode $mode"
    expect_unsafe link "$folder has mode $mode"
  done
  for mode in 1777 0755; do
    chmod $mode $folder
    run 0 --desk firm/team/deals/desk status
  done
done

expect_unsafe open/link 'open has mode 777'

# Only root can give a folder away.
if [ "$(id -u)" = 0 ]; then
  chown 1001 firm/team
  expect_unsafe firm/team/deals 'firm/team belongs to user ID 1001'
  chown 0 firm/team
  chown -h 1001 link
  expect_unsafe link 'link belongs to user ID 1001'
fi

# The folders above the current one count too.
chmod 775 firm
cd firm/team/deals
run 3 status
expect_text err '/firm has mode 775'
