#!/bin/sh
# Tests the output and exit codes of the built program, $PROGRAM. It runs in an empty folder.
set -eu

# Runs a command, saves what it prints in the files out and err, and checks its exit code.
expect_exit() {
  expected_code=$1
  shift
  code=0
  "$@" > out 2> err || code=$?
  if [ "$code" != "$expected_code" ]; then
    echo "$*: expected exit code $expected_code, but got $code: $(cat err)"
    exit 1
  fi
}

expect_text() {
  grep -qF -- "$2" "$1" || { echo "expected '$2' in $1, but got: $(cat "$1")"; exit 1; }
}

# README.md's first run.
expect_exit 0 "$PROGRAM" "$(dirname "$0")/../examples/notes.api" --out tmp/site
expect_text out 'Wrote 3 pages to tmp/site'
expect_text tmp/site/operation-addNote.html 'curl -X POST https://api.notes.example/notes'
expect_text tmp/site/operation-addNote.html '&quot;example tags&quot;'

expect_exit 0 "$PROGRAM" "$(dirname "$0")/../examples/bookshop.api" --out docs/site
expect_text out 'Wrote 13 pages to docs/site'
expect_text docs/site/operation-listBooks.html 'books?genre=fiction&amp;genre=science&amp;limit=20'
expect_text docs/site/operation-changeCustomer.html 'at least one of these fields'
expect_text docs/site/type-Customer.html "null or <a href='type-Genre.html'>"
expect_text docs/site/type-Customer.html 'interests</code> <small>optional, deprecated'
test "$(grep -c interests docs/site/operation-changeCustomer.html)" = 1

echo 'type A = { a: A }' > endless.api
expect_exit 1 "$PROGRAM" endless.api
expect_text err 'endless.api:1:6: A has no finite value, because of the loop A.a -> A'

# A link in the folder isn't followed.
echo 'type A = int' > small.api
mkdir linked
ln -s ../small.api linked/index.html
expect_exit 3 "$PROGRAM" small.api -o linked
expect_text small.api 'type A = int'

expect_exit 2 "$PROGRAM" missing
expect_text err 'no such file or folder'

expect_exit 0 "$PROGRAM" --help
expect_text out usage

# Each name that passes the check can be saved on a real disk, and a longer one saves nothing.
for length in 199 200 201 240 241 245 246 255 5000; do
  name=$(printf "%${length}s" | tr ' ' n)
  for declaration in "type $name = int" "variant $name { a }" "operation $name GET \"/\" {}"; do
    echo "$declaration" > long.api
    expect_exit $((length > 200)) "$PROGRAM" long.api
    expect_exit $((length > 200)) "$PROGRAM" long.api -o "long$length"
    test "$length" -le 200 || test ! -e "long$length"
  done
done
