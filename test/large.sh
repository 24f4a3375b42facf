#!/bin/sh
# Runs large and deep descriptions through the built program, $PROGRAM.
set -eu

# Prints types T0 to T$1, in which each holds the next, and the last is $2.
chain() {
  awk -v n="$1" 'BEGIN { for (i = 0; i < n; i++) printf "type T%d = { a: T%d }\n", i, i + 1 }'
  echo "type T$1 = $2"
}

expect_refused() {
  code=0
  "$PROGRAM" "$1" 2> err || code=$?
  test "$code" = 1
}

# Each of 1,000 types names ten others, and the pages still stay small.
awk 'BEGIN {
  for (i = 0; i < 1000; i++) {
    printf "type T%d = { server id: uuid", i
    for (k = 1; k <= 10; k++) printf ", f%d?: T%d", k, (i * 37 + k * 101) % 1000
    printf " }\noperation put%d PUT \"/\" { request: T%d, response 200: T%d }\n", i, i, i
  }
}' > connected.api
test "$("$PROGRAM" connected.api -o site)" = 'Wrote 2,001 pages to site'
test "$(wc -c < site/type-T0.html)" -lt 50000

chain 99999 T0 > ring.api
expect_refused ring.api
test "$(grep -c 'has no finite value' err)" = 100000

# A loop that's only in a request gets the same report, and as quickly.
mv err on_both_sides
chain 99999 T0 | sed 's/a:/client a:/' > ring.api
(ulimit -t 10; expect_refused ring.api)
cmp err on_both_sides

# The deepest example fits on the stack, and one that's deeper is reported.
chain 2047 int > deepest.api
"$PROGRAM" deepest.api
chain 2048 int > deeper.api
expect_refused deeper.api
grep -q 'an example for T0 nests too deeply to write' err

# The same goes for a value in place of null, where each `nullable` is a level too.
chain 2047 int | sed 's/{ a: \(.*\) }/nullable \1/' > deepest.api
"$PROGRAM" deepest.api
chain 2048 int | sed 's/{ a: \(.*\) }/nullable \1/' > deeper.api
expect_refused deeper.api
grep -q 'an example for T0 nests too deeply to write' err
