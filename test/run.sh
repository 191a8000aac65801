#!/bin/sh
# Tries the built program, $PROGRAM. It runs in an empty folder.
set -eu

example="$(dirname "$0")/../examples/server.trace"

# Checks that a file is a whole PPM of this width and height.
expect_picture() {
  header="$(printf 'P6\n%s %s\n255' "$2" "$3")"
  test "$(head -n 3 "$1")" = "$header"
  test "$(wc -c < "$1")" -eq $((${#header} + 1 + $2 * $3 * 3))
}

"$PROGRAM" "$example" -o default.ppm
expect_picture default.ppm 400 126

# A pipe gets the same picture as a file.
"$PROGRAM" - -o - < "$example" | cmp - default.ppm
cat "$example" | "$PROGRAM" - -o - | cmp - default.ppm

# Other watermarks give another picture.
"$PROGRAM" "$example" --low 24 --high 48 -o wide.ppm
expect_picture wide.ppm 400 126
if cmp -s default.ppm wide.ppm; then exit 1; fi

# Runs the program, and checks its exit code.
expect_exit() {
  wanted="$1"
  shift
  code=0
  "$PROGRAM" "$@" || code=$?
  test "$code" -eq "$wanted"
}

# The picture never replaces the trace, whether by a link or by way of standard input.
cp "$example" own.trace
ln own.trace hard.trace
ln -s own.trace soft.trace
for out in own.trace hard.trace soft.trace; do
  expect_exit 2 own.trace -o "$out"
  expect_exit 2 - -o "$out" < own.trace
  cmp own.trace "$example"
done

# Any other file is replaced.
cp wide.ppm again.ppm
"$PROGRAM" - -o again.ppm < own.trace
cmp again.ppm default.ppm

# Output that's lost is reported.
if [ -c /dev/full ]; then expect_exit 3 "$example" -o - > /dev/full; fi

# A million accesses to 2,000 pages over 10,000 ticks, most of which evict a page.
awk 'BEGIN {
  for (tick = 0; tick < 10000; tick++) {
    printf "%d", tick
    for (i = 0; i < 100; i++) printf " %d", (tick * 100 + i) * 7 % 2000
    print ""
  }
}' > busy.trace
"$PROGRAM" busy.trace --size 1500 --min 20 --low 100 --high 400 --batch 120 -o busy.ppm
expect_picture busy.ppm 10000 2006

# Five million ticks, nearly all of them idle.
printf '0 1 2\n4999999 1\n' | "$PROGRAM" - -o idle.ppm
expect_picture idle.ppm 5000000 8

# At its last tick, page 1 has just been accessed, and page 2 is still in the oldest generation.
test "$(tail -c 15000003 idle.ppm | od -An -N3 -tx1 | tr -d ' ')" = fff3b0
test "$(tail -c 3 idle.ppm | od -An -tx1 | tr -d ' ')" = 4b2a9c
