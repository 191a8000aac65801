#!/bin/sh
# Tries the built program, $PROGRAM. It runs in an empty folder.
set -eu

example="$(dirname "$0")/../examples/server.trace"

# Checks that a file is a whole PPM of this width and height.
expect_picture() {
  header="$(printf 'P6\n%s %s\n255' "$2" "$3")"
  test "$(head -n 3 "$1")" = "$header"
  test "$(wc -c < "$1")" -eq $((${#header} + 1 + $2 * $3 * 3))
}

"$PROGRAM" "$example" -o default.ppm
expect_picture default.ppm 400 126

# A pipe gets the same picture as a file.
"$PROGRAM" - -o - < "$example" | cmp - default.ppm
cat "$example" | "$PROGRAM" - -o - | cmp - default.ppm

# Other watermarks give another picture.
"$PROGRAM" "$example" --low 24 --high 48 -o wide.ppm
expect_picture wide.ppm 400 126
if cmp -s default.ppm wide.ppm; then exit 1; fi

# Runs a command, and checks its exit code.
expect_exit() {
  wanted="$1"
  shift
  code=0
  "$@" || code=$?
  if [ "$code" -ne "$wanted" ]; then
    echo "$*: exited with $code, and not $wanted" >&2
    exit 1
  fi
}

# Each of these gives the program own.trace in another way, and saves the picture to $1.
by_name() { "$PROGRAM" own.trace -o "$1"; }
redirected() { "$PROGRAM" - -o "$1" < own.trace; }
open_to_write() { "$PROGRAM" - -o "$1" <> own.trace; }
partly_read() { { read -r _ && "$PROGRAM" - -o "$1"; } < own.trace; }
piped() { cat own.trace | "$PROGRAM" - -o "$1"; }
filtered() { grep -v '^#' own.trace | "$PROGRAM" - -o "$1"; }
named_pipe() { cat own.trace | "$PROGRAM" /dev/stdin -o "$1"; }
descriptor() { "$PROGRAM" /dev/fd/3 -o "$1" 3< own.trace; }

cp "$example" own.trace
ln own.trace hard.trace
ln -s own.trace soft.trace
for way in by_name redirected open_to_write partly_read piped filtered named_pipe descriptor; do
  # However the trace comes, the picture never replaces it, even by a link.
  for out in own.trace hard.trace soft.trace; do
    expect_exit 2 "$way" "$out"
    cmp own.trace "$example"
  done

  # An earlier picture is replaced, and so is an empty file, such as mktemp makes.
  cp wide.ppm again.ppm
  : > empty.ppm
  for out in again.ppm empty.ppm; do
    "$way" "$out"
    cmp "$out" default.ppm
  done

  # Standard output can be a pipe, or a file that already has a picture.
  for out in - /dev/stdout; do
    "$way" "$out" | cmp - default.ppm
    cp wide.ppm frames.ppm
    "$way" "$out" >> frames.ppm
    cat wide.ppm default.ppm | cmp - frames.ppm
  done
done

# A trace that's recorded at --out stays whole, whether it starts late or goes on after a pause.
late() { sleep 1; cat "$example"; }
paused() { head -n 50 "$example"; sleep 1; tail -n +51 "$example"; }
recorded() { "$1" | tee recorded.trace | { sleep 0.3; "$PROGRAM" - -o recorded.trace; }; }
for writer in late paused; do
  rm -f recorded.trace
  expect_exit 2 recorded $writer
  cmp recorded.trace "$example"
done

# A stream or a descriptor that leads to a file is written in place, even by a link.
ln -s /dev/stdout stdout.link
ln -s /dev/stderr stderr.link
: > stream.ppm
ln stream.ppm same.ppm
for way in by_name piped; do
  "$way" stdout.link > stream.ppm && cmp same.ppm default.ppm || exit 1
  "$way" stderr.link 2> stream.ppm && cmp same.ppm default.ppm || exit 1
  "$way" /dev/stderr 2> stream.ppm && cmp same.ppm default.ppm || exit 1
  "$way" /dev/fd/3 3> stream.ppm && cmp same.ppm default.ppm || exit 1
done

# If the trace is known to be in a file, any other file is replaced, and nothing is added to it.
for way in by_name redirected descriptor; do
  cp "$example" other.trace
  "$way" other.trace
  cmp other.trace default.ppm
  for out in - /dev/stdout; do
    expect_exit 2 "$way" "$out" >> own.trace
    cmp own.trace "$example"
  done
done

# Nor is a report added to the trace, and the picture that would come with it isn't saved.
for file in own.trace hard.trace soft.trace; do
  expect_exit 2 "$PROGRAM" own.trace --report >> "$file"
  expect_exit 2 "$PROGRAM" - --report < own.trace >> "$file"
  expect_exit 2 "$PROGRAM" own.trace --report -o unsaved.ppm >> "$file"
  cmp own.trace "$example"
  test ! -e unsaved.ppm
done

# A report may go to any other file, but not to the picture's by any name, unless that's a device.
"$PROGRAM" "$example" --report > default.txt
"$PROGRAM" "$example" --report -o again.ppm | cmp - default.txt
"$PROGRAM" "$example" --report -o /dev/null > /dev/null
for out in - /dev/stdout shared; do
  expect_exit 2 "$PROGRAM" "$example" --report -o "$out" > shared
  test ! -s shared
done
test "$("$PROGRAM" "$example" --report -o /dev/stdout || echo $?)" = 2

# Output that's lost is reported. A picture that was saved before its report was lost stays.
if [ -c /dev/full ]; then
  expect_exit 3 "$PROGRAM" "$example" -o - > /dev/full
  expect_exit 3 "$PROGRAM" "$example" --report > /dev/full
  expect_exit 3 "$PROGRAM" "$example" --report -o kept.ppm > /dev/full
  cmp kept.ppm default.ppm
fi

# This report is larger than any pipe holds, so it's cut short when its reader leaves.
awk 'BEGIN { for (tick = 0; tick < 100000; tick++) print tick, tick }' > bursts.trace
{ "$PROGRAM" bursts.trace --report --high 8 || echo $? > code; } | true
test "$(cat code)" -eq 3

# A pipe that's closed ends the run in the same way by either name.
closed_pipe() { { "$PROGRAM" "$example" --scale 9 -o "$1" | true; } 2>&1; }
test "$(closed_pipe /dev/stdout)" = "$(closed_pipe -)"

# A run that's stopped as soon as it starts to save leaves no part of its 300 MB picture.
mkdir stopped
awk 'BEGIN { for (tick = 0; tick < 10000; tick++) print tick, tick }' > wide.trace
"$PROGRAM" wide.trace -o stopped/out.ppm &
while [ -z "$(ls -A stopped)" ]; do kill -0 $!; done
kill $! || true
if wait $! || [ -e stopped/out.ppm ]; then  # On a busy machine it may have finished first.
  expect_picture stopped/out.ppm 10000 10006
  rm stopped/out.ppm
fi
rmdir stopped

# A million accesses to 2,000 pages over 10,000 ticks, most of which evict a page.
awk 'BEGIN {
  for (tick = 0; tick < 10000; tick++) {
    printf "%d", tick
    for (i = 0; i < 100; i++) printf " %d", (tick * 100 + i) * 7 % 2000
    print ""
  }
}' > busy.trace
"$PROGRAM" busy.trace --size 1500 --min 20 --low 100 --high 400 --batch 120 -o busy.ppm
expect_picture busy.ppm 10000 2006

# A picture of exactly 250,000,000 pixels is printed whole, after its 19-byte header.
ten_rows() { echo '0 1 2 3 4' | "$PROGRAM" - --ticks "$1" -o -; }
test "$(ten_rows 25000000 | wc -c)" -eq $((19 + 250000000 * 3))

# With one more tick, nothing is printed.
expect_exit 2 ten_rows 25000001 > refused.ppm
test ! -s refused.ppm

# Five million ticks, nearly all of them idle.
printf '0 1 2\n4999999 1\n' | "$PROGRAM" - -o idle.ppm
expect_picture idle.ppm 5000000 8

# At its last tick, page 1 has just been accessed, and page 2 is still in the oldest generation.
test "$(tail -c 15000003 idle.ppm | od -An -N3 -tx1 | tr -d ' ')" = fff3b0
test "$(tail -c 3 idle.ppm | od -An -tx1 | tr -d ' ')" = 4b2a9c

# Two strips and the rows between them, one tick short of too large, and then with that tick.
two_sets() { echo '0 1 2 3 4' | "$PROGRAM" - --vs 4,24,48 --ticks "$1" -o -; }
test "$(two_sets 11363636 | wc -c)" -eq $((19 + 11363636 * 22 * 3))
expect_exit 2 two_sets 11363637

# A report on a million pages over two billion ticks, with an aging pass due on each. It would take
# far longer than a script may if it stepped through the ticks, or visited every page on a busy one.
awk 'BEGIN { for (at = 0; at < 2000000; at++) print at * 1000, at % 1000000 }' > long.trace
"$PROGRAM" long.trace --report --age-every 1 --generations 64 --ticks 2147483647 --size 500000 \
  --min 0 --low 1 --high 100000 --batch 1000 --vs 7,7,7 > long.txt
test "$(grep -c '^burst .*: free 0, reclaimed 100000, .*, stalls 0$' long.txt)" -eq 16
faults='total: accesses 2000000, faults 2000000, refaults 1000000'
test "$(grep '^total' long.txt)" = "$faults, stalls 0, bursts 16, reclaimed 1600000, resident 400000
$faults, stalls 1500007, bursts 0, reclaimed 0, resident 499993"

# 20,000 overlapping locks take all of that zone but one page. So kswapd wakes once, evicts each
# other page as it comes, and never reaches high.
locked() { "$PROGRAM" long.trace --report --size 500000 --min 0 --low 1 --high 100000 "$@"; }
locks="$(awk 'BEGIN { for (at = 0; at < 20000; at++) printf " --lock %d-499998", at }')"
test "$(locked $locks --ticks 2147483647)" = "set 1: min 0, low 1, high 100000
burst 499999000-2147483646: free 0, reclaimed 1000002, returned 500001, stalls 0, unfinished
total: accesses 2000000, faults 1500001, refaults 500001, stalls 0, bursts 1, reclaimed 1000002,\
 resident 499999"

# With one more page locked, the next fault has nothing to evict.
expect_exit 2 locked --lock 0-499999 > refused.txt
test ! -s refused.txt

# The largest picture, with kswapd awake throughout, ends in a locked page's green.
echo '0 1 2 3 4' | "$PROGRAM" - --lock 2-4 --size 5 --min 0 --low 2 --high 3 --ticks 25000000 -o - |
  tail -c 3 > last.pixel
test "$(od -An -tx1 last.pixel | tr -d ' ')" = 3fb950
