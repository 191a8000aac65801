#!/bin/sh
# Checks that a signal stops $PROGRAM's save promptly. It counts the bytes that are written and the
# processor time that's used after the signal, since the clock would depend on the machine's load.
set -eu

skip() {
  echo "$1" > "$SKIP_FILE"
  exit 0
}

# A shell's background job ignores SIGINT, unless env undoes that.
env --default-signal true || skip "env has no --default-signal"
test -r /proc/$$/stat || skip "there's no /proc to give a process's time"

awk 'BEGIN { for (tick = 0; tick < 10000; tick++) print tick, tick }' > wide.trace
a_third=100000000  # Of the smallest picture's 300 MB.

# Starts a save, and freezes it in its first third, at `before` bytes. `drawn` is then a link to the
# unfinished file, which keeps all that was written after the program has removed its own name.
freeze_a_save() {
  for _ in 1 2 3 4 5 6 7 8 9 10; do
    rm -rf saves drawn
    mkdir saves
    env --default-signal "$PROGRAM" "$@" -o saves/out.ppm &
    while [ -z "$(ls -A saves)" ]; do kill -0 $! || break; done
    if kill -STOP $! && ln "saves/$(ls -A saves)" drawn; then
      before="$(wc -c < drawn)"
      if [ "$before" -lt $a_third ]; then return; fi
    fi

    # On a busy machine this script may get its turn too late, so let the run end, and try again.
    kill -CONT $! || true
    wait $!
  done

  skip "the machine is too busy to catch a save early"
}

# The time that a process has spent in its own code, and that its finished children have, in ms.
ms_in() { awk -v hz="$(getconf CLK_TCK)" "{ print int(\$$2 * 1000 / hz) }" "/proc/$1/stat"; }
own_ms() { ms_in "$1" 14; }
children_ms() { ms_in $$ 16; }

# Sends the signal $1 to a save with the other arguments.
expect_prompt_stop() {
  signal="$1"
  shift
  freeze_a_save "$@"
  spent=$(($(children_ms) + $(own_ms $!)))
  kill -s "$signal" $!
  kill -CONT $!
  code=0
  wait $! || code=$?

  # The rest of the half second is for the system, which removes the file and frees the memory.
  worked=$(($(children_ms) - spent))
  if [ $worked -ge 200 ]; then
    echo "$1: it worked for $worked ms after SIG$signal" >&2
    exit 1
  fi

  written=$(($(wc -c < drawn) - before))
  if [ $written -ge $a_third ]; then
    echo "$1: $written more bytes were drawn after SIG$signal" >&2
    exit 1
  fi

  test "$(kill -l $code)" = "$signal"
  test -z "$(ls -A saves)"
}

for each in INT TERM HUP; do expect_prompt_stop $each wide.trace; done

# The widest picture, with kswapd awake throughout, has the rows that take longest to draw.
echo '0 1' > one.trace
expect_prompt_stop INT one.trace --lock 1 --size 2 --min 0 --low 2 --high 2 --ticks 35000000

# These have the most columns that differ, the largest cells, the most pages and the most sets.
awk 'BEGIN { for (tick = 0; tick < 35000000; tick += 64) print tick, 1 }' > aging.trace
awk 'BEGIN { for (page = 0; page < 5000000; page++) print 0, page }' > tall.trace
sets="$(awk 'BEGIN { for (at = 0; at < 20000; at++) printf " --vs 0,64,64" }')"
expect_prompt_stop TERM aging.trace --age-every 1 --generations 64
expect_prompt_stop HUP one.trace --scale 5976
expect_prompt_stop INT tall.trace --ticks 49
expect_prompt_stop TERM one.trace --ticks 1388 $sets
