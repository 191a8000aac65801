#!/bin/sh
# Checks that a signal stops $PROGRAM's save without the rest of the picture being drawn. It counts
# the bytes that are written after the signal, since the time would depend on the machine's load.
set -eu

skip() {
  echo "$1" > "$SKIP_FILE"
  exit 0
}

# A shell's background job ignores SIGINT, unless env undoes that.
env --default-signal true || skip "env has no --default-signal"

awk 'BEGIN { for (tick = 0; tick < 10000; tick++) print tick, tick }' > wide.trace
a_third=100000000  # Of the picture's 300 MB.

# Starts a save, and freezes it in its first third, at `before` bytes. `drawn` is then a link to the
# unfinished file, which keeps all that was written after the program has removed its own name.
freeze_a_save() {
  for _ in 1 2 3 4 5 6 7 8 9 10; do
    rm -rf saves drawn
    mkdir saves
    env --default-signal "$PROGRAM" wide.trace -o saves/out.ppm &
    while [ -z "$(ls -A saves)" ]; do kill -0 $! || break; done
    if kill -STOP $! && ln "saves/$(ls -A saves)" drawn; then
      before="$(wc -c < drawn)"
      if [ "$before" -lt $a_third ]; then return; fi
    fi

    # On a busy machine this script may get its turn too late, so let the run end, and try again.
    kill -CONT $! || true
    wait $!
  done

  skip "the machine is too busy to catch a save early"
}

for signal in INT TERM HUP; do
  freeze_a_save
  kill -s $signal $!
  kill -CONT $!
  code=0
  wait $! || code=$?

  written=$(($(wc -c < drawn) - before))
  if [ $written -ge $a_third ]; then
    echo "$written more bytes were drawn after SIG$signal" >&2
    exit 1
  fi

  test "$(kill -l $code)" = $signal
  test -z "$(ls -A saves)"
done
