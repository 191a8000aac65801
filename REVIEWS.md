# Reviews

## 2027-01-07, after `--lock`

**No bug found.**

What was tried, on the built program:
- 6,000 random runs against a model written afresh, with up to three sets, overlapping locks,
  unsorted lines, every line ending and the largest numbers. Every report and pixel agreed, except
  that the awake band's shade was only checked for being lit, and the generations' colors for
  getting darker. So did the set and the tick of all 1,016 runs that were refused for their locks.
- Odd values of `--lock` and of the other options, odd bytes in a trace, and a picture as a trace.
- Saving through links, to a named pipe, over the trace, past a limit on file size, with standard
  output closed, and from two runs at once. SIGTERM, SIGHUP, `nohup` and SIGKILL during a save.
- Square, wide and tall pictures at the pixel limit, 10 million accesses, 4,001 sets, 50,000 locks,
  and two billion idle ticks with kswapd awake. The worst took 7 s and 1.4 GB.

For the owner to decide. These are gaps that README.md or NOTES.md names, and each was seen:
1. **The shell can still damage a trace.** `heatstrip x --report > x` leaves x empty, though the run
   is refused. `cat x | heatstrip - -o - >> x` adds the picture to x with no message.
2. **One set with no room refuses the whole run.** On the example, `--lock 0-55 --report` works, but
   with `--vs 10,20,30` it prints neither set, and names set 2 and tick 74. So a learner can't see
   the ticks that led there without `--ticks`. This is part of NOTES.md's open question.
3. **Page numbers stop at 0x7fffffffffffffff, and nothing tells the user.** The kernel address in
   `0 0xffff888000001000` gets "expected a page number". `--lock 0-0xffffffffffffffff`, a natural
   way to lock everything, gets "must be a page, or FIRST-LAST with FIRST <= LAST".
4. **SIGKILL during a save leaves a hidden file.** It was 242 MB here, and the next save to that
   name removed it.

README.md called three things proved that aren't, though the program does them. In a scratch copy,
`stet prove` still passed all 141 claims with these slips:
- `traces.parse` drops every lock but the first.
- `reports.replay` loops forever on one tick.
- `palette.awake_pixel` leaves the band unlit when kswapd is awake and evicts nothing.

## 2027-01-07, a second look

**Three bugs found,** all in saving the picture. The first loses a trace. No number or pixel was
found to be wrong.

### 1. A piped trace that's being recorded is replaced by its picture
    python3 -c 'for t in range(400): print(t, t % 90)' | tee x | heatstrip - -o x

- **Right answer:** exit code 2, with the trace still in x, as for `cat x | heatstrip - -o x`.
  README.md says that "when the trace is piped in, `--out` will only replace a PPM or an empty
  file", and that saving never changes the trace. When it's replaced, x holds the whole trace.
- **What it did:** exit code 0 and no message. x is the picture, and the only copy of the trace is
  gone. That happened in 20 runs of 20 with a writer that takes 0.2 s to start, and in 5 of 50 with
  `cat`. Any other text that's put at `--out` while the pipe is open is lost in the same way.

### 2. Ctrl-C is slow on a wide picture with kswapd awake, and can leave part of the file
    echo '0 1' > t
    heatstrip t --lock 1 --size 2 --min 0 --low 2 --high 2 --ticks 35000000 -o a.ppm

Send the signal just after the hidden file appears.
- **Right answer:** the run stops, and leaves nothing. NOTES.md says that "Ctrl-C, SIGTERM and
  SIGHUP leave no part of" a file, and names only SIGKILL and a power cut as leaving one.
- **What it did:** one Ctrl-C seemed to do nothing for 3 to 4 s. A second, a second later, ended the
  run and left `.a.ppm.….saving~`, in 3 runs of 3. With one busy process on the same core, a single
  Ctrl-C or SIGTERM left it too, after 5 s and "the grace period after a signal ran out".
- The file was empty in those runs. It had 405 MB with `--low 1 --high 1 --vs 0,2,2 --ticks
  15000000`, and two Ctrl-Cs 0.5 s apart, starting 1 s into the save. An earlier picture stays
  whole, and the next save to that name removes the hidden file.

### 3. A piped trace's picture replaces any file that begins with `P6`
    echo 'P6 lab notes' > notes.txt
    cat examples/server.trace | heatstrip - -o notes.txt

- **Right answer:** exit code 2, by the same sentence of README.md, since this isn't a PPM.
- **What it did:** exit code 0, and the notes are gone. This is unlikely to be met. The other way
  round, a real plain PPM, which begins with `P3`, is refused with "isn't a PPM".

### What else was tried, on the built program
- Streams: a writer, a reader and named pipes that wait 70 s, a save that's suspended for 70 s,
  sockets, non-blocking pipes, a terminal, `<(…)`, `>(…)`, /dev/stderr and closed descriptors.
- Paths: names of 255 bytes or not in UTF-8, dangling and looping links, `..` after a link, folders,
  file modes, a trace named like the hidden file, and a folder that's removed during the save.
- Traces: a byte order mark, one cut short, the same one twice, and one that's replaced or added to
  during a run. Options: other spellings and orders, repeats, and the largest values.
- Colors: every `--generations` from 2 to 64 gives distinct shades that get darker, and the awake
  band brightens toward `min`. `--scale` only enlarges the picture, and `--ticks` only crops it.
- Sizes: 20 million busy ticks (11 s), 5 million pages on one tick in 49 sets (19 s), and a report
  on 3 million shuffled lines in 51 sets (84 s, or 1.6 s a set).

For the owner to decide:
1. **A picture within the pixel limit can take over 3 GB of memory.** One page, accessed on every
   64th of 35 million ticks, with `--age-every 1 --generations 64`, took 3.2 GB and 10 s. The trace
   is 6 MB. README.md says only "unless memory runs out".
2. **Ctrl-\ (SIGQUIT) during a save leaves the hidden file too,** 630 MB here. NOTES.md doesn't say
   what it should do.
