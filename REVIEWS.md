# Reviews

## 2027-01-07, after `--lock`

**No bug found.**

What was tried, on the built program:
- 6,000 random runs against a model written afresh, with up to three sets, overlapping locks,
  unsorted lines, every line ending and the largest numbers. Every report and pixel agreed, except
  that the awake band's shade was only checked for being lit, and the generations' colors for
  getting darker. So did the set and the tick of all 1,016 runs that were refused for their locks.
- Odd values of `--lock` and of the other options, odd bytes in a trace, and a picture as a trace.
- Saving through links, to a named pipe, over the trace, past a limit on file size, with standard
  output closed, and from two runs at once. SIGTERM, SIGHUP, `nohup` and SIGKILL during a save.
- Square, wide and tall pictures at the pixel limit, 10 million accesses, 4,001 sets, 50,000 locks,
  and two billion idle ticks with kswapd awake. The worst took 7 s and 1.4 GB.

For the owner to decide. These are gaps that README.md or NOTES.md names, and each was seen:
1. **The shell can still damage a trace.** `heatstrip x --report > x` leaves x empty, though the run
   is refused. `cat x | heatstrip - -o - >> x` adds the picture to x with no message.
2. **One set with no room refuses the whole run.** On the example, `--lock 0-55 --report` works, but
   with `--vs 10,20,30` it prints neither set, and names set 2 and tick 74. So a learner can't see
   the ticks that led there without `--ticks`. This is part of NOTES.md's open question.
3. **Page numbers stop at 0x7fffffffffffffff, and nothing tells the user.** The kernel address in
   `0 0xffff888000001000` gets "expected a page number". `--lock 0-0xffffffffffffffff`, a natural
   way to lock everything, gets "must be a page, or FIRST-LAST with FIRST <= LAST".
4. **SIGKILL during a save leaves a hidden file.** It was 242 MB here, and the next save to that
   name removed it.

README.md called three things proved that aren't, though the program does them. In a scratch copy,
`stet prove` still passed all 141 claims with these slips:
- `traces.parse` drops every lock but the first.
- `reports.replay` loops forever on one tick.
- `palette.awake_pixel` leaves the band unlit when kswapd is awake and evicts nothing.
