# Notes

## Open questions about the spec
None.

## Rules that must always hold
1. kswapd wakes when free pages fall below `low`, and goes back to sleep only when they reach
   `high`, never in between.
2. On every tick, resident pages plus free pages equal the zone's size.
3. An accessed page becomes the youngest generation. An idle page's generation rises by at most one
   per aging pass.
4. No page is evicted while an older one stays.
5. Free pages never fall below `min`, and nothing is evicted that a watermark didn't call for.
6. Skipping ticks in which nothing happens gives the same strip as stepping through them.
7. A picture is refused for its size just when the whole of it would have more than 250,000,000
   pixels, however large the numbers are. A report alone has no such limit.
8. A run that's refused writes nothing but its message.
9. Each set's strip and numbers are just what its watermarks give alone, with or without a picture.
10. Every page is accounted for: a set's faults equal reclaimed plus stalls plus resident, and its
    bursts' `reclaimed` add up to the total's.
11. A set's bursts never overlap, and cover just the ticks on which its top band is lit.
12. Once a locked page is in memory, it's never evicted, and stays in the youngest generation.
13. Locking no page that the trace names changes nothing in the picture or the report.
14. A run is refused for its locks just when, in some set and on a tick that's replayed, a fault
    would find only `min` pages free and every resident page locked.
15. Ctrl-C, SIGTERM or SIGHUP stops a save promptly, and leaves no part of the picture.
16. A piped trace's picture replaces only a PPM or an empty file, however slowly the trace arrives.
17. Renumbering the pages and the locks in the same order, anywhere up to the limit, changes no
    pixel and no number.

## Other rules
- The watermarks need `min <= low <= high <= size`, and `min < size`. If `low` equals `min`, kswapd
  never wakes, and faults do all the evicting.
- A `--vs` is three runs of decimal digits between commas, with no sign or space. Its watermarks
  follow the same rule, and the message for a bad one gives the value as it was typed.
- A `--lock` is one number, or two with a `-` between them and no space. A bad `--lock` is reported
  before the trace is read.
- A page above 0xffffffffffffffff is a mistake in the trace, or a bad `--lock`, and its message
  gives that limit. Leading zeros don't count against it.
- A tick above 2,147,483,646 is a mistake in the trace, even if `--ticks` would leave it out. A
  `--ticks` or `--scale` above 2,147,483,647 is a bad option. Both hold for a report alone too.
- A fault that would take free pages below `min` first evicts a page itself (direct reclaim).
- The zone starts empty. Aging passes fall on the multiples of `--age-every`.
- kswapd looks at free pages once a tick, after the accesses. It starts evicting on the tick that it
  wakes, and the band covers that tick and the one on which it reaches `high`.
- kswapd wakes below `low` even if every resident page is locked, and stays awake while locks keep
  it from `high`. While it has nothing to evict, its band is lit and its burst goes on, and such
  ticks count as idle.
- One set with no room for its locks refuses the whole run. That gets exit code 2, and one line that
  names the first such set and the fault's tick. Every other mistake, and a picture that's too
  large, is reported first.
- A column shows the end of its tick. So a page that's accessed and evicted in one tick is black.
- A line of a trace ends at LF, CR LF or CR.
- Accesses on the same tick are made in the order that they're written.
- A cell is one pixel by default, and `--scale` enlarges every cell.
- A page is dark gray before its first access, so black always means evicted.
- The bands take the top 6 rows of cells in each set's strip: 4 for kswapd and 2 for stalls.
- A page keeps its row even if `--ticks` ends the picture before its first access.
- A trace with no accesses is refused, and so is an `--out` that names the trace's file, even by a
  link, as `-o - >> file`, or when the trace is given as `- < file`.
- `--report` is refused when `--out` is standard output by any name, as in `-o /dev/stdout` or
  `-o x > x`. A device, such as /dev/null, may take both.
- A report to the trace's file, as by `--report >> file`, is refused before any picture is saved.
- The outputs are only checked once the whole trace has been read, so that refusing one never cuts
  off a writer such as `tee`. `--out` is checked again just before the picture replaces it. A file
  that's put there in the instant after that is still replaced. An `--out` that's also standard
  output or standard error, as in `-o x > x`, gets only the first check, and a signal may have to
  wait for all of it to be synced.
- In a PPM's header, white space is a space, tab, LF, VT, FF or CR, and a comment ends at LF or CR.
- A picture that's too large is refused before any tick is replayed, in one line that gives its size
  as `WIDTH by HEIGHT` and the limit in plain digits, and names `--ticks` and `--scale`. A bad
  option, an `--out` that could be the trace, a mistake in the trace and a trace with no accesses
  are reported first.
- On an idle machine, Ctrl-C, SIGTERM or SIGHUP stops a save within half a second, whatever the
  picture's shape. What has already gone to a pipe, a device, a stream or a descriptor stays there.
- A file is saved whole or not at all. But a hidden `.saving~` file may stay, until the next save to
  that name, after:
  - Ctrl-\ (SIGQUIT), SIGKILL, or any other signal that ends the run, apart from those three.
  - A power cut, memory running out, or a disk that fails to remove the file.
  - A run that's held up, as by a stuck disk or a very busy machine, so that it hasn't removed the
    file 5 s after one of those three, or at a further Ctrl-C that comes 200 ms or more after it.
- With `-o` and `--report`, the report is printed only after the picture is saved, and not at all if
  a signal came during the save.
- A report that can't be printed gets exit code 3, even if its reader just closed the pipe. A
  picture that was saved before it stays.
- A report alone spends no time on idle ticks, and its memory grows only with the accesses and the
  sets.
