# Notes

## Open questions about the spec
None.

## Rules that must always hold
1. kswapd wakes when free pages fall below `low`, and goes back to sleep only when they reach
   `high`, never in between.
2. On every tick, resident pages plus free pages equal the zone's size.
3. An accessed page becomes the youngest generation. An idle page's generation rises by at most one
   per aging pass.
4. No page is evicted while an older one stays.
5. Free pages never fall below `min`, and nothing is evicted that a watermark didn't call for.
6. Skipping ticks in which nothing happens gives the same strip as stepping through them.
7. A picture is refused for its size just when the whole of it would have more than 250,000,000
   pixels, however large the numbers are. A report alone has no such limit.
8. A run that's refused writes nothing but its message.
9. Each set's strip and numbers are just what its watermarks give alone, with or without a picture.
10. Every page is accounted for: a set's faults equal reclaimed plus stalls plus resident, and its
    bursts' `reclaimed` add up to the total's.
11. A set's bursts never overlap, and cover just the ticks on which its top band is lit.
12. Once a locked page is in memory, it's never evicted, and stays in the youngest generation.
13. Locking no page that the trace names changes nothing in the picture or the report.
14. A run is refused for its locks just when, in some set and on a tick that's replayed, a fault
    would find only `min` pages free and every resident page locked.
15. Ctrl-C, SIGTERM or SIGHUP stops a save promptly, and leaves no part of the picture.
16. A piped trace's picture replaces only a PPM or an empty file, however slowly the trace arrives.
17. Renumbering the pages and the locks in the same order, anywhere up to the limit, changes no
    pixel and no number.

## Other rules
- **The zone** starts empty, and aging passes fall on the multiples of `--age-every`.
- **kswapd** looks at free pages once a tick, and starts evicting on the tick that it wakes. It
  wakes below `low` even if every resident page is locked. While it has nothing to evict, its band
  is lit and its burst goes on, and such ticks count as idle.
- **A column** shows the end of its tick, so a page that's accessed and evicted in one tick is
  black. Its top 4 cells are kswapd's band, and the next 2 are for stalls. A page keeps its row even
  if `--ticks` ends the picture before its first access.
- **A trace's lines** end at LF, CR LF or CR, and accesses on the same tick are made in the order
  that they're written. Leading zeros don't count against a number's limit.
- **A `--vs` or a `--lock`** has no sign or space, and a `--vs` is in decimal. The message for a bad
  one gives the value as it was typed.
- **Only the first mistake is reported,** in this order:
  1. A bad option. For a `--lock` above the last page, the message gives that limit.
  2. A trace that can't be read.
  3. An output that clashes with the trace or with the other output.
  4. A mistake in the trace, or a trace with no accesses. For a page that's too large, the message
     gives the limit.
  5. A picture that's too large. Its one line gives the size as `WIDTH by HEIGHT` and the limit in
     plain digits, and names `--ticks` and `--scale`.
  6. Locks that leave any set no room. Its one line names the first such set and the fault's tick.
- **Outputs clash by any name,** and the run is then refused. Neither may be the trace's file, even
  by a link, as `-o - >> file` or `--report >> file`, or when the trace is given as `- < file`. With
  `--report`, `--out` can't be standard output as `-o /dev/stdout` or `-o x > x`, but a device such
  as /dev/null may take both.
- **The outputs are checked** only once the whole trace has been read, so that a refusal never cuts
  off a writer such as `tee`. `--out` is checked again just before the picture replaces it, with two
  exceptions that the owner has accepted:
  - A file that's put there in the instant after the second check is still replaced.
  - An `--out` that's also standard output or standard error, as in `-o x > x`, gets only the first
    check, and a signal may have to wait for all of it to be synced.
- **In a PPM's header,** white space is a space, tab, LF, VT, FF or CR, and a comment ends at LF or
  CR.
- **Ctrl-C, SIGTERM or SIGHUP** stops a save within half a second on an idle machine, whatever the
  picture's shape, and no report follows. What has already gone to a pipe, a device, a stream or a
  descriptor stays there. A hidden `.saving~` file may stay, until the next save to that name, only
  after:
  - Any other signal that ends the run, such as Ctrl-\ (SIGQUIT) or SIGKILL.
  - A power cut, memory running out, or a disk that fails to remove the file.
  - A run that's held up, as by a stuck disk or a very busy machine, so that it hasn't removed the
    file 5 s after the signal, or at a further Ctrl-C that comes 200 ms or more after it.
- **A report whose reader closed the pipe** counts as one that can't be printed. A picture that was
  saved before a lost report stays.
