# heatstrip

heatstrip lets you watch an operating system reclaim memory. It's for students and kernel hobbyists.
You give it a *trace*, which lists the pages of memory that a program accesses on each tick of a
clock. It replays the trace in a simulated memory, and saves a picture of how each page grows old
and is evicted. It can also report what happened in numbers.

## How the simulated memory works

The memory is called a *zone*, and holds a fixed number of pages. A page that's in the zone is
*resident*, and the zone's other pages are *free*. An access to a page that isn't resident is a
*fault*, which brings the page in. An accessed page joins the youngest *generation*, and every few
ticks an aging pass makes each page a generation older. To free a page, the zone *evicts* the one of
the oldest generation that has been idle longest.

Three numbers of free pages, called *watermarks*, decide when that happens:
- When fewer than `low` pages are free, a background task wakes and evicts a few pages on each tick.
  Linux calls that task *kswapd*.
- When `high` pages are free, kswapd goes back to sleep. Its time awake is called a *burst*.
- When only `min` pages are free, a fault has to evict a page itself. That's called a *stall*, since
  a real program would have to wait.

On each tick, pages age if a pass is due, then the accesses are made, and then kswapd runs.

## Drawing your first picture

Run these commands in this folder. They build the program, and replay a small server's trace:

    stet build -o tmp/heatstrip
    tmp/heatstrip examples/server.trace --report --scale 3 -o tmp/server.ppm

That saves the picture as tmp/server.ppm, in the PPM format, which GIMP and most image viewers can
open. Time runs from left to right, and each page has a row. Because of `--report`, it also prints:

    set 1: min 4, low 8, high 20
    burst 76-87: free 6, reclaimed 24, returned 24, stalls 0
    burst 98-109: free 7, reclaimed 23, returned 23, stalls 0
    burst 120-131: free 7, reclaimed 23, returned 23, stalls 0
    burst 149-156: free 6, reclaimed 16, returned 16, stalls 0
    burst 266-292: free 5, reclaimed 54, returned 33, stalls 39
    burst 320-331: free 6, reclaimed 24, returned 5, stalls 0
    burst 359-366: free 7, reclaimed 15, returned 3, stalls 0
    total: accesses 599, faults 274, refaults 154, stalls 39, bursts 7, reclaimed 179, resident 56

## Reading the picture

| Where | Color | Meaning |
|-|-|-|
| Top band | teal | kswapd is awake. It's brighter as free pages near `min`. |
| Thin band below it | red | A fault stalled: only `min` pages were free, so it evicted one itself. |
| A page's row | cream, orange, pink, violet | Its generation, from the youngest to the oldest. |
| | green | It's locked in memory by `--lock`, so it can't be evicted. |
| | black | It was evicted. |
| | dark gray | It hasn't been accessed yet. |

Each page that the trace names gets a row, with the lowest number at the top. The bands and the rows
make up a *strip*. If you compare several sets of watermarks, each gets a strip, with set 1 on top,
and two white rows separate one from the next.

## Reading the report

The report gives the watermarks, then a line for each burst, and then the total.

A burst runs from the tick on which kswapd wakes to the one on which it reaches `high`. Waking on
the very next tick starts a new one. One that's still short of `high` after the last tick ends
there, and is marked `unfinished`.

| In a burst | |
|-|-|
| `free` | The free pages that kswapd found on waking. |
| `reclaimed` | kswapd's evictions. |
| `returned` | How many of those were followed by an access to the page, in the burst or later. A page that's evicted twice can count twice. |
| `stalls` | The faults on the burst's ticks, the first included, that evicted a page themselves. |

| In the total | |
|-|-|
| `accesses` | All accesses to pages. |
| `faults` | Accesses to a page that isn't resident, even one that was evicted earlier on that tick. |
| `refaults` | Faults on a page that was evicted. The other faults are first accesses. |
| `stalls` | Faults that evicted a page themselves, in a burst or outside one. |
| `bursts` | The bursts, finished or not. |
| `reclaimed` | kswapd's evictions in all of them. |
| `resident` | The pages in memory after the last tick. |

Each fault brings in a page, so `faults` is `reclaimed` plus `stalls` plus `resident`. The report
covers just the ticks that would be drawn, and accesses after `--ticks` count for nothing.

With `-o`, the report is printed once the picture is saved, so `-o` can't be standard output.
Without `-o`, there's no pixel limit and idle ticks cost no time, so it serves for traces too large
to draw.

## Comparing watermarks

The options `--min`, `--low` and `--high` give the first set of watermarks, and each
`--vs MIN,LOW,HIGH` adds a set. Each set replays the trace in a fresh zone, with the other options
unchanged.

    tmp/heatstrip examples/server.trace --vs 4,24,48 --report --scale 3 -o tmp/both.ppm

That draws the default watermarks above a second set, and prints:

    set 1: min 4, low 8, high 20
    burst 76-87: free 6, reclaimed 24, returned 24, stalls 0
    burst 98-109: free 7, reclaimed 23, returned 23, stalls 0
    burst 120-131: free 7, reclaimed 23, returned 23, stalls 0
    burst 149-156: free 6, reclaimed 16, returned 16, stalls 0
    burst 266-292: free 5, reclaimed 54, returned 33, stalls 39
    burst 320-331: free 6, reclaimed 24, returned 5, stalls 0
    burst 359-366: free 7, reclaimed 15, returned 3, stalls 0
    total: accesses 599, faults 274, refaults 154, stalls 39, bursts 7, reclaimed 179, resident 56

    set 2: min 4, low 24, high 48
    burst 60-85: free 22, reclaimed 52, returned 52, stalls 0
    burst 108-135: free 23, reclaimed 56, returned 56, stalls 0
    burst 184-196: free 23, reclaimed 26, returned 26, stalls 0
    burst 271-306: free 23, reclaimed 72, returned 27, stalls 12
    burst 330-347: free 22, reclaimed 35, returned 6, stalls 0
    total: accesses 599, faults 291, refaults 171, stalls 12, bursts 5, reclaimed 241, resident 38

With higher watermarks that are further apart, kswapd wakes sooner and works in longer bursts, and
stalls fall from 39 to 12. The cost is that it evicts more pages that are still needed, so refaults
rise from 154 to 171.

## Locking pages

Real programs lock their hot code in memory with mlock, so that reclaim can't take it. The example's
code is in pages 0 to 11:

    tmp/heatstrip examples/server.trace --lock 0-11 --report --scale 3 -o tmp/locked.ppm

Their rows turn green, refaults fall from 154 to 144, and the report ends with:

    total: accesses 599, faults 264, refaults 144, stalls 33, bursts 7, reclaimed 178, resident 53

`--lock` takes one page, or a range `FIRST-LAST` that includes both ends, written as in a trace.
So `--lock 0-0xffffffffffffffff` locks every page. It may be repeated, values may overlap, and a
page that the trace never names is ignored. The locks apply to every set.

A locked page comes into memory on its first access, by an ordinary fault. After that it counts as
resident and stays in the youngest generation, and kswapd and stalled faults pass over it.

Locking too much has a cost. Once more than `size - high` locked pages are in memory, kswapd can't
reach `high`. If it wakes, it stays awake to the end and evicts every other page that it can, as
`--lock 0-47` shows. Once there are `size - min`, a fault on any other page would have nothing to
evict, so a run that has such a fault is refused, and nothing is saved or printed.

## Writing a trace

Each line is a tick, and then the pages that are accessed on it. Count ticks from 0, and don't use
timestamps, since every tick is drawn. Write a page in decimal, or in hex as `0x2a` or `0X2A`. Lines
may be in any order, and `#` starts a comment. `-` reads the trace from standard input:

    printf '0 1 2 3\n4 4 5  # two more\n9 1\n' |
      tmp/heatstrip - --size 6 --min 1 --low 2 --high 4 --ticks 40 --scale 16 -o tmp/small.ppm

A pipe doesn't say which file it comes from. So when the trace is piped in, `--out` will only
replace a PPM or an empty file. That's checked when the pipe has closed, and again when the picture
is ready, so `tee x | heatstrip - -o x` is refused, with the whole trace in x. A file is a PPM
just when it begins with `P6` or `P3` and then three decimal numbers, with white space or `#`
comments before each number.

## Options

| Option | Default | |
|-|-|-|
| `--size` | 64 | Pages in the zone. |
| `--min` | 4 | Faults evict pages themselves to keep this many free. |
| `--low` | 8 | kswapd wakes when fewer than this are free. |
| `--high` | 20 | kswapd sleeps when this many are free. |
| `--vs` | | Another set of watermarks, as `MIN,LOW,HIGH`. It may be repeated. |
| `--lock` | | A page, or a range `FIRST-LAST`, that's never evicted. It may be repeated. |
| `--batch` | 2 | The most pages that kswapd evicts in a tick. |
| `--age-every` | 8 | Ticks from one aging pass to the next. |
| `--generations` | 8 | From 2 to 64. |
| `--ticks` | up to the last access | Ticks to draw and to report on. |
| `--scale` | 1 | Pixels to a tick and to a page. |
| `-o`, `--out` | | Where to save the picture, or `-` for standard output. It's needed unless there's a `--report`. |
| `--report` | | Print each set's bursts and totals. |

Every set of watermarks needs `min <= low <= high <= size`, and `min < size`. If `low` equals `min`,
kswapd never wakes, and faults do all the evicting.

The exit code is 1 for a mistake in the trace, or a trace with no accesses. It's 2 for a bad option,
a trace that can't be read, an output that could damage it, a picture that's too large or locks that
leave no room. It's 3 if the picture can't be saved or the report can't be printed.

## Limits

A picture takes 3 bytes a pixel, and may have at most 250,000,000 pixels. That's its width times its
height, with every set's strip, the bands and the white rows, after `--scale`. A larger one is
refused at once, and nothing is saved or printed. A trace with a far-off tick is still drawn if
`--ticks` makes the picture small enough.

Pages run from 0 to 0xffffffffffffffff, so kernel addresses will do. A tick above 2,147,483,646 is a
mistake in the trace, even if `--ticks` would leave it out. `--ticks` and `--scale` go up to
2,147,483,647. These limits hold for a report alone too.

## Memory

A picture within the pixel limit can take 4 GB of memory, with no warning. Every set's strip is
kept until the picture is saved, so memory grows with the ticks times the sets. An idle tick takes
up to 16 bytes. One with an access, an eviction or a page that ages takes about 90, plus 2 for each
page that the trace names. `--scale` adds next to nothing. So the worst is a long, thin picture that
keeps changing. These were measured on 64-bit Linux, each at about 250,000,000 pixels:

| Trace | Picture | Report alone |
|-|-|-|
| One page, accessed once in 35.7 million ticks | 0.6 GB | 0.01 GB |
| 15,620 pages, one on each of 15,620 ticks | 0.5 GB | 0.01 GB |
| One page on every 64th of 35.7 million ticks, with `--age-every 1 --generations 64` | 3.3 GB | 0.04 GB |
| One page on every one of 35.7 million ticks | 4.0 GB | 1.9 GB |

A report alone, which is `--report` without `-o`, makes no strip, so its memory grows only with the
accesses and the sets. With or without a picture, reading the trace takes 35 to 55 bytes an access.
That has no limit, so a trace that's larger than the last one here can take more still.

## What's proved

Stet's prover has checked these statements for every input. They take the trace and the options as
they were read, and don't cover how the picture's file and the report's text are written.

On every tick of a run that isn't refused:
- kswapd wakes when free pages fall below `low`, and sleeps only when they reach `high`. While it's
  awake, it evicts `--batch` pages a tick, or just enough to reach `high`, or all that aren't
  locked, whichever is least.
- Resident pages plus free pages equal the zone's size, and at least `min` pages are free.
- A fault stalls just when the pages that are accessed wouldn't otherwise leave `min` free. The zone
  then loses just enough pages for them to fit, and only kswapd takes any others.
- No page is shown as evicted while more than `high` pages are free, or ever if all of the trace's
  pages fit in the zone with `low` to spare.
- An accessed page becomes the youngest generation. An idle page that isn't locked grows one
  generation older on each aging pass, up to the oldest. Only eviction changes that.
- No page is evicted while an unlocked page stays that's older, or that has been idle longer.
- A locked page stays in memory from its first access on, and never ages.

Of a whole run:
- Skipping idle ticks, as the program does for speed, gives the same strip as stepping through them.
- Each set of watermarks has the strip and the numbers that it gives alone, with the same locks.
- An evicted page is black and a locked one is green. The thin band is red just when a fault
  stalled, and the top band is unlit while kswapd sleeps.
- A set's `faults` equal `reclaimed` plus `stalls` plus `resident`. Its bursts never overlap, and
  cover just the ticks on which kswapd is awake.
- Watermarks are refused just when they break the rule under Options, and a picture is refused for
  its size just when it's over the limit. Locks are only refused if a fault would have nothing to
  evict, and no such run is replayed. A run that's refused for its size or its locks saves and
  prints nothing.
- A run with `-o` only succeeds, or prints its report, once the save has succeeded.

## What's only tested

Tests check the rest, often against a separate, simple model of the zone:
- The trace and the options are read correctly, the defaults are those above, and the locked pages
  are just those that `--lock` names.
- Only the order of the page numbers matters, and a lock that names no page changes nothing.
- Each cell is in its right place in the picture. Each generation is darker than the last, and the
  top band is lit whenever kswapd is awake.
- The report has the right text and the exact numbers, and it spends no time on idle ticks.
- Each mistake gets the right message and exit code.
- The picture is saved whole or not at all, and Ctrl-C stops a save promptly. That took under 0.25 s
  when it was timed by hand on the largest pictures.
- Saving or printing never changes the trace, and a piped trace's picture follows the rule for a
  PPM. The shell can still do harm: `-o - > x` empties x before heatstrip starts, and
  `cat x | heatstrip - -o - >> x` adds the picture to x. The same goes for `--report`.

To check all of this yourself, run `stet prove --thorough` and `stet test --thorough --scripts`.
