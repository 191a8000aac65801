# heatstrip

Watch memory reclaim happen. heatstrip replays a page-access trace through a simulated memory zone,
and saves a PPM with a column for each tick and a row for each page. It can also report in numbers.

    stet build -o tmp/heatstrip
    tmp/heatstrip examples/server.trace --vs 4,24,48 --report --scale 3 -o tmp/both.ppm

That draws the default watermarks above a second set, and prints:

    set 1: min 4, low 8, high 20
    burst 76-87: free 6, reclaimed 24, returned 24, stalls 0
    burst 98-109: free 7, reclaimed 23, returned 23, stalls 0
    burst 120-131: free 7, reclaimed 23, returned 23, stalls 0
    burst 149-156: free 6, reclaimed 16, returned 16, stalls 0
    burst 266-292: free 5, reclaimed 54, returned 33, stalls 39
    burst 320-331: free 6, reclaimed 24, returned 5, stalls 0
    burst 359-366: free 7, reclaimed 15, returned 3, stalls 0
    total: accesses 599, faults 274, refaults 154, stalls 39, bursts 7, reclaimed 179, resident 56

    set 2: min 4, low 24, high 48
    burst 60-85: free 22, reclaimed 52, returned 52, stalls 0
    burst 108-135: free 23, reclaimed 56, returned 56, stalls 0
    burst 184-196: free 23, reclaimed 26, returned 26, stalls 0
    burst 271-306: free 23, reclaimed 72, returned 27, stalls 12
    burst 330-347: free 22, reclaimed 35, returned 6, stalls 0
    total: accesses 599, faults 291, refaults 171, stalls 12, bursts 5, reclaimed 241, resident 38

With higher watermarks that are further apart, kswapd wakes sooner and works in longer bursts, and
stalls fall from 39 to 12. The cost is that it evicts more pages that are still needed, so refaults
rise from 154 to 171.

Set 1 is `--min`, `--low` and `--high`, and each `--vs MIN,LOW,HIGH` adds a set. Each replays the
trace in a fresh zone, with the other options unchanged.

## Locking pages

Real programs lock their hot code in memory with mlock, so that reclaim can't take it. The example's
code is in pages 0 to 11:

    tmp/heatstrip examples/server.trace --lock 0-11 --report --scale 3 -o tmp/locked.ppm

Their rows turn green, refaults fall from 154 to 144, and the report ends with:

    total: accesses 599, faults 264, refaults 144, stalls 33, bursts 7, reclaimed 178, resident 53

`--lock` takes one page, or a range `FIRST-LAST` that includes both ends, written as in a trace.
So `--lock 0-0xffffffffffffffff` locks every page. It may be repeated, values may overlap, and a
page that the trace never names is ignored. The locks apply to every set.

A locked page comes into memory on its first access, by an ordinary fault. After that it counts as
resident and stays in the youngest generation, and kswapd and stalled faults pass over it.

Locking too much has a cost. Once more than `size - high` locked pages are in memory, kswapd can't
reach `high`. If it wakes, it stays awake to the end and evicts every other page that it can, as
`--lock 0-47` shows. Once there are `size - min`, a fault on any other page would have nothing to
evict, so a run that has such a fault is refused, and nothing is saved or printed.

## Reading the picture

| Where | Color | Meaning |
|-|-|-|
| Top band | teal | kswapd is awake. It's brighter as free pages near `min`. |
| Thin band below it | red | A fault stalled: only `min` pages were free, so it evicted one itself. |
| A page's row | cream, orange, pink, violet | Its generation, from the youngest to the oldest. |
| | green | It's locked in memory. |
| | black | It was evicted. |
| | dark gray | It hasn't been accessed yet. |

Each page that the trace names gets a row, with the lowest number at the top. Each set gets a strip
with its own bands, set 1 on top, and two white rows separate one from the next.

## Reading the report

A burst runs from the tick on which kswapd wakes to the one on which it reaches `high`. Waking on
the very next tick starts a new one. One that's still short of `high` after the last tick ends
there, and is marked `unfinished`.

| In a burst | |
|-|-|
| `free` | The free pages that kswapd found on waking. |
| `reclaimed` | kswapd's evictions. |
| `returned` | How many of those were followed by an access to the page, in the burst or later. A page that's evicted twice can count twice. |
| `stalls` | The faults on the burst's ticks, the first included, that evicted a page themselves. |

| In the total | |
|-|-|
| `accesses` | All accesses to pages. |
| `faults` | Accesses to a page that isn't resident, even one that was evicted earlier on that tick. |
| `refaults` | Faults on a page that was evicted. The other faults are first accesses. |
| `stalls` | Faults that evicted a page themselves, in a burst or outside one. |
| `bursts` | The bursts, finished or not. |
| `reclaimed` | kswapd's evictions in all of them. |
| `resident` | The pages in memory after the last tick. |

Each fault brings in a page, so `faults` is `reclaimed` plus `stalls` plus `resident`. The report
covers just the ticks that would be drawn, and accesses after `--ticks` count for nothing.

With `-o`, the report is printed once the picture is saved, so `-o` can't be standard output.
Without `-o`, there's no pixel limit and idle ticks cost no time, so it serves for traces too large
to draw.

## Traces

Each line is a tick, and then the pages that are accessed on it. Pages run from 0 to
0xffffffffffffffff, so kernel addresses will do, in decimal or as `0x2a` or `0X2A`. Lines may be in
any order, and `#` starts a comment. `-` reads the trace from standard input:

    printf '0 1 2 3\n4 4 5  # two more\n9 1\n' |
      tmp/heatstrip - --size 6 --min 1 --low 2 --high 4 --ticks 40 --scale 16 -o tmp/small.ppm

A pipe doesn't say which file it comes from. So when the trace is piped in, `--out` will only
replace a PPM or an empty file. That's checked when the pipe has closed, and again when the picture
is ready, so `tee x | heatstrip - -o x` is refused, with the whole trace in x. A file is a PPM
just when it begins with `P6` or `P3` and then three decimal numbers, with white space or `#`
comments before each number.

Count ticks from 0, and don't use timestamps: every tick is drawn, at 3 bytes a pixel.

A picture may have at most 250,000,000 pixels. That's its width times its height, with every set's
strip, the bands and the white rows, after `--scale`. A larger one is refused at once, and nothing
is saved or printed. A trace with a far-off tick is still drawn if `--ticks` makes the picture small
enough.

A tick above 2,147,483,646 is a mistake in the trace, even if `--ticks` would leave it out. `--ticks`
and `--scale` go up to 2,147,483,647. These limits hold for a report alone too.

## Memory

A picture within the pixel limit can take 4 GB of memory, with no warning. Every set's strip is
kept until the picture is saved, so memory grows with the ticks times the sets. An idle tick takes
up to 16 bytes. One with an access, an eviction or a page that ages takes about 90, plus 2 for each
page that the trace names. `--scale` adds next to nothing. So the worst is a long, thin picture that
keeps changing. These were measured on 64-bit Linux, each at about 250,000,000 pixels:

| Trace | Picture | Report alone |
|-|-|-|
| One page, accessed once in 35.7 million ticks | 0.6 GB | 0.01 GB |
| 15,620 pages, one on each of 15,620 ticks | 0.5 GB | 0.01 GB |
| One page on every 64th of 35.7 million ticks, with `--age-every 1 --generations 64` | 3.3 GB | 0.04 GB |
| One page on every one of 35.7 million ticks | 4.0 GB | 1.9 GB |

A report alone, which is `--report` without `-o`, makes no strip, so its memory grows only with the
accesses and the sets. With or without a picture, reading the trace takes 35 to 55 bytes an access.
That has no limit, so a trace that's larger than the last one here can take more still.

## The zone

On each tick, resident pages age if a pass is due, then the accesses are made, and then kswapd
runs. Of the pages that aren't locked, an eviction takes the one of the oldest generation that has
been idle longest.

| Option | Default | |
|-|-|-|
| `--size` | 64 | Pages in the zone. |
| `--min` | 4 | Faults evict pages themselves to keep this many free. |
| `--low` | 8 | kswapd wakes when fewer than this are free. |
| `--high` | 20 | kswapd sleeps when this many are free. |
| `--vs` | | Another set of watermarks, as `MIN,LOW,HIGH`. It may be repeated. |
| `--lock` | | A page, or a range `FIRST-LAST`, that's never evicted. It may be repeated. |
| `--batch` | 2 | The most pages that kswapd evicts in a tick. |
| `--age-every` | 8 | Ticks from one aging pass to the next. |
| `--generations` | 8 | From 2 to 64. |
| `--ticks` | up to the last access | Ticks to draw and to report on. |
| `--scale` | 1 | Pixels to a tick and to a page. |
| `-o`, `--out` | | Where to save the picture, or `-` for standard output. It's needed unless there's a `--report`. |
| `--report` | | Print each set's bursts and totals. |

Every set of watermarks needs `min <= low <= high <= size`, and `min < size`. If `low` equals `min`,
kswapd never wakes, and faults do all the evicting.

The exit code is 1 for a mistake in the trace, 2 for a bad option, a trace that can't be read, a
picture that's too large or locks that leave no room, and 3 if the picture can't be saved or the
report can't be printed.

## What's proved

These hold on every tick of the simulation, in any run that isn't refused (src/rules.stet):
- kswapd wakes when free pages fall below `low`, and sleeps only when they reach `high`. While it's
  awake it evicts a whole batch, or just what it takes to reach `high`, or every page that isn't
  locked, whichever is least.
- Resident pages plus free pages equal the zone's size, and at least `min` pages are free.
- A tick has a stall just when the pages that it accesses, with those already in memory, wouldn't
  leave `min` pages free. It loses just enough pages to fit, plus those that kswapd reclaims.
- No page is shown as evicted while more than `high` pages are free, or ever if all of the trace's
  pages fit in the zone with `low` to spare.
- An accessed page becomes the youngest generation. An idle page that isn't locked rises by one on
  an aging pass, up to the oldest, and otherwise stays as it is. The only other thing that happens
  to either is eviction.
- No page is evicted while an unlocked page stays that's older, or that has been idle longer.
- A locked page is untouched until its first access. From then on it's in memory, and never ages or
  is evicted. No other page is shown as locked.

Around the simulation, it's also proved that:
- Skipping idle ticks gives the same columns as stepping through them. The replay for a picture
  always ends, and never panics, unless memory runs out (src/strips.stet).
- The watermarks are accepted just when `min <= low <= high <= size` and `min < size`
  (src/main.stet).
- Each set's strip is the replay that it gives alone, with the options' settings and ticks. The
  picture is laid out at `--scale`, with room for every set and every page (src/main.stet).
- A run with `--out` only succeeds if drawing and saving did (src/main.stet).
- Nothing is drawn until `--out` has passed its check, and that's only made once the whole trace has
  been read (src/main.stet). What the check lets through is only tested.
- A tick's thin band is red just when a fault stalled, and its top band is unlit while kswapd
  sleeps. An evicted page gets black, and a locked one gets green (src/palette.stet).
- A run is refused for its size just when it has a picture, and the whole of that would have more
  than 250,000,000 pixels. No tick is replayed for such a picture, and nothing of it is saved or
  printed (src/main.stet).
- Every set has the same pages locked. A run is only refused for its locks if, in some set, a fault
  on one of the run's ticks would find only `min` pages free and every resident page locked. No run
  with such a fault is replayed, and the refusal saves and prints nothing (src/main.stet).

Of the report's numbers, it's proved that:
- Each set has the numbers that it gives alone, with or without a picture, and no set is left out.
  Nothing of the report is printed until any picture has been saved (src/main.stet).
- A set's faults equal reclaimed plus stalls plus resident, and its bursts' `reclaimed` add up to
  the total's. `accesses` counts just those on the ticks that would be drawn (src/reports.stet).
- A set's bursts are in order and never overlap. They cover just the ticks on which kswapd is awake
  in its strip (src/reports.stet).

## What's only tested

The proofs begin with a trace that has been read, and stop at the choice of each cell's color and at
the report's numbers. These are left to tests:
- Reading the options and the trace, which includes the three numbers of a `--vs` and the ends of a
  `--lock`, sorting the trace's lines and giving each page a row.
- That the pages which get locked are just those that `--lock` names. The check of a page's number
  against the ranges is proved (src/traces.stet). Giving it every range, and locking the right page
  by its answer, are only tested.
- That renumbering the pages and the locks in the same order, anywhere up to 0xffffffffffffffff,
  changes no pixel and no number.
- That locks which name no page of the trace change no byte of the picture or the report.
- That the top band is lit whenever kswapd is awake, in a teal that brightens toward `min`.
- That each generation is darker than the last, and is never black.
- Putting the cells in their places in the PPM. Every pixel is checked against a separate, simple
  model, for generated traces and for the example. So is every column of a 600-page zone's replay.
  A picture of several sets is checked against their own pictures, with white rows between them.
- The report's text, where one burst ends if the next starts straight after, `unfinished`, and the
  exact value of each number but `accesses`. They're checked against the same model.
- That the replay for a report ends, and spends no time on idle ticks. Its memory was only measured
  by hand.
- The defaults, which the tests read from the table above.
- The messages for a picture that's too large and for locks that leave no room, with the set and the
  tick, and that other mistakes are reported before them.
- The exit codes, and that the picture goes to `--out`, whole or not at all, even after Ctrl-C.
- That Ctrl-C, SIGTERM or SIGHUP stops a save without drawing the rest of the picture, or printing
  the report. The tests limit the work, the writing and the syncing that's left after the signal.
  The time itself was measured by hand, at under 0.25 s for the largest pictures of seven shapes.
- That saving or printing never changes the trace. The shell still can: `-o - > my.trace` empties
  that file before heatstrip starts, and `cat x | heatstrip - -o - >> x` adds the picture to the end
  of x. The same goes for `--report`.
- Which files count as a PPM.
- The exact number of stalls on a tick, which the picture doesn't show.

Drawing checks at run time that each strip is as wide as the picture, and that each cell has a page
and a color. Each tick that's run for a picture checks again that its accesses have room.
