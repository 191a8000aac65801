# heatstrip

Watch memory reclaim happen. heatstrip replays a page-access trace through a simulated memory zone,
and saves a PPM with a column for each tick and a row for each page.

    stet build -o tmp/heatstrip
    tmp/heatstrip examples/server.trace --scale 3 -o tmp/default.ppm
    tmp/heatstrip examples/server.trace --scale 3 --low 24 --high 48 -o tmp/wide.ppm

Compare the two. With higher watermarks that are further apart, kswapd wakes sooner and works in
longer bursts, and far fewer faults stall.

## Reading the picture

| Where | Color | Meaning |
|-|-|-|
| Top band | teal | kswapd is awake. It's brighter as free pages near `min`. |
| Thin band below it | red | A fault stalled: only `min` pages were free, so it evicted one itself. |
| A page's row | cream, orange, pink, violet | Its generation, from the youngest to the oldest. |
| | black | It was evicted. |
| | dark gray | It hasn't been accessed yet. |

Each page that the trace names gets a row, with the lowest number at the top.

## Traces

Each line is a tick, and then the pages that are accessed on it, in decimal or as `0x2a`. Lines may
be in any order, and `#` starts a comment. `-` reads the trace from standard input:

    printf '0 1 2 3\n4 4 5  # two more\n9 1\n' |
      tmp/heatstrip - --size 6 --min 1 --low 2 --high 4 --ticks 40 --scale 16 -o tmp/small.ppm

A pipe doesn't say which file it comes from. So when the trace is piped in, `--out` will only replace
a PPM or an empty file.

Count ticks from 0, and don't use timestamps: every tick is drawn, at 3 bytes a pixel.

A picture may have at most 250,000,000 pixels. That's its width times its height, with the bands and
after `--scale`. A larger one is refused at once, and nothing is saved or printed. A trace with a
far-off tick is still drawn if `--ticks` makes the picture small enough.

## The zone

On each tick, resident pages age if a pass is due, then the accesses are made, and then kswapd
runs. An eviction takes the page of the oldest generation that has been idle longest.

| Option | Default | |
|-|-|-|
| `--size` | 64 | Pages in the zone. |
| `--min` | 4 | Faults evict pages themselves to keep this many free. |
| `--low` | 8 | kswapd wakes when fewer than this are free. |
| `--high` | 20 | kswapd sleeps when this many are free. |
| `--batch` | 2 | The most pages that kswapd evicts in a tick. |
| `--age-every` | 8 | Ticks from one aging pass to the next. |
| `--generations` | 8 | From 2 to 64. |
| `--ticks` | up to the last access | Ticks to draw. |
| `--scale` | 1 | Pixels to a tick and to a page. |
| `-o`, `--out` | | Where to save the picture, or `-` for standard output. |

The exit code is 1 for a mistake in the trace, 2 for a bad option, a trace that can't be read or a
picture that's too large, and 3 if the picture can't be saved.

## What's proved

These hold on every tick of the simulation, for any trace and any settings (src/rules.stet):
- kswapd wakes when free pages fall below `low`, and sleeps only when they reach `high`. While it's
  awake it evicts a whole batch, or just what it takes to reach `high`.
- Resident pages plus free pages equal the zone's size, and at least `min` pages are free.
- The pages that leave memory are those that kswapd reclaims, and as many more as don't fit with
  `min` pages free. A tick has a stall just when some don't fit.
- No page is shown as evicted while more than `high` pages are free, or ever if all of the trace's
  pages fit in the zone with `low` to spare.
- An accessed page becomes the youngest generation. An idle page rises by one on an aging pass, up
  to the oldest, and otherwise stays as it is. The only other thing that happens to either is
  eviction.
- No page is evicted while one stays that's older, or that has been idle longer.

Around the simulation, it's also proved that:
- Skipping idle ticks gives the same columns as stepping through them. A replay always ends, and
  never panics, unless memory runs out (src/strips.stet).
- The watermarks are accepted just when `min <= low <= high <= size` and `min < size`. What's drawn
  is the replay of the trace that was read, with the options' settings, ticks and scale, and with
  room for every page's row. A run only succeeds if drawing and saving did (src/main.stet).
- A tick's top band gets kswapd's color just when it reclaimed a page, its thin band is red just
  when a fault stalled, and an evicted page gets black (src/palette.stet).
- A run is refused for its size just when its picture would have more than 250,000,000 pixels. No
  tick is replayed for such a picture, and nothing of it is saved or printed (src/main.stet).

## What's only tested

The proofs begin with a trace that has been read, and stop at the choice of each cell's color. These
are left to tests:
- Reading the options and the trace, which includes sorting its lines and giving each page a row.
- The shades: that kswapd's is teal and brightens toward `min`, and that each generation is darker
  than the last and is never black.
- Putting the cells in their places in the PPM. Every pixel is checked against a separate, simple
  model, for generated traces and for the example. So is every column of a 600-page zone's replay.
- The defaults, which the tests read from the table above.
- The message for a picture that's too large, and that other mistakes are reported before it.
- The exit codes, and that the picture goes to `--out`, whole or not at all, even after Ctrl-C.
- That Ctrl-C, SIGTERM or SIGHUP stops a save without drawing the rest of the picture.
- That saving never replaces the trace. The shell still can: `-o - > my.trace` empties that file
  before heatstrip starts, and `cat x | heatstrip - -o - >> x` adds the picture to the end of x.
- The exact number of stalls on a tick, which the picture doesn't show.

Drawing checks at run time that each cell has a page and a color.
