# Notes

## Open questions about the spec
- **What does `min` do?** The spec names it and gives it no rule. As in Linux, a fault that would
  take free pages below `min` first evicts a page itself (direct reclaim).
- **Is a column one pixel wide?** It is by default. `--scale` enlarges every cell.
- **What color is a page before its first access?** It hasn't been evicted, so it's dark gray, and
  black always means evicted.

## Rules that must always hold
1. kswapd wakes when free pages fall below `low`, and goes back to sleep only when they reach
   `high`, never in between.
2. On every tick, resident pages plus free pages equal the zone's size.
3. An accessed page becomes the youngest generation. An idle page's generation rises by at most one
   per aging pass.
4. No page is evicted while an older one stays.
5. Free pages never fall below `min`, and nothing is evicted that a watermark didn't call for.
6. Skipping ticks in which nothing happens gives the same strip as stepping through them.
