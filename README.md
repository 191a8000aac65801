# heatstrip

Replays a page-access trace through a simulated memory zone, and draws it. See SPEC.md.
