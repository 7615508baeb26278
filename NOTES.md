# Notes

## Open questions
SPEC.md leaves these open. Each is settled for now in the way that claims less against whoever cleared the land.

1. **What is "uncertain" loss?** It's taken to be confirmed clearing that a permit may or may not have covered. Ground that cloud hid isn't loss of any kind, and has categories of its own.
2. **What if a permit covered only some of the days between the two observations, or only part of a cell?** The loss is uncertain. The days of both observations count, as do a permit's first and last days.
3. **What if ground is cleared, grows back and is cleared again?** The categories have to add up to the zone's size, so a cell is counted once, by its first loss. Later losses are listed as patches marked `repeat`, and are in no zone's totals, even if they were unpermitted.
4. **Is one clear sighting enough to confirm clearing?** It's taken to be. A fire or a dry season can look the same, so each patch says how many of its cells were seen intact again later.

## Rules that must always hold
1. Cloud never counts as clearing. Ground is only called cleared if it was seen intact, and later seen cleared, both times without cloud.
2. Loss is called unpermitted only when no permit covered any of that spot at any time between the two observations.
3. Loss is called permitted only when permits covered all of that spot on every day between the two observations.
4. Every cell of a zone is counted once, so the categories add up to the zone's size.
5. The counts are exactly those that a plain count, one cell at a time, would give.
6. A patch's dates are the last on which each of its cells was seen intact, and the first on which it was then seen cleared.
7. We get no figures from evidence that is damaged, or from grids that don't line up.
