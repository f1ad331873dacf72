# Reviews

## 2027-01-07, at 2bb1474

### Bugs, worst first

**1. Land that reflects nothing adds centimeters of waves behind it, and moves the blame.**

```json
{"sun": {"azimuth": 305},
 "boats": [
  {"name": "Barge", "length": 60, "course": [{"time": 0, "x": -300, "y": 0}, {"time": 300, "x": 300, "y": 0}]},
  {"name": "Skiff", "length": 9, "course": [{"time": 0, "x": -300, "y": 80}, {"time": 120, "x": 300, "y": 80}]}],
 "moorings": [{"name": "Dock", "x": 6, "y": 38}],
 "land": [{"name": "Pier", "outline": [{"x": 0, "y": 10}, {"x": 3, "y": 10}, {"x": 3, "y": 13}, {"x": 0, "y": 13}]}]}
```

- Right: Skiff is blamed, with 0.024 m. That's the report without the pier, where Barge is under 5 mm and isn't listed. The pier's `reflect` is 0, so it can only shelter, and README.md allows a shadow's edge to add "a few millimeters".
- Got: `Dock: rocked most by Barge`, with 0.041 m. At `--at 175`, the picture has a fan of waves spreading from the pier over calm water.
- It isn't rare. A 30 m boat on that line at 1.5 m/s goes from "rocked by no boat" to 0.020 m at (6, 20). Of 9,000 random moorings on the far side of such a block, 872 gained over 10 mm, and the most was 97 mm.

**2. Close to a slow boat's track, a height can be twice too large or more, and moves the blame.**

```json
{"sun": {"azimuth": 305},
 "boats": [
  {"name": "Barge", "length": 30, "course": [{"time": 0, "x": 0, "y": 0}, {"time": 600, "x": 300, "y": 0}]},
  {"name": "Skiff", "length": 9, "course": [{"time": 0, "x": 0, "y": 42}, {"time": 60, "x": 300, "y": 42}]}],
 "moorings": [{"name": "Dock", "x": 150, "y": 0}]}
```

- Right: Skiff is blamed, with 0.024 m, and Barge has about 0.016 m. That's the report when Barge's same straight, steady run is written with a waypoint every 0.1 s, and closer ones don't change it. NOTES.md says that heights are good to about 15 percent right under a slow boat, and to 5 beside its track. README.md warns only of 5.
- Got: `Dock: rocked most by Barge`, with 0.034 m. With a waypoint every second, Barge has 0.021 m and Skiff is blamed.
- It reaches beside the track too. A 100 m boat on Barge's course gets 0.085 m for 0.030 on the track, 0.034 for 0.019 at 6 m off, and 0.016 for 0.013 at 12 m off, which is clear of its hull.

**3. A name in capitals is cut off at the picture's edge.** Small.

- Input: a 30 m boat named `MV WOOLWICH COMMODORE` goes from (0, 0) at 0 s to (300, 0) at 60 s, with a mooring at (120, -30) and `"view": {"x": 150, "y": 0, "width": 450}`. Save a `.svg`.
- Right: the whole name shows. There's room on the bow's other side, where a name nearer the edge goes.
- Got, in Chromium: `MV WOOLWICH COMMODOR`.

**4. With Unix times, the chart's time labels run into each other.** Small.

- Input: that boat and mooring, with 1800000000 added to each time, and `--at 1800000030 --until 1800000199 -o sheet.svg`.
- Right: labels that are apart, since such times are allowed.
- Got, in Chromium: one unbroken row, `1800000020 s1800000040 s1800000060 s…`.

### A claim that says nothing

The claim in `measure`, that a mooring which land shuts off records nothing, doesn't apply even to a walled pool. Its condition, `Shore.shuts_off`, needs the way by every turning point to touch a side, and the way by (NaN, NaN) touches none. In a scratch copy, a test showed that way to be clear into a walled pool, and the prover agreed that `shuts_off` is then false. The first claim of `Shore.routes` has the same condition, but its others stand. I saw no wave get through land.

### Known gaps that could hurt, for the owner to decide

- **A quay just behind its bank loses its echo, with no warning.** With the boat of bug 3, a mooring at (150, -38), a beach along y = -41 and `--until 150`, a quay of `reflect` 0.8 gives 0.255 m if it's on that line, and 0.318 m if it's 1 mm behind. Rounding a slanting quay's corners can do that.
- **A hull can turn through land on its first move.** A 30 m boat that waits at (0, 0) heading east and then leaves westward is accepted, with piles 10 m north and south of its bow. It would have to hit one.
- **A scene that's renamed to the picture's name during the run is lost.** I moved it there a second into the drawing, and the sheet replaced it.
- **Names that look the same count as different.** `André` with its accent written in Unicode's two ways gives "rocked most by André, tied with André".
- **The open question in NOTES.md also bites at the start.** With `--at 0 --until 40` and a boat that sets out at 0 s, there's no mark, since the chart begins a moment later.

### Tried, with no fault

- 3,000 random scenes with waits, reversals and land, each also turned, mirrored, and moved to a map grid and Unix times. The 2,080 that were accepted kept their heights, to within 5 mm or 5 percent. Reordering and `--until` changed no pixel, and `--until` gave the report that `--at` does. Each of 408 groundings was drawn 0.1 s before its time, and refused 0.1 s after.
- 208 pictures among land, against the same scenes turned by 90 degrees.
- The edges of `--at` and `--until`, and odd values. Names with markup, Arabic and Japanese.
- A scene that's cut short, doubled or piped in, or has a repeated field or a byte order mark. `-o` as a hard or soft link to the scene, and as the file on standard input.
- Pictures from 1 by 1 to 16,384 a side (the largest of empty water), 200 boats with 20 moorings, and a course of nine days. None took over six seconds.
