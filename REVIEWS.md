# Reviews

Since these, bugs 1 to 3 of the first review have been fixed, and so have the second's bug 1 and its sheet that didn't open in librsvg. The first's open question is settled as built. Their other findings stand.

## 2027-01-07, at 2bb1474

### Bugs, worst first

**1. Land that reflects nothing adds centimeters of waves behind it, and moves the blame.**

```json
{"sun": {"azimuth": 305},
 "boats": [
  {"name": "Barge", "length": 60, "course": [{"time": 0, "x": -300, "y": 0}, {"time": 300, "x": 300, "y": 0}]},
  {"name": "Skiff", "length": 9, "course": [{"time": 0, "x": -300, "y": 80}, {"time": 120, "x": 300, "y": 80}]}],
 "moorings": [{"name": "Dock", "x": 6, "y": 38}],
 "land": [{"name": "Pier", "outline": [{"x": 0, "y": 10}, {"x": 3, "y": 10}, {"x": 3, "y": 13}, {"x": 0, "y": 13}]}]}
```

- Right: Skiff is blamed, with 0.024 m. That's the report without the pier, where Barge is under 5 mm and isn't listed. The pier's `reflect` is 0, so it can only shelter, and README.md allows a shadow's edge to add "a few millimeters".
- Got: `Dock: rocked most by Barge`, with 0.041 m. At `--at 175`, the picture has a fan of waves spreading from the pier over calm water.
- It isn't rare. A 30 m boat on that line at 1.5 m/s goes from "rocked by no boat" to 0.020 m at (6, 20). Of 9,000 random moorings on the far side of such a block, 872 gained over 10 mm, and the most was 97 mm.

**2. Close to a slow boat's track, a height can be twice too large or more, and moves the blame.**

```json
{"sun": {"azimuth": 305},
 "boats": [
  {"name": "Barge", "length": 30, "course": [{"time": 0, "x": 0, "y": 0}, {"time": 600, "x": 300, "y": 0}]},
  {"name": "Skiff", "length": 9, "course": [{"time": 0, "x": 0, "y": 42}, {"time": 60, "x": 300, "y": 42}]}],
 "moorings": [{"name": "Dock", "x": 150, "y": 0}]}
```

- Right: Skiff is blamed, with 0.024 m, and Barge has about 0.016 m. That's the report when Barge's same straight, steady run is written with a waypoint every 0.1 s, and closer ones don't change it. NOTES.md says that heights are good to about 15 percent right under a slow boat, and to 5 beside its track. README.md warns only of 5.
- Got: `Dock: rocked most by Barge`, with 0.034 m. With a waypoint every second, Barge has 0.021 m and Skiff is blamed.
- It reaches beside the track too. A 100 m boat on Barge's course gets 0.085 m for 0.030 on the track, 0.034 for 0.019 at 6 m off, and 0.016 for 0.013 at 12 m off, which is clear of its hull.

**3. A name in capitals is cut off at the picture's edge.** Small.

- Input: a 30 m boat named `MV WOOLWICH COMMODORE` goes from (0, 0) at 0 s to (300, 0) at 60 s, with a mooring at (120, -30) and `"view": {"x": 150, "y": 0, "width": 450}`. Save a `.svg`.
- Right: the whole name shows. There's room on the bow's other side, where a name nearer the edge goes.
- Got, in Chromium: `MV WOOLWICH COMMODOR`.

**4. With Unix times, the chart's time labels run into each other.** Small.

- Input: that boat and mooring, with 1800000000 added to each time, and `--at 1800000030 --until 1800000199 -o sheet.svg`.
- Right: labels that are apart, since such times are allowed.
- Got, in Chromium: one unbroken row, `1800000020 s1800000040 s1800000060 s…`.

### A claim that says nothing

The claim in `measure`, that a mooring which land shuts off records nothing, doesn't apply even to a walled pool. Its condition, `Shore.shuts_off`, needs the way by every turning point to touch a side, and the way by (NaN, NaN) touches none. In a scratch copy, a test showed that way to be clear into a walled pool, and the prover agreed that `shuts_off` is then false. The first claim of `Shore.routes` has the same condition, but its others stand. I saw no wave get through land.

### Known gaps that could hurt, for the owner to decide

- **A quay just behind its bank loses its echo, with no warning.** With the boat of bug 3, a mooring at (150, -38), a beach along y = -41 and `--until 150`, a quay of `reflect` 0.8 gives 0.255 m if it's on that line, and 0.318 m if it's 1 mm behind. Rounding a slanting quay's corners can do that.
- **A hull can turn through land on its first move.** A 30 m boat that waits at (0, 0) heading east and then leaves westward is accepted, with piles 10 m north and south of its bow. It would have to hit one.
- **A scene that's renamed to the picture's name during the run is lost.** I moved it there a second into the drawing, and the sheet replaced it.
- **Names that look the same count as different.** `André` with its accent written in Unicode's two ways gives "rocked most by André, tied with André".
- **The open question in NOTES.md also bites at the start.** With `--at 0 --until 40` and a boat that sets out at 0 s, there's no mark, since the chart begins a moment later.

### Tried, with no fault

- 3,000 random scenes with waits, reversals and land, each also turned, mirrored, and moved to a map grid and Unix times. The 2,080 that were accepted kept their heights, to within 5 mm or 5 percent. Reordering and `--until` changed no pixel, and `--until` gave the report that `--at` does. Each of 408 groundings was drawn 0.1 s before its time, and refused 0.1 s after.
- 208 pictures among land, against the same scenes turned by 90 degrees.
- The edges of `--at` and `--until`, and odd values. Names with markup, Arabic and Japanese.
- A scene that's cut short, doubled or piped in, or has a repeated field or a byte order mark. `-o` as a hard or soft link to the scene, and as the file on standard input.
- Pictures from 1 by 1 to 16,384 a side (the largest of empty water), 200 boats with 20 moorings, and a course of nine days. None took over six seconds.

## 2027-01-07, at d21bac9

A second look at the same code, where the review above didn't go. Its four bugs aren't repeated here.

### Bugs, worst first

**1. In a short, sharp turn, the hull jumps by over 120 degrees, and a boat that's refused as aground is accepted a moment later.** It's rare, and I saw it only with legs of a meter or two, as in a logged track.

```json
{"sun": {"azimuth": 305},
 "boats": [{"name": "Barge", "length": 60, "course": [
  {"time": 0, "x": -200, "y": 0}, {"time": 100, "x": 0, "y": 0},
  {"time": 101, "x": 1, "y": -2}, {"time": 102, "x": -1, "y": -2}]}],
 "land": [{"name": "Pier", "outline": [{"x": 36, "y": -36}, {"x": 39, "y": -36}, {"x": 39, "y": -33}, {"x": 36, "y": -33}]}]}
```

- Right: it's accepted at every moment. The turns are of 63 and 117 degrees, so neither is a reversal, and the stern swings around to the north of the bow, well clear of the pier. If it did touch, rule 11 of NOTES.md would refuse every later moment too.
- Got: `--at 101.45` is refused with `"Barge" runs aground on the land "Pier" at 101.4 s`. But `--at 101.5` is accepted, and so is the whole course. Without the pier, the hull is drawn on a bearing of about 225 degrees at 101.4 s, 355 at 101.45 s and 237 at 101.5 s.
- With a length of 150, the jump lasts, and the ship is left pointing north. With the pier from (90, -90) to (93, -87), its whole course is refused.

**2. A quay that's just 0.1 mm behind its bank echoes or not by where it lies on the map.** Small.

- Input: a 30 m boat goes from (0, 0) at 0 s to (300, 0) at 60 s, with a mooring at (150, -38) and `--until 150`. A beach runs from (-500, -41) to (800, -90), and a quay of `reflect` 0.8 from (0, -41.0001) to (300, -80). Both are rectangles.
- Right: 0.255 m, as with the quay at y = -41 or -41.00009. Sides within 0.1 mm lie along each other, and README.md hides only a quay that's "any farther behind".
- Got: 0.318 m, with no echo. The same scene moved 21 m north gives 0.255 m.

### Known gaps that could hurt, for the owner to decide

- **Going "a little faster" in a wide swing can nearly quadruple a height.** A 30 m boat is given a steady 2 m/s by the waypoints (time, x, y) of (0, -200, 0), (100, 0, 0) and (150, 0, 100). It sails the last leg at 2.37 m/s, and with `--until 300` a mooring at (20, 110) gets 0.093 m. Ending at 159.2 s gives the same path at a true 2 m/s, and 0.024 m. Only NOTES.md mentions the extra speed.
- **A sheet of over about 2.5 million pixels doesn't open in librsvg,** with its default limits. examples/bend.json loads at 1920 by 1280, but from 1950 by 1300, where the file passes 10 MB, it gives `XML parse error … Couldn't find end of Start Tag image`. Chromium shows 3000 by 2000. Print sizes are all over that limit, and README.md doesn't warn of it.
- **A logged track's jitter is taken for steering.** I gave a 60 m boat a straight run with a waypoint each second, each off by a random 0.3 m or so. At 2 m/s, a mooring 20 m off got 0.073 to 0.157 m in 20 trials, where the clean run gives 0.013 m. At 1 m/s, all 20 were refused as aground on a bank 25 m away.
- **An echo's edges add centimeters, as a shadow's do in the first review's bug 1.** A 60 m boat goes from (-300, 0) at 0 s to (300, 0) at 300 s, and rocks nothing at (10, -40). A wall of `reflect` 1 along y = 12 gives it 0.006 m there if it runs from x = -1000 to 1000, but 0.023 m if only from -10 to 10. README.md's limits name only shadows.
- **In a round basin, a height can grow with the number of corners.** A 20 m boat goes from (-20, 0) at 0 s to (35, 0) at 14 s, in a basin around (0, 0) of radius 50 m and `reflect` 0.8. By 200 s, a mooring at the center gets 0.482 m with 48 sides, 0.703 m with 180 and 1.151 m with 720. One that's 5 m off doesn't change.
- **Where a course is cut off can decide the blame.** A 60 m boat at 2 m/s gives 0.006 m to a mooring 30 m off its track, but 0.029 m to one abreast of its first waypoint, and 0.030 m at its last. Only NOTES.md mentions those rings.
- **Invisible signs in pasted names.** `Belle` with a zero-width space at its end counts as a second boat, which gives "rocked most by Belle, tied with Belle". A name with a right-to-left or left-to-right mark is refused as "must be a line of text that isn't blank", which doesn't say what to mend.
- **A missing folder in `-o` is found only after the drawing.** With examples/banks.json at 7016 by 4961, that lost 52 seconds, and no report was printed.

### Tried, with no fault

- About 2,900 random maneuvers with short legs beside a pile, each at 41 moments, to see that a grounding once found stays found. One failed, and led to bug 1.
- Boats of 4 to 300 m at 2 to 25 m/s, against the same runs in eight times as many steps. Heights agreed to 5 percent or a millimeter, but right under the slowest for their size. A height never fell as `--at` rose, but by 3 mm under a slow boat.
- A turning boat beside a sheer wall at eight angles, against that boat and its mirror image in open water. Their greens differed by at most 1 in 255.
- Pictures of reversals, a jet ski, foam on a map grid, and the sun at 1 and 90 degrees. One core against four, and four runs saving to one file at once.
- Options before the scene, repeated or oddly written. Named pipes, file names that aren't UTF-8, looped links, a full disk, and a save that's cut short, which left the old picture whole.
- Nulls, wrong types, deep nesting, UTF-16 and Latin-1 in the scene. Persian, Sinhala and emoji in names.
- 500 piles, 2,000 reflecting corners, 2,000 moorings, and reports on 50,000 corners, 500,000 waypoints and a ferry's twelve hours between banks. The slowest took 19 seconds.
