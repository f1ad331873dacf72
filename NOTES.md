# Notes

There are no open questions.

## Rules that must always hold
1. A boat makes no waves from parts of its course that it hasn't reached yet. The waypoint that it's steering for may shape that leg's curve, and no later one may.
2. Each mooring is blamed on the boat with the largest wave height there, or on none if no boat's waves there reach 5 mm.
3. Reordering the boats or the pieces of land in the input changes no pixel, no word of the report, and nothing on the sheet or in its key.
4. Long waves travel faster than short ones, so a wake has the angle and the spacing of a real one.
5. A boat is at each of its waypoints at the time that I gave. Between two, its bow stays within one boat length of the straight line that joins them, or within a tenth of the shorter of that line and the one before it, if that's more. After a wait, it stays within one boat length.
6. A boat reverses only where my course turns by more than 120 degrees, measured between the straight lines into and out of a waypoint, or before and after a wait. Everywhere else its track has no corner. Its hull never jumps, except to its first move.
7. A mistake in my scene is pointed out, and never drawn as something else. A scene with a leg of over 50 m/s, a repeated name, a mistake in its land or a mooring too near land is refused, whatever the moment shown, and nothing is saved. My scene file is never overwritten.
8. A drift turns no hull and makes no wave, and in every other rule it counts as a wait. It's a leg that's both shorter than a tenth of the boat's length and slower than 0.2 m/s, along its straight line. The boat slides steadily along that line. Each leg is judged alone, however many drifts come in a row.
9. No wave passes through land, so water that land shuts off from a boat gets nothing from it, in the picture or the report. A train reaches a place directly only if the straight line from where it was shed touches no land. It also bounces once off a side, and arrives as it would from the mirror image of where it was shed, times the piece's `reflect`. The bounce is on the side itself, and the way there and onward is otherwise clear. Where sides meet, or lie along each other within 0.1 mm, it bounces once, by the larger `reflect`.
10. Shelter never adds. Where a boat's direct waves at a mooring have a greater height than its waves would have there with no land, they're scaled down to that height, in the report and the chart. Its echoes are then added, unscaled. So where no land reflects, no height is greater than with no land.
11. No boat is ever drawn or reported on after it has run aground, which is when the line from its bow to its stern first touches land, waits and drifts included. So a boat that's refused at one moment is refused at every later one, apart from the grazes that README.md allows. What it would hit after the report's end is no mistake.
12. The report and the chart always cover the same time and blame the same boats. `--until` moves their end, and changes no pixel of the picture, in either kind of file. Only the colors of the names over it may differ.
13. In open water, a straight, steady run with no drifts gives the same heights, to 15 percent or a millimeter, however many waypoints it has. There are two exceptions. One is a report that ends while a wave is still rising, for a boat that doesn't set off slowly: its last sample's time depends on the waypoints, and the heights can differ by half or more. The other is a report that ends within sqrt(length / g) / 2 seconds of the start, since a step's trains aren't shed until it ends.
14. A sheet is one file that opens in librsvg, with its default limits, and in a browser, at any size up to at least 7016 by 4961. It has the bare picture's pixels, and shows no seam at any zoom.

## Other rules

### Scenes
- A course needs two or more waypoints with rising times. An unknown field is an error.
- Boats are 0.1 to 1,000 m long, places are within 100,000 km of 0, times are within 10 billion seconds of 0, and a picture is at most 16,384 pixels a side. A course is too long once it would shed over 10 million trains by the report's end, not counting the extra trains of slow legs.
- A leg that's written just on a limit counts as on it, however its numbers are rounded as they're read. Lines within a micrometer of each other touch.
- A corner that's written twice in a row counts once, and so does a first corner that's repeated at the end.
- Any kind of space at a name's end is ignored when names are compared, such as a no-break space. A name is still shown and sorted as it's written. A boat may share a name with a mooring.

### Boats
- A boat appears at its first waypoint's time, already under way, and stays at its last waypoint afterward. A move of under 1e-100 m counts as a wait.
- A `heading` changes no wave, and does nothing if the course begins with a move. The hull turns to its first move about its bow, and only where it lay and where it then points are checked for grounding.
- The 1 degree of going astern is measured from the hull as it lies. So small bends add up, and a hull that's swinging around pauses if its track curves through dead astern.
- In a turn of less than about half a boat's length in radius, the stern skids outward so that the bow still leads, however short the turn is. Land that it sweeps is hit.
- A grounding is timed to 0.01 s, and printed to 0.1 s. If several boats have run aground, the first to touch is named.

### Waves and heights
- The water is deep and still, right up to the shore. Hulls don't shelter or reflect, and foam doesn't bounce.
- Where a course lies on the map, which way it faces and when it starts make no difference to its wake.
- Stopping, starting and sudden changes of speed send out rings, as a course's ends do.
- A leg is slow if it's under about 0.24 × sqrt(g × length), which is 4 m/s for a 30 m boat. It sheds trains as often as one at that speed.
- Waves fade out completely in 100 × sqrt(length / g) seconds, which is about three minutes for a 30 m boat.
- A height is for one boat alone, from its highest crest to its lowest trough in the whole record. Heights are compared in whole millimeters, and the report names any boats that tie. Boats under 5 mm aren't listed or charted.
- Direct waves are scaled by one factor for the whole record, from the two heights at the report's end. So a later end can change how high the chart shows the earlier waves. The picture isn't scaled.

### The picture and the sheet
- Slopes are exaggerated so that faint waves show, and a sun above 50 degrees shades as if it were at 50. Waves that are too fine for the pixels are left out of the picture, but not out of the records.
- Hulls, their shadows and buoys are drawn whole, over any land. Land has no label, and doesn't widen the fitted view. A pixel whose middle is within 0.1 mm of a side shows no echo from it.
- A name that can fit in the picture shows whole, in the common fonts. It goes on whichever side of its place has room for a wide font, and if neither has, it's centered above it, as nearly as the edges allow. Names on the picture may overlap. The scale's caption gives the moment shown.
- The chart spans only the times when some listed boat's waves were recorded. With a later `--until`, each strip has a white upright mark at the moment shown, if that's within those times, ends included, and words beside the heading say what it is. An `--until` that's equal to the moment shown does nothing.
- A strip's words are wrapped at spaces, with room for a wide font, and the strip grows to hold them. A word that's too long for a row is split, with no hyphen. The sheet's height is rounded up to a whole pixel.
- The chart's key is in order of name. A boat's color, and whether its line is solid, dashed or dotted, come from its place in that order among the boats that have set out by the report's end. So they can differ from one run to another. Its name on the picture has that color too. If over twelve have set out, those with a line in the chart take theirs first.
