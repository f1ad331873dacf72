# Notes

## Rules that must always hold
1. A boat makes no waves from parts of its course that it hasn't reached yet. The waypoint that it's steering for may shape that leg's curve, and no later one may.
2. Each mooring is blamed on the boat with the largest wave height there, or on none if no boat's waves there reach 5 mm.
3. Reordering the boats or the pieces of land in the input changes no pixel, no word of the report, and nothing on the sheet or in its key.
4. Long waves travel faster than short ones, so a wake has the angle and the spacing of a real one.
5. A boat is at each of its waypoints at the time that I gave. Between two, its bow stays within one boat length of the straight line that joins them, or within a tenth of the shorter of that line and the one before it, if that's more. After a wait, it stays within one boat length.
6. A boat reverses only where my course turns by more than 120 degrees, measured between the straight lines into and out of a waypoint, or before and after a wait. Everywhere else its track has no corner.
7. A mistake in my scene is pointed out, and never drawn as something else. A scene with a leg of over 50 m/s or a repeated name is refused, whatever the moment shown, and nothing is saved. My scene file is never overwritten.
8. A drift turns no hull and makes no wave, and in every other rule it counts as a wait. It's a leg that's both shorter than a tenth of the boat's length and slower than 0.2 m/s, along its straight line. The boat slides steadily along that line. Each leg is judged alone, however many drifts come in a row.
9. No wave passes through land. Water that land shuts off from a boat gets nothing from it, in the picture or the report. A train reaches a place directly only if the straight line from where it was shed touches no land.
10. A train bounces once off a side, and arrives as it would from the mirror image of where it was shed, times the piece's `reflect`. The bounce is on the side itself, and the way there and onward is otherwise clear. Where sides meet, or lie along each other within 0.1 mm, it bounces once, by the larger `reflect`.
11. No boat is ever drawn or reported on after it has run aground, which is when the line from its bow to its stern first touches land, waits and drifts included. What it would hit after the report's end is no mistake.
12. `--until` changes no pixel of the picture, in either kind of file. Only the colors of the names over it may differ.
13. The report and the chart always cover the same time and blame the same boats.
14. Shelter never adds. Where a boat's direct waves at a mooring have a greater height than its waves would have there with no land, they're scaled down to that height, in the report and the chart. Its echoes are then added, unscaled. So where no land reflects, no height is greater than with no land.
15. In open water, a straight, steady run with no drifts gives the same heights, to 15 percent or a millimeter, however many waypoints it has. There are two exceptions. One is a report that ends while a wave is still rising, for a boat that doesn't set off slowly: its last sample's time depends on the waypoints, and the heights can differ by half or more. The other is a report that ends within sqrt(length / g) / 2 seconds of the start, since a step's trains aren't shed until it ends.
16. A hull never jumps, except to its first move. Apart from the grazes that README.md allows, a boat that's refused as aground at one moment is refused at every later one.
17. A sheet is one file that opens in librsvg, with its default limits, and in a browser, at any size up to at least 7016 by 4961. It has the bare picture's pixels, and shows no seam at any zoom.

## Other rules
- The report's end is `--until`, or else the moment shown. A mooring's record stops there, so waves still on their way aren't counted. Boats go on until then, and one that sets out after the moment shown counts like any other.
- An `--until` that's earlier than the moment shown is refused, and one that's equal to it does nothing.
- The chart spans only the times when some listed boat's waves were recorded. With a later `--until`, each strip has an upright mark at the moment shown, if that's within those times, ends included. A moment before or after them gets none. The words that say what it is are beside the chart's heading. The scale's caption gives the moment shown.
- Heights are sampled. Beside a track they're good to about 5 percent, and right under a boat to about 15, so README.md has to warn of close calls.
- A leg is slow if it's under about 0.24 × sqrt(g × length), which is 4 m/s for a 30 m boat. It sheds trains as often as one at that speed.
- Heights are compared in whole millimeters, as they're printed. In a tie, the name that sorts first is blamed, and the report names the others as tied.
- The water is deep and still, right up to the shore. Only land shelters or reflects, and hulls don't.
- Foam is sheltered as waves are, and doesn't bounce. Hulls, their shadows and buoys are drawn whole, over any land.
- A corner that's written twice in a row counts once.
- A mistake in the land, or a mooring that's too near it, is refused whatever the moment shown. If several boats have run aground, the first to touch is named.
- A boat appears at its first waypoint's time, already under way, and stays at its last waypoint afterward. Starting, stopping and sudden changes of speed send out rings.
- A boat that reverses goes astern until its hull swings around. It keeps its heading for as long as its track is within 1 degree of dead astern. That's measured from the hull as it lies, so small bends add up, and a hull that's swinging around pauses if its track curves through dead astern.
- Where a course lies on the map, which way it faces and when it starts make no difference to its wake.
- A boat that swings wide goes a little faster on that leg, so as to be on time.
- In a turn of less than about half a boat's length in radius, the stern skids outward so that the bow still leads, however short the turn is. Land that it sweeps is hit.
- A boat that waits sheds nothing, and a move of under 1e-100 m counts as a wait. If its course begins with a wait, it points along its `heading`, or else east, until it moves. A `heading` is 0 to 360 degrees, and does nothing if the course begins with a move. The hull turns to its first move at once, about its bow, and only where it lay and where it then points are checked for grounding.
- A leg that's written just on a limit counts as on it, however its numbers are rounded as they're read.
- A wave height is for one boat alone, with its echoes, from its highest crest to its lowest trough in the whole record. Boats under 5 mm aren't listed or charted.
- Direct waves are scaled by one factor for the whole record, from the two heights at the report's end. So a later end can change how high the chart shows the earlier waves.
- Waves fade out completely in 100 × sqrt(length / g) seconds, which is about three minutes for a 30 m boat.
- A strip's words are wrapped at spaces, and the strip grows to hold them. A word that's too long for a row is split, with no hyphen. The viewer chooses the font, so rows leave room for a wide one.
- A sheet's height is rounded up to a whole pixel.
- A name that can fit in the picture shows whole, in the common fonts. It goes on whichever side of its place has room for a wide font, and if neither has, it's centered above it, as nearly as the edges allow. Names on the picture itself may overlap.
- The key is in order of name. A boat's color comes from its place in that order among the boats that have set out by the report's end, so it can differ from one run to another. Its name on the picture has that color too. If over twelve have set out, those with a line in the chart take theirs first.
- Slopes are exaggerated so that faint waves show, and a sun above 50 degrees shades as if it were at 50. Waves that are too fine for the pixels are left out of the picture, but not out of the records.
- Any kind of space at a name's end is ignored when names are compared, such as a no-break space. A name is still shown and sorted as it's written.
- A course needs two or more waypoints with rising times. An unknown field is an error.
- The spec gives no limits, so these are only what the arithmetic and memory need: boats of 0.1 to 1,000 m, places within 100,000 km of 0, times within 10 billion seconds of 0, and 16,384 pixels a side. A boat is refused if it would shed over 10 million trains by the report's end, which is about ten days' running for a 30 m boat. The extra trains of slow legs don't count.
