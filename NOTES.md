# Notes

## Open questions
- **Which lines count at a wait?** The turn there is taken between the lines before and after the wait, and is a smooth curve unless it's over 120 degrees. For the limit on straying, the wait itself is taken as "the line before", so after a wait the bow stays within one boat length of its line.

## Rules that must always hold
1. A boat makes no waves from parts of its course that it hasn't reached yet.
2. Each mooring is blamed on the boat with the largest wave height there, or on none if no boat's waves there reach 5 mm.
3. Reordering the boats in the input changes no pixel, and no word of the report.
4. Long waves travel faster than short ones, so a wake has the angle and the spacing of a real one.
5. A boat is at each of its waypoints at the time that I gave. Between two, its bow stays within one boat length of the straight line that joins them, or within a tenth of the shorter of that line and the one before it, if that's more.
6. A boat reverses only where my course turns by more than 120 degrees, measured between the straight lines into and out of a waypoint. Everywhere else its track has no corner.
7. A mistake in my scene is pointed out, and never drawn as something else. My scene file is never overwritten.

## Other rules
- A mooring's record stops at the moment shown, so waves still on their way aren't counted.
- Heights are compared in whole millimeters, as they're printed. In a tie, the name that sorts first is blamed, and the report names the others as tied.
- The water is deep, still and open. Nothing reflects a wave.
- A boat appears at its first waypoint's time, already under way, and stays at its last waypoint afterward. Starting, stopping and sudden changes of speed send out rings.
- A boat that reverses goes astern until its hull swings around. If it backs along the line of its hull, to within a millionth of a radian, it stays astern all the way.
- A boat that swings wide goes a little faster on that leg, so as to be on time.
- In a turn of less than about half a boat's length in radius, the stern skids outward so that the bow still leads.
- A boat that waits sheds nothing, and a move of under 1e-100 m counts as a wait. If its course begins with a wait, it points east until it moves.
- A wave height is for one boat alone, from its highest crest to its lowest trough in the whole record. Boats under 5 mm aren't listed or charted.
- Waves fade out completely in 100 × sqrt(length / g) seconds, which is about three minutes for a 30 m boat.
- Slopes are exaggerated so that faint waves show, and a sun above 50 degrees shades as if it were at 50. Waves that are too fine for the pixels are left out of the picture, but not out of the records.
- Boats need different names, and a course needs two or more waypoints with rising times. An unknown field is an error.
- The spec gives no limits, so these are only what the arithmetic and memory need: boats of 0.1 to 1,000 m, places within 100,000 km of 0, times within 10 billion seconds of 0, and 16,384 pixels a side. A boat is refused if it would shed over 10 million trains by the moment shown, which is about ten days' running for a 30 m boat.
