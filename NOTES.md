# Notes

## Open questions
- **Should a mooring's record run past the moment of the picture?** It doesn't now: the picture and the report describe the same moment, so waves still on their way aren't counted. A later `--at` counts them.
- **When is a mooring blamed on no boat?** When no boat's waves there reach 5 mm. Lower ones run far ahead of a wake, over water that looks calm.
- **Who is blamed in a tie?** Heights are compared in whole millimeters, as they're printed. The name that sorts first is blamed, and the report names the others as tied.
- **Does the river have banks or a bed?** The spec gives neither, so the water is deep, still and open. Nothing reflects a wave.

## Rules that must always hold
1. A boat makes no waves from parts of its course that it hasn't reached yet.
2. Each mooring is blamed on the boat with the largest wave height there, or on none if no boat's waves there reach 5 mm.
3. Reordering the boats in the input changes no pixel, and no word of the report.
4. Long waves travel faster than short ones, so a wake has the angle and the spacing of a real one.
5. A boat is at each of its waypoints at the time that I gave.
6. A mistake in my scene is pointed out, and never drawn as something else. My scene file is never overwritten.
