# Notes

## Open questions about the spec
- **Which files does the camera give?** The spec names no format. Shots are binary PGM files, which raw converters write, and the photo is a binary PPM file.
- **How is a shot's shift known?** A PGM file doesn't record it, so the user states it. A shot with the wrong label, or a copy of another shot, can't be told from a scene that moved, and shows up in the map.
- **How far is "around" a pixel that exceeds the threshold?** One pixel, diagonals included. Each point's greens come from only two of the shots, so a change in one shot shows at every other pixel, and one pixel is the least that closes those gaps.
- **What is the threshold?** The user's choice, in the sensor's counts. The default is 2% of the shots' maximum value.

## Rules that must always hold
1. Where nothing moved, my red and blue are exactly what the sensor measured at that point.
2. Where nothing moved, my green is the average of the two readings, with a half rounded up.
3. Color is estimated only at or beside a pixel whose greens differ by more than the threshold, and at the edges that some shot didn't cover. There it always is, and from one shot alone.
4. The map shows exactly the pixels that were estimated.
5. A set with a missing or repeated shift is refused, and a full set is accepted in any order.
6. A run never harms my shots, and one that's refused leaves my earlier photo and map as they were.
