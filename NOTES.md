# Notes

## Open questions about the spec
- **Which files does the camera give?** The spec names no format. Shots are binary PGM files, which raw converters write, and the photo is a binary PPM file.
- **How is a shot's shift known?** A PGM file doesn't record it, so the user states it. A shot with the wrong label, or a copy of another shot, isn't refused. Where it makes the greens disagree, it's treated as movement.
- **How far is "around" a pixel that exceeds the threshold?** One pixel, diagonals included. Each point's greens come from only two of the shots, so a change in one shot shows at every other pixel, and one pixel is the least that closes those gaps.
- **What is the threshold?** The user's choice, in the sensor's counts. The default is 2% of the shots' maximum value.

## Rules that must always hold
1. Where nothing moved, my red and blue are exactly what the sensor measured at that point.
2. Where nothing moved, my green is the average of the two readings, with a half rounded up.
3. Color is estimated only at or beside a pixel whose greens differ by more than the threshold, and at the edges that some shot didn't cover. There it always is, and from one shot alone.
4. The map shows exactly the pixels that were estimated.
5. A set with a missing or repeated shift is refused, and a full set is accepted in any order.
6. A run never harms my shots, and one that's refused leaves my earlier photo and map as they were.

## Other rules
- The four shots must agree in width, height and maximum value. A side is from 2 to 2,147,483,647 pixels.
- A shot is refused if it's cut short, has anything after its last row, or has a sample above its maximum.
- A shot is refused if its file's size or modification time changes while it's read. One that's renamed, deleted or replaced by a new file is read as it was when the run opened it.
- Of several faults in the shots' rows, the one nearest the top is reported, however many cores are used.
- One file given for two shifts is refused, even through a link. So are outputs that are a shot or each other. If only the disk knows that a new photo's name is also the map's, as when it ignores case, the run is refused as busy, or else that photo is kept and no map is written.
- The default threshold is rounded down.
- Only greens are compared, so movement that changes just red or blue isn't seen.
- The top row and the left column are gray in the map even beside movement, and aren't in the printed count.
- An estimate at a border mirrors the shot across it.
- The outputs have to be ordinary files. Both are written in full, and then the photo replaces its old file, and then the map. A crash or a disk error between those two steps can leave the new photo beside the old map.
- A run is refused as busy while another is writing one of its outputs.
- An output is written under a hidden name beside its file. When the shots are ordinary files, that takes its full size on the disk from the start. A run that's killed leaves it there until the next run with that output, which is refused if it can't remove it. So a shot or an output whose file has such a name, as in `.photo.ppm.0123456789abcdef.saving~`, is refused, or it could be removed too.
