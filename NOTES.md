# Notes

## Open questions about the spec
None.

## Rules that must always hold
1. Where nothing moved, my red and blue are exactly what the sensor measured at that point.
2. Where nothing moved, my green is the average of the two readings, with a half rounded up.
3. Color is estimated only at or beside a pixel whose greens differ by more than the threshold, and at the edges that some shot didn't cover. There it always is, and from one shot alone. With a curve, the threshold is its value at the smaller of the two greens, so a flat curve is the same as its number.
4. The map shows exactly the pixels that were estimated.
5. A set with a missing or repeated shift is refused, and a full set is accepted in any order, unless rule 7, 8, 9 or 11 refuses it.
6. A run never harms my shots. One that's refused leaves my earlier photo and map as they were, and under rule 7 or 8 it leaves no new file either. If a disk error prevents that, its message says which may have been saved.
7. A set is refused as having a copy if and only if it has no other fault and two of its shots agree in every sample.
8. Shots with a maximum of 65535 are never combined with a threshold that I didn't give.
9. With `--max-moved P`, a set with nothing else wrong is refused for movement if and only if more than P% of its covered points are estimated. It gets no photo. Its map is saved, unless that would replace an earlier one (rule 6).
10. Measuring changes no file, and prints a curve that `--threshold` accepts.
11. `--measure` refuses a set with nothing else wrong if and only if a remaining group's noise is more than half of the maximum.
12. Every answer is the same on any number of cores, and through pipes as from files. One writer may open the pipes and serve them side by side in any order, for shots up to 16,000 pixels wide.

## Other rules

### Shots
- The four shots must agree in width, height and maximum value. A side is from 2 to 2,147,483,647 pixels.
- A shot is refused if it's cut short, has anything after its last row, or has a sample above its maximum, even one that no covered point uses.
- A shot is refused if its file's size or modification time changes while it's read. One that's renamed, deleted or replaced by a new file is read as it was when the run opened it.
- One file given for two shifts is refused as the same file, even through a link.

### Options
- A curve's numbers are digits alone, with no sign or space. Its levels and Ns may be above the shots' maximum, and so may `--black`.
- One pair is a curve too, so its summary says `threshold curve`.
- `--black` and `--flicker` are refused without `--measure` even if they're 0.

### Which refusal comes first
- Of several options that don't belong, one is named, and that comes ahead of a missing output or a bad shift.
- If a shot can't be opened, a fault in an earlier shot's header or first row is reported instead. An earlier pipe gets one second to send those, since its writer may be waiting for the pipe that failed.
- A missing `--threshold` is reported once the four shots are open and their headers agree, so ahead of a copy or a fault in the rows. Opening a shot includes finding one whole row in it.
- Of several faults in the shots' rows, the one nearest the top is reported.
- A copy is known only after the last row, so an output that can't be written is reported ahead of it. Of several copies, the message names the first shot that has a twin, and then its first twin, in the order 0,0 1,0 0,1 1,1.
- Too much movement is known only once both outputs have been written under their hidden names. So an output that can't be written is reported ahead of it, with exit code 1, as is a disk error in saving the refused set's map.
- An output that can be written but not replaced is refused last of all, so a set in which too much moved still exits with 3. If neither output can be replaced, the photo is named.
- Measuring refuses bad shots with the same messages as combining, and in the same order.

### Outputs
- The top row and the left column are gray in the map even beside movement, and aren't in the printed count.
- An estimate at a border mirrors the shot across it.
- The outputs have to be ordinary files, and are refused if they're a shot or each other, even through a link. If only the disk knows that a new photo's name is also the map's, as when it ignores case, the run is refused as busy, or else that photo is kept and no map is written. If too much moved as well, it's the map that's kept. The message says that the kept one may have been saved.
- A run is refused as busy while another is writing one of its outputs.
- When a set is refused for movement, any file that `--map` leads to counts as an earlier map, even an empty one or another refused set's. The exit code is 3 whether or not the map is saved.
- An output "may have been saved" once the run has tried to rename it into place, even if the system said that the rename failed, as a network disk can say so wrongly.
- When the shots are ordinary files, an output's hidden draft takes its full size on the disk from the start. A run is refused if it can't remove the draft that a killed run left.
- A shot or an output whose file is named like a draft is refused, even when measuring, or it could be removed too.
- If the summary line can't be printed, the exit code is 101, though both outputs are saved. It's 101 too if a measured curve can't be printed.
