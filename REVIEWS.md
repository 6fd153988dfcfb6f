# Reviews

## 2027-01-08, of c76af8f

**No bug found.**

### What I tried, on the built program
- 1,500 random sets against a model of my own, with every pattern, maximums from 1 to 65535, numbers and curves, copies, odd headers, and `--max-moved` on each side of its line. The photo, map, count and measured curve all matched. So did eight large sets, from 2x800001 to 800003x2, with `STET_CORES` at 1 to 4 and 16, and through pipes.
- 151 megapixels, which gave the same bytes on one core, on four and through pipes, in 1.5 s or less. A curve of 9,000 pairs, a 4.7 GB photo, and a tiny file whose header gives the largest size.
- Names that are very long or aren't UTF-8, links of each kind, devices, outputs that are a shot or each other, outputs fed back as shots, and bad values for `--threshold` and `--max-moved`.
- A shot that's overwritten, cut, extended, replaced or deleted during a run, and a pipe that ends early or stalls for 65 s. A run that's killed and repeated, and one whose draft is removed or whose folder is renamed.
- 500 rounds of four runs at once with the same outputs. Each left a matching photo and map from a run that succeeded.

I didn't try a full disk, a disk that ignores case, or files that the user may not read or write.

### Gaps for the owner to decide
Each of these follows the rules as they're written, but could hurt. I saw them all, and the worst is first. The made-up sets are 100x100 and 12-bit, with noise of ±4.

1. **A reshoot that's refused again keeps the first attempt's map.** Two different sets were refused with the same `--map`. The file still showed the first, so it points at the wrong part of the cloth. The message says so, but the exit code is 3 either way. The ticket says "Do save its map", and NOTES.md has this as its open question. Should the map be replaced?
2. **Movement that leaves the greens agreeing passes even `--max-moved 0`.** Shot 0,0's green is only compared with 1,1's, and 1,0's with 0,1's. A checked cloth with 3-pixel squares that lay 2 pixels aside in both 1,0 and 0,1 gave "0 pixels estimated", with 6,534 of 9,801 pixels wrong. One slip does that if those two are shot last, so should README.md advise an order, such as 0,0 1,0 0,1 1,1? A 20x20 patch that changed only red in one shot passed too, with 100 wrong pixels.
3. **A shift is known only by its label.** Four separate exposures from a sensor that never moved, of one-pixel red stripes on an even green, passed `--max-moved 0` and gave a photo with no stripes. With 0,0 and 1,0 swapped, the stripes changed places. A wrong `--pattern` passed too, with every pixel wrong. SPEC.md's "repeated shift" is caught only as a repeated label or an exact copy. Is that enough?
4. **Measuring a set that moved turns the check off, without a warning.** The same checked cloth, 2 pixels aside in the last two shots, gave `754:12000,2254:12000` for shots whose maximum is 4095. With that curve the set passed `--max-moved 0`, with 6,534 wrong pixels. Should a curve that no 12-bit set could exceed be refused?
5. **A photo can be left beside another set's map.** If there's an earlier photo and no map, a refused set's map is saved beside it. And when I made the second rename fail, the run exited with 1, leaving the new photo beside the old map. Its message named only the map, and didn't say that the earlier photo was gone.
6. **One writer that fills four named pipes in turn hangs the run,** with no message, for shots of 400 KB. A script that captures or converts one shot at a time would do that.
7. **A shot that's overwritten during a run with the same size and modification time isn't noticed.** `cp -p` of such a file gave exit code 0, and a photo whose top was from one exposure and whose bottom was from the other. With a different time it was refused.
