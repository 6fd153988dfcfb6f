# Reviews

## 2027-01-08, of c76af8f

**No bug found.**

### What I tried, on the built program
- 1,500 random sets against a model of my own, with every pattern, maximums from 1 to 65535, numbers and curves, copies, odd headers, and `--max-moved` on each side of its line. The photo, map, count and measured curve all matched. So did eight large sets, from 2x800001 to 800003x2, with `STET_CORES` at 1 to 4 and 16, and through pipes.
- 151 megapixels, which gave the same bytes on one core, on four and through pipes, in 1.5 s or less. A curve of 9,000 pairs, a 4.7 GB photo, and a tiny file whose header gives the largest size.
- Names that are very long or aren't UTF-8, links of each kind, devices, outputs that are a shot or each other, outputs fed back as shots, and bad values for `--threshold` and `--max-moved`.
- A shot that's overwritten, cut, extended, replaced or deleted during a run, and a pipe that ends early or stalls for 65 s. A run that's killed and repeated, and one whose draft is removed or whose folder is renamed.
- 500 rounds of four runs at once with the same outputs. Each left a matching photo and map from a run that succeeded.

I didn't try a full disk, a disk that ignores case, or files that the user may not read or write.

### Gaps for the owner to decide
Each of these follows the rules as they're written, but could hurt. I saw them all, and the worst is first. The made-up sets are 100x100 and 12-bit, with noise of ±4.

1. **A reshoot that's refused again keeps the first attempt's map.** Two different sets were refused with the same `--map`. The file still showed the first, so it points at the wrong part of the cloth. The message says so, but the exit code is 3 either way. The ticket says "Do save its map", and NOTES.md has this as its open question. Should the map be replaced?
2. **Movement that leaves the greens agreeing passes even `--max-moved 0`.** Shot 0,0's green is only compared with 1,1's, and 1,0's with 0,1's. A checked cloth with 3-pixel squares that lay 2 pixels aside in both 1,0 and 0,1 gave "0 pixels estimated", with 6,534 of 9,801 pixels wrong. One slip does that if those two are shot last, so should README.md advise an order, such as 0,0 1,0 0,1 1,1? A 20x20 patch that changed only red in one shot passed too, with 100 wrong pixels.
3. **A shift is known only by its label.** Four separate exposures from a sensor that never moved, of one-pixel red stripes on an even green, passed `--max-moved 0` and gave a photo with no stripes. With 0,0 and 1,0 swapped, the stripes changed places. A wrong `--pattern` passed too, with every pixel wrong. SPEC.md's "repeated shift" is caught only as a repeated label or an exact copy. Is that enough?
4. **Measuring a set that moved turns the check off, without a warning.** The same checked cloth, 2 pixels aside in the last two shots, gave `754:12000,2254:12000` for shots whose maximum is 4095. With that curve the set passed `--max-moved 0`, with 6,534 wrong pixels. Should a curve that no 12-bit set could exceed be refused?
5. **A photo can be left beside another set's map.** If there's an earlier photo and no map, a refused set's map is saved beside it. And when I made the second rename fail, the run exited with 1, leaving the new photo beside the old map. Its message named only the map, and didn't say that the earlier photo was gone.
6. **One writer that fills four named pipes in turn hangs the run,** with no message, for shots of 400 KB. A script that captures or converts one shot at a time would do that.
7. **A shot that's overwritten during a run with the same size and modification time isn't noticed.** `cp -p` of such a file gave exit code 0, and a photo whose top was from one exposure and whose bottom was from the other. With a different time it was refused.

## 2027-01-08, of de40194

**Two bugs found.** Neither gives a wrong pixel.

### Bugs

1. **A run that's refused for permissions has already replaced the earlier photo.**
   - *Input:* README.md's four tiny shots, with `--threshold 2 --out team/photo.ppm --map team/map.pgm`. `team` is a shared folder in which only a file's owner may remove it: it's user 1234's, with my group and mode 3775. The earlier photo is mine. The earlier map is a colleague's that my group may write: user 1235's, with mode 664. As root, set that up with `chown` and `chmod`, and run the program under `setpriv --bounding-set=-all --inh-caps=-all`, so that permissions apply.
   - *Right answer:* both files are saved, or the run is refused and neither changes. Rule 6 says that a refused run leaves the earlier photo and map as they were. The exceptions in NOTES.md are a crash and a disk error, and there was neither.
   - *What it did:* it exited with 1 and `"team/map.pgm": access is denied`, but the earlier photo was gone, and the new one lay beside the old map. Running it again did the same. So did a folder of mode 1777 whose owner also owned the map, with mode 666. With a map of mode 644, it was refused and changed nothing.
2. **One writer that opens all four named pipes before it writes hangs the run, even if it fills them side by side.**
   - *Input:*

         mkfifo a b c d
         (exec 3>a 4>b 5>c 6>d
          printf 'P5 2 2 255 abcd' >&3; printf 'P5 2 2 255 efgh' >&4
          printf 'P5 2 2 255 ijkl' >&5; printf 'P5 2 2 255 mnop' >&6) &
         tmp/main --shot 0,0 a --shot 1,0 b --shot 0,1 c --shot 1,1 d \
           --threshold 2 --out photo.ppm --map map.pgm

   - *Right answer:* `2x2, threshold 2: 1 pixel estimated because of movement`, which it prints if each pipe is given as `<(cat a)`. README.md lets a shot be a pipe, rule 5 accepts a full set, and NOTES.md says that pipes are read side by side. This isn't gap 6 above, as no pipe is ever full.
   - *What it did:* it printed nothing and saved nothing, until I stopped it after 65 s. It also hung, when combining and when measuring, on a writer that opened the four pipes and then sent a row to each in turn, at 100x100 and 1500x1100. That's how a converter with four outputs would work, and `paste a b c d` read the same writer to its end. A writer that opened each pipe only when it had that shot's first row worked, in the order 0,0 1,0 0,1 1,1.

### What else I tried, on the built program
- The vector code for processors without AVX-512, by running under valgrind. On 200 random sets, the photo, map, count and measured curve all matched a model of my own.
- About 3,000 runs with one system call made to fail, as on a full or failing disk, while combining, refusing for movement and measuring. None reported success with a wrong or partial file, and a failed write always left the earlier files. I also tried limits on file size and open files, and a sync and a rename that took 35 s.
- Shots, outputs and folders that can't be read, written or searched, other users' files, odd umasks, hard links, and a working folder that's deleted or isn't UTF-8.
- Paths with `/./` or with `..` after a link, misspelled and repeated options, and closed or full standard streams. Pipes that come a few bytes at a time or whose writer has gone, headers with CRLF or a 50 MB comment, and two images in one file.
- A stuck pixel, a flash that's weak or doesn't fire, and a chart that doesn't span the cloth.

The full disk was injected errors, and not a real one. I didn't try a disk that ignores case.

### More gaps for the owner to decide
These follow the rules as they're written. I saw them all, and the worst is first. The made-up sets are 100x100 and 12-bit.

8. **A curve from a bright chart misses movement in dark cloth, without a warning.** A plain card at level 2000 measured as `2047:176`. With that curve, a cloth with checks of 30 and 120 that lay 2 pixels aside in one shot passed `--max-moved 0`, with "0 pixels estimated". A curve from a full chart flagged all 9,801. README.md says to span the cloth, but nothing checks it. Should a run say when much of the cloth is darker than the chart was?
9. **`--flicker` lets a weak flash print a fine grid on the cloth.** With a curve from `--flicker 4`, and shot 1,1 4% low, a plain cloth passed `--max-moved 0`. Its red averaged 1919 at one pixel of every 2x2, and 2000 at the other three. README.md says that the differences stay in the colors, but not that they look like a weave. Should it?
10. **Exit code 1 doesn't always mean that nothing was saved.** When the last sync of the folder failed, the run said `"map.pgm": the disk is full`, with both outputs already replaced. NOTES.md tells only of an error between the two. Should the message say what was saved?
11. **Giving each attempt's map its own name, as README.md advises, leaves hidden drafts for good.** Three interrupted attempts and then a good one left three drafts of maps, since only a run with the same name removes one. From ordinary files, each has the map's full size.
