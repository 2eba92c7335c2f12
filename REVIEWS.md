# Reviews

## 2027-01-09, after `--mark`

**No bug was found.**

### What was tried
- 30,000 generated plans, with four marks each, against test/plain.py. They went down to one pixel, and to the ends of `--gutter`, `--min-patch` and `--line-width`. Every dot, row, warning and refusal agreed.
- 5,700 PNG files, in every pixel format and filter, interlaced or not. Each gave the same map as its RGB twin. Damaged and cut-short copies were refused or gave that map too, and none panicked.
- The choice of textures against brute force, for three and four names. Odd legends, tables, marks and braille labels.
- Links, pipes, a map as its own plan, an input in the output folder, and three runs at once into one folder. No input was overwritten, and no map was left beside another run's report.
- Dithered, noisy and hatched A3 plans, and one 65,535 pixels square. The slowest took 13 seconds.

### For the owner to decide
README.md or NOTES.md allows each of these, but they could mislead a map's reader. The worst is first. Each exits with 0. Plans other than the station are 400 by 200, at `--width 100`.

1. **A mark opens a `solid` wall.** On the station, `--width 270 --mark 100,198` takes 10 mm out of the wall between the concourse and the platform, and leaves the disc in the gap. The report and the list don't mention it. The same mark is refused if the wall is a `line`. Should it be refused, or a warning, here too?
2. **A `line` that's one pixel thick can vanish whole.** Draw a gray row between a white Aisle and #202020 Tracks, with `gray,Fence,line` in the legend. No fence prints, and the only sign is "Pixels that had only a rough match in the legend: 400." Should it be a warning when the line's own color is read as an edge?
3. **A short, thin piece of `solid` wall prints as a doorway.** A piece 16 pixels long and 6 thick, between walls 40 thick, prints as a gap of 6 mm, and isn't listed.
4. **A small stall that the mark erases keeps its old patch.** With Shops at 185,85, 30 pixels square, and `--mark 200,100`, the map has the disc and no other dot. The row is still `Shops,185,85,30,30,5.41,6.00`, which reads as nearly large enough. A larger stall that's covered gets 0.00. Should this one too?
5. **Some narrow gaps get no warning.** One between the end of a `line` and a `solid` pier, drawn 4 pixels wide, prints at 2.3 mm. A door of 6 pixels in a room of 80 by 32, walled by the line, prints shut, though the room is listed as too small.

### Smaller things
- `--out maps/.` exits with 3 and "an invalid path", though `maps/./` works. A link to the folder that holds it, or to one above, exits with 3 and "access is denied". Other links to folders work.
- If `--mark` is given twice, the first is dropped without a word.
- A `braille` label that's just a blank cell (U+2800) is accepted, so that sample has no label in the key.
- Slanted lines can take more than README.md's 1.5 GB if the plan is printed smaller. An A3 plan at 1200 dpi, with a line at 45 degrees every 236 pixels, took 0.5 GB at `--width 420`, 1.8 GB at 270 and 4.5 GB at 100.
