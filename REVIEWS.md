# Reviews

## 2027-01-09, after `--mark`

**No bug was found.**

### What was tried
- 30,000 generated plans, with four marks each, against test/plain.py. They went down to one pixel, and to the ends of `--gutter`, `--min-patch` and `--line-width`. Every dot, row, warning and refusal agreed.
- 5,700 PNG files, in every pixel format and filter, interlaced or not. Each gave the same map as its RGB twin. Damaged and cut-short copies were refused or gave that map too, and none panicked.
- The choice of textures against brute force, for three and four names. Odd legends, tables, marks and braille labels.
- Links, pipes, a map as its own plan, an input in the output folder, and three runs at once into one folder. No input was overwritten, and no map was left beside another run's report.
- Dithered, noisy and hatched A3 plans, and one 65,535 pixels square. The slowest took 13 seconds.

### For the owner to decide
README.md or NOTES.md allows each of these, but they could mislead a map's reader. The worst is first. Each exits with 0. Plans other than the station are 400 by 200, at `--width 100`.

1. **A mark opens a `solid` wall.** On the station, `--width 270 --mark 100,198` takes 10 mm out of the wall between the concourse and the platform, and leaves the disc in the gap. The report and the list don't mention it. The same mark is refused if the wall is a `line`. Should it be refused, or a warning, here too?
2. **A `line` that's one pixel thick can vanish whole.** Draw a gray row between a white Aisle and #202020 Tracks, with `gray,Fence,line` in the legend. No fence prints, and the only sign is "Pixels that had only a rough match in the legend: 400." Should it be a warning when the line's own color is read as an edge?
3. **A short, thin piece of `solid` wall prints as a doorway.** A piece 16 pixels long and 6 thick, between walls 40 thick, prints as a gap of 6 mm, and isn't listed.
4. **A small stall that the mark erases keeps its old patch.** With Shops at 185,85, 30 pixels square, and `--mark 200,100`, the map has the disc and no other dot. The row is still `Shops,185,85,30,30,5.41,6.00`, which reads as nearly large enough. A larger stall that's covered gets 0.00. Should this one too?
5. **Some narrow gaps get no warning.** One between the end of a `line` and a `solid` pier, drawn 4 pixels wide, prints at 2.3 mm. A door of 6 pixels in a room of 80 by 32, walled by the line, prints shut, though the room is listed as too small.

### Smaller things
- `--out maps/.` exits with 3 and "an invalid path", though `maps/./` works. A link to the folder that holds it, or to one above, exits with 3 and "access is denied". Other links to folders work.
- If `--mark` is given twice, the first is dropped without a word.
- A `braille` label that's just a blank cell (U+2800) is accepted, so that sample has no label in the key.
- Slanted lines can take more than README.md's 1.5 GB if the plan is printed smaller. An A3 plan at 1200 dpi, with a line at 45 degrees every 236 pixels, took 0.5 GB at `--width 420`, 1.8 GB at 270 and 4.5 GB at 100.

## 2027-01-09, a second look

**No bug was found.** This review looked where the one above didn't.

### What was tried
- 3,000 PNG files whose streams are valid but unlike zlib's, with the longest codes, empty blocks and chunks, and the farthest copies. Each gave the same map, list and report as its zlib twin.
- 600 long, narrow plans with 16 names, 24 colors, a line and a mark, against test/plain.py. They all agreed.
- The choice of textures for 5 to 16 names, in 2,000 random cases. Every conflict was reported. An exact solver beat no answer that wasn't called cut short, though it ran out of time on 166 of them. In 500 cases, the key's letters and samples were read back from its dots, and were right.
- Legends of up to 1,002 colors, on smoothed A3 plans with and without JPEG grain. The slowest took 1.2 seconds.
- Slanted stairs, tracks, rings and mazes as a `line`, at up to 1200 dpi, and smoothed lines 2 to 3 pixels thick.
- Tables and legends as spreadsheets export them, output files that are symbolic or hard links, a save that fails partway, and one to three cores.

### For the owner to decide
Each of these could mislead a map's reader, and each exits with 0. The worst is first. Plans are 400 by 200, at `--width 100`, unless it says otherwise.

1. **A slanted `line` that's two pixels thick can vanish too.** The legend is `white,Aisle,blank`, `#202020,Tracks,dots_fine` and `gray,Fence,line`. In each row y, pixels 100 + y and 101 + y are gray, with white to their left and #202020 to their right. No fence prints, and there's no warning or row for it, just 400 rough matches. A smoothed stroke of 2 pixels at 45 degrees leaves only a blob at each end. That's NOTES.md's rule, since the gray makes no two-by-two block. But README.md gives the limit as one pixel, and says to "draw it thicker", which isn't enough. Three pixels printed whole at each slant that was tried. Should it be a warning, or should README.md ask for three?
2. **A second `--confusable` drops the first table, and so hides its conflicts.** Put Shops (`dots_fine`) beside Toilets (`dots_coarse`). Give a general table with `dots_fine,dots_coarse`, and then one reader's own with `grid_fine,crosshatch`. No conflict is reported. Should a second table be refused, or added to the first?
3. **On a coarse plan, what's read as an edge can be a whole room.** The plan is 20 by 10, at `--width 400`, with ten columns of `red` Shops, one of `#ff8000` Stairs, and nine of `yellow` Platform. The stairs would be 20 by 200 mm on paper. They're read as an edge, with 10 rough matches and no row. Should a pixel that's large enough to feel ever be an edge?
4. **A pale color that the legend lacks leaves no trace in the report.** Draw a white street on #f8f9fa land, with only `white,Street,dots_fine` in the legend. The land is within 12 of white, so the whole sheet is Street, without even a count of rough matches. Should a large area in such a color be mentioned?
5. **Beside a name with several colors, a missing line can be four pixels thick.** With `white` and `black` both named Aisle, a red line 4 pixels wide on white becomes Aisle, with 800 rough matches and no warning.
6. **A plan's recorded shape and orientation are ignored.** One whose pHYs chunk has pixels twice as tall as they're wide, or whose eXIf chunk says to mirror it, gives the same map as it does without the chunk. So the map is squashed or mirrored. NOTES.md mentions only the first. Should they be warnings?

### Smaller things
- The search was cut short in 250 of the 2,000 cases, and said so. In at least 28 of those, with 11 to 16 names, there was a choice with no conflict, where it gave up to seven.
- A slanted `line` can be slower than README.md's half a minute. An A3 plan at 1200 dpi, with walls every 4 mm one way and every 22 mm the other, turned by 37 degrees, took 53 seconds on four cores at `--width 270`. At 300 dpi it took 2.4.
- If the report can't be printed, as with `>/dev/full`, the exit code is 101, which README.md doesn't list.
- A line break in a name, which a `braille` label allows, splits that name's line in report.txt.
