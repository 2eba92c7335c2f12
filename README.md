# swellmap

Turns a flat-colored plan into dots, stripes and grids, for paper that swells where it's black. Neighboring regions get textures that fingers can tell apart, with a clear gutter between them.

    stet build -o tmp/swellmap
    tmp/swellmap examples/station/plan.png \
      --legend examples/station/legend.csv \
      --confusable examples/station/confusable.csv \
      --width 270 --out tmp/station

That makes a map 270 mm wide, and saves four files. **Print the two pictures at actual size,** since fitting them to the page changes the textures and the braille.

| File | What it holds |
|-|-|
| map.png | The map |
| key.png | A sample of each texture, with its name in braille |
| too-small.csv | Each region that's too small to feel, and each part of one that's too thin to feel or that the gutter erases: where it is in the plan's pixels, the largest square of texture that's left in it, and the square that it needs. Then come a line's lost parts and narrow openings, and the regions that a mark covers |
| report.txt | The sheets' sizes, the key in words, and any warnings. It's also printed |

The other options are `--dpi` (300), `--gutter` (2 mm), `--line-width` (1.5 mm) and `--min-patch` (6 mm), which is the side of the smallest square of texture that your reader can feel. `--mark X,Y` shows where the vendor stands. Each option can be given only once, so put all of your confusable textures in one table.

It exits with 0 when the files are saved, and with 1 if they're saved but there's a conflict, a color that isn't in the legend, some of a `line` that was read as an edge, or a narrow opening. 2 means a mistake in an input, and 3 that the files couldn't be saved.

**What the list leaves out, and adds.** A name's *felt square* is the smallest that can be felt in its texture, with its gutter. With the usual options, that's about 3.6 mm for a solid wall, and from 8 to 12 mm for the rest. A thin part isn't listed where it's within half a felt square of a roomy part of its name, so a bridge that's no longer than one square can be missed. So can a piece of erased wall up to about 4 mm long, between thick walls, which prints as an opening. The tip of a sharp corner may be listed, though the room is large.

## Walls as raised lines

The gutter erases a thin wall. To print it as a line that a finger can follow, give it the texture `line` in the legend:

    color,name,texture
    white,Aisle,blank
    black,Wall,line
    #4caf50,Shops,

Draw it at least three pixels thick, so that it isn't read as a smoothed edge. However thin that is on paper, it prints at least `--line-width` wide, which can be from 0.5 to 5 mm. The key shows a bar of that width. The line and half a gutter on each side make a *strip*, which is taken from its neighbors. Conflicts and sizes go by what's left of them, and too-small.csv gets two more kinds of row:

    name,left,top,width,height,patch_mm,needed_mm
    Shops,124,94,176,12,0.00,6.00
    Opening in Wall,100,94,200,12,1.43,3.00

- **A lost part** is a region that the strip takes whole, or a part that it takes more than about 5 mm from the rest of its name, with the usual options.
- **A narrow opening** is a doorway or a passage that may print under 3 mm, and so feel like wall. It's also a warning: "Narrow openings in Wall: 1."

NOTES.md has the exact rules. These are the limits:

- **A line prints thicker than it's drawn,** by about `--line-width`, so a wall of 1 mm prints at 2.5 mm and a doorway loses 1.5 mm. A slanted one is thicker still.
- **The sheet's edge cuts it.** A wall along the plan's edge can be half as wide, so leave a border.
- **Lettering in its color is raised too,** and the spaces between letters are listed as openings. Remove it, or give the walls a color of their own.
- Two sides that the line joins within about 9 mm, with the usual options, count as a corner and not an opening. So the door of a tiny closet can close without a warning. Nor is a gap between the line and another name, or the sheet's edge, an opening.
- An A3 market at 1200 dpi takes about 80 ms with its walls as a line. Slanted walls that run close together are much slower. That sheet takes half a minute and 1.5 GB if it's hatched all over in the line's color.

## Where the vendor stands

`--mark X,Y` prints a disc at that pixel of the plan, counted from 0,0 at the top left, as in too-small.csv. This one is on the station's lottery stand:

    tmp/swellmap examples/station/plan.png \
      --legend examples/station/legend.csv \
      --confusable examples/station/confusable.csv \
      --width 270 --mark 540,450 --out tmp/station

The disc is 6 mm across at every scale. It's in a white *clearing*, which is its square and a whole gutter on every side, or about 10 mm with the usual options. The rest of the map is as it would be without the mark. The key ends with the same disc, labeled "you are here", so no name in the legend can have those words in braille.

- **A mark is refused,** with exit code 2 and nothing saved, if it's outside the plan, if its disc would run off the sheet, or if its clearing would erase a black dot of a `line` or of `solid`. With the usual options, keep it about 3 mm from the sheet's edge, and 5 mm from a line or a solid wall as it prints.
- **A region that the clearing covers** is listed last in too-small.csv, with a patch of 0.00. That's one that isn't blank, and was large enough to feel until the clearing took too much of it. Move the mark to its side, or print a larger map.
- **A small region or narrow part** keeps its patch in the list only if the clearing leaves a square of that size in it. Otherwise its patch is 0.00. A blank name's rows don't change.
- **The clearing can cut through a large patterned region without a warning,** so look at what's around the disc.

## What you supply

**The plan** is any PNG. The plan and the map can each be up to 65,535 pixels on a side. An A3 plan at 1200 dpi takes about 30 ms on four cores, and 16 MB, since the work goes by its edges and not by its pixels. That's so for a flat-colored PNG with 8 bits a channel. One that's interlaced, grainy or in a rarer format is unpacked whole, which for that plan in RGB takes half a second or more, and 3 bytes a pixel.

A plan whose eXIf chunk says to show it mirrored or turned is refused, since the map would be the wrong way round. Export it again, without an orientation. One that's recorded anywhere else in the file, as in XMP, isn't noticed.

Its edges may be smoothed. **Draw a line at least three pixels thick.** If it's in a mix of the colors beside it, and is one pixel thick or two at a slant, it's read as an edge. A gray line between a black wall and a white aisle, for example, becomes wall or aisle, and the report counts its pixels as rough matches. Where a smoothed wall meets a real gray street, a few specks of street may still be listed as too small.

If those pixels are in a color of the name whose texture is `line`, it's also a warning:

    Read as an edge, not as Fence: 400 pixels, starting at pixel 0,100.

**A smoothed line that's thinner than three pixels can still vanish unwarned,** since none of its pixels need be within 12 of its own color. And a real edge that happens to have the line's color gets the warning too, so give the line a color that's no mix of the others.

A thin line in a color that the legend lacks is a warning, unless it could be a blend of what's within two pixels of it. Between two names, a line up to two pixels thick is still read as an edge if it's within 48 in RGB of a mix of their colors, as any gray or a dull pink is between white and black. Beside three or more names, or one name that has several colors, it's enough for its red, green and blue each to be within 12 of the range that those colors span.

**The legend** is a CSV file. The last two columns are optional.

    color,name,texture,braille
    white,Concourse,blank,
    #202020,Wall,solid,
    #4caf50,Shops,,
    orange,Café,,caf⠮

- Each name gets a texture to itself, and there can be 16 names. Rows with the same name share one.
- Leave `texture` empty to have a pattern chosen. `blank`, `solid` and `line` are used only if you ask.
- Labels are uncontracted English braille, without capital signs. For accents, contractions or another language, write the label under `braille`, where Unicode braille patterns are printed as they are.

**The table of confusable textures** is a CSV file with no header. Any two textures on one row are confusable, and `#` starts a comment.

    dots_fine,dots_coarse,dots_sparse
    grid_fine,crosshatch

| Textures | Spacing |
|-|-|
| dots_fine, horizontal_fine, vertical_fine, rising_fine, falling_fine | 2.5 mm |
| grid_fine | 3 mm |
| crosshatch | 4 mm |
| dots_coarse, dots_sparse, horizontal_coarse, vertical_coarse, rising_coarse, falling_coarse, grid_coarse | 5 mm |
| blank, solid, line | |

## How it's checked

    stet prove --thorough && stet test --thorough --scripts

The claims compare the fast code with a *plain version*, which follows the rules a pixel at a time. Start with src/promises.stet, and `convert` in src/conversion.stet.

The proofs start once your options, legend and table have been read, and end before the files are written. Each is about a run that finishes. That the program doesn't crash, or refuse a good input, is only tested.

**Proved, once each pixel of the plan has its name.** A thin line that was read as a smoothed edge is gone by then. If there's a `line`, its whole strip counts as its name.
- **The map.** Every dot is the plain version's, at every scale, gutter and resolution. It's black just when its texture is black there and it's outside the gutter. In a line's strip only the line is black, and in a mark's clearing only the disc.
- **The line.** Each of its pixels prints as a black square at least `--line-width` wide. The sheet's edge may cut that square, but never all of it, and a mark's clearing takes none of it.
- **The mark.** Its disc is whole, and 6 mm across to the nearest dot, on the map and in the key. On the map, it's at the pixel that you gave, and at least `--gutter` from any other black dot. Its clearing takes no black dot of `solid`.
- **The gutter.** Black dots of two names always have at least `--gutter` between them, across or down, even if one is the line.
- **Spacing.** Each pattern repeats at its spacing, to the nearest dot, whatever the scale. A diagonal one repeats along a row at its spacing times the square root of 2. That the program has the spacings in the table above is only tested.
- **Conflicts.** Two names conflict just when a row of your table has both their textures, and somewhere they're closer than the side of solid's felt square. That's a gutter and 1.5 mm, rounded up to the plan's pixels, and it doesn't matter what lies between them. Names that are further apart never conflict, even if the walls between them are all erased. Each conflict adds a warning.
- **The key** has a sample of each texture but blank, in the legend's order, drawn just as on the map. A line's is a bar of `--line-width`, rounded up to dots. A mark's disc comes last. That each sample has the right label is only tested.
- **The sheets** have exactly the dots that their width and height call for, and compressing them changes none. That's by our own reading of zlib's standards, in src/deflate_rules.stet, so two other libraries also read them back in tests.

**Proved of too-small.csv.** These go by the map *without its mark*. Finding the regions that a mark covers and the patches that it erases is only tested, as are the order of the rows and their two sizes in millimeters. A line's strip is never listed as small, thin or erased.
- **Small regions.** A region is listed as small, in its right place, just when no felt square fits in it. Where one fits, the gutter really leaves the patch that it needs on paper. That's `--min-patch` or twice its spacing, whichever is more, or 1.5 mm if it's solid.
- **Thin and erased parts** are listed in the same way, by the rules in NOTES.md. So a pixel is in a listed place if no felt square of its name comes within half that square's side of it. It's also in one if the gutter leaves nothing of its name within about two gutters of it, rounded up to a multiple of four of the plan's pixels.
- **Lost parts and narrow openings** are all listed in their right places, by the rules in NOTES.md. So if two sides of the line face each other, aren't joined nearby and print under 3 mm apart, what's between them is in a listed place. Any opening adds a warning.
- **No row is made up.** Each is one of those, or a region that the mark covers.

**Proved a step at a time, in reading the plan.** Passing each step's result to the next is only tested.
- When a flat-colored PNG is unpacked, its repeated bytes are copied rightly, and its checksum is worked out rightly. It's then cut into bands, for the cores to share, and each band has the right rows.
- In any PNG, each row's filter is undone as the standard says.
- Each pixel gets the name that the rules in NOTES.md give it, smoothed edges and all, and the same one as if there were no bands. There's a "Not in the legend" warning just when those rules call for one. There's a "Read as an edge" warning just when a pixel in the line's color gets another name. Its count and its first pixel are only tested.

**Checked on every run**
- No two names get the same texture, and `line` goes just to the name that asked for it.
- The decoding of a plan's bits isn't proved, so its bytes have to match the file's checksum. If they don't, Stet's own library reads the file instead, and has the last word.
- Every band arrives, in order.
- Each block of a sheet's stream has complete codes, with one for each symbol that it uses.
- Every dot is pure black or white, because a sheet has only one bit for each.

**Only tested**
- The whole built program gives the map, report and list of small regions that test/plain.py works out from the rules alone. That's tried on an A3 market at 300 and 1200 dpi, and on smoothed plans from a quarter of their size to eight times it, at real gutters, and packed with every filter and each of zlib's strategies. Both are also tried with a line, and the smoothed plans with marks. The market's choice of textures and its key are only compared with earlier answers.
- Each step also matches the plain version in src/plain.tests, on generated plans.
- A smoothed edge that is one pixel thick, with only two regions near it, leaves just those two. Other thin lines in the legend's colors are kept.
- PNG's chunks, pixel formats and interlacing, a plan's orientation, and the resolution that's saved with a sheet.
- Reading the options, the legend and the table.
- A mark is refused only if it can't be placed, or a name has its words in braille.
- The search keeps the textures that you chose, and finds the fewest conflicts or says that it was cut short. It gives the same answer as the plain one in src/plain_search.tests.
- The key's braille, the outline of a blank sample, and that a line's bar is centered.
- The words and numbers in report.txt and too-small.csv, and the exit code.
- A crash, a failing disk or a second run never leaves a map beside another run's key or report.

Nothing has been tried on real swell paper yet.
