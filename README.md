# swellmap

swellmap turns a flat-colored plan of a station or a market into a map that a blind person can read by touch. A mobility instructor prints the map on swell paper, which rises wherever it's black.

Each kind of place gets a texture, such as dots, stripes or a grid. Neighbors get textures that fingers can tell apart, and a clear gap between them, which is called the *gutter*.

## Making a map

Run these commands in this folder. They build the program, and make a map of the example station that's 270 mm wide.

    stet build -o tmp/swellmap
    tmp/swellmap examples/station/plan.png \
      --legend examples/station/legend.csv \
      --confusable examples/station/confusable.csv \
      --width 270 --out tmp/station

The program saves four files in tmp/station. **Print the two pictures at actual size,** since fitting them to the page changes the textures and the braille.

- **map.png** is the map.
- **key.png** has a sample of each texture, with its name in braille.
- **report.txt** gives the sheets' sizes, the key in words, and any warnings. It's also printed on the screen.
- **too-small.csv** lists the places that are too small or too thin to feel. They're still drawn.

A row of too-small.csv says where the place is in the plan's pixels, counted from 0,0 at the top left. It then gives the place's *patch*, which is the side of the largest square of texture that the gutter leaves in it, and the patch that it needs. The station's first row is a ticket office:

    name,left,top,width,height,patch_mm,needed_mm
    Ticket office,520,206,40,24,3.89,10.00

A solid wall needs a patch of 1.5 mm. Any other place needs `--min-patch` or twice its texture's spacing, whichever is more. To mend a row, draw the place larger or print a larger map.

You can add these options. Every option can be given only once.

| Option | What it sets | Default |
|-|-|-|
| `--dpi` | The printer's resolution | 300 |
| `--gutter` | The gap between neighbors | 2 mm |
| `--min-patch` | The smallest patch that your reader can feel | 6 mm |
| `--line-width` | The least width of a raised line, from 0.5 to 5 mm | 1.5 mm |
| `--mark X,Y` | The pixel where the reader stands | |

The exit code is 0 if the files were saved with no warning, and 1 if they were saved with one. The warnings are about confusable textures that touch, colors that aren't in the legend, and raised lines. The code is 2 if an input has a mistake, and 3 if the files couldn't be saved.

## What you supply

**The plan** is a PNG picture in which each kind of place has a flat color. Its edges may be smoothed. Draw everything at least three pixels thick, so that it isn't taken for a smoothed edge.

**The legend** is a CSV file that gives each color a name. The last two columns are optional.

    color,name,texture,braille
    white,Concourse,blank,
    #202020,Wall,solid,
    #4caf50,Shops,,
    orange,Café,,caf⠮

- Each name gets a texture to itself. Rows with the same name share one.
- Leave `texture` empty to have a pattern chosen. `blank`, `solid` and `line` are used only if you ask for them.
- The key's labels are uncontracted English braille, without capital signs. For accents, contractions or another language, write the label under `braille`, where Unicode braille patterns are printed as they are.

**The table of confusable textures** is a CSV file with no header. Your reader could confuse any two textures on one row, so the program tries to keep them apart. If two of them touch, the report calls that a *conflict*. A `#` starts a comment.

    dots_fine,dots_coarse,dots_sparse
    grid_fine,crosshatch

These are the textures. Each has the same spacing on paper at every scale.

| Textures | Spacing |
|-|-|
| dots_fine, horizontal_fine, vertical_fine, rising_fine, falling_fine | 2.5 mm |
| grid_fine | 3 mm |
| crosshatch | 4 mm |
| dots_coarse, dots_sparse, horizontal_coarse, vertical_coarse, rising_coarse, falling_coarse, grid_coarse | 5 mm |
| blank, solid, line | |

## Walls as raised lines

The gutter erases a thin wall. To print it as a line that a finger can follow, give it the texture `line` in the legend:

    color,name,texture
    white,Aisle,blank
    black,Wall,line
    #4caf50,Shops,

However thin the wall would be on paper, it prints at least `--line-width` wide. The line and half a gutter on each side make a *strip*, which is taken from its neighbors. Conflicts and sizes go by what's left of them, and too-small.csv gets two more kinds of row:

    Shops,124,94,176,12,0.00,6.00
    Opening in Wall,100,94,200,12,1.43,3.00

The first is a *lost part*. That's a region that the strip takes whole, or a part that it takes more than about 5 mm from the rest of its name, with the default options. The second is a *narrow opening*, which is a doorway or a passage that may print under 3 mm, and so feel like wall.

A narrow opening is also a warning. So is any pixel in the line's color that's taken for a smoothed edge, since that leaves a gap in the line.

## Marking where the reader stands

`--mark X,Y` prints a disc at that pixel of the plan. This one is on the station's lottery stand:

    tmp/swellmap examples/station/plan.png \
      --legend examples/station/legend.csv \
      --confusable examples/station/confusable.csv \
      --width 270 --mark 540,450 --out tmp/station

The disc is 6 mm across. It's in a white *clearing*, which is its square and a whole gutter on every side. The mark changes no other dot of the map, and no warning. The key ends with the same disc, labeled "you are here", so no name in the legend can have those words in braille.

A mark is refused, and nothing is saved, if it's outside the plan, if its disc would run off the sheet, or if its clearing would take a black dot of a `line` or of `solid`. With the default options, keep it about 3 mm from the sheet's edge, and 5 mm from a wall as it prints.

If the clearing leaves too little of a region to feel, too-small.csv lists it with a patch of 0.00. Move the mark to its side, or print a larger map. A place that was already too small also gets 0.00 if the clearing leaves no square of its patch. Neither happens to a blank name.

## Limits

Nothing has been tried on real swell paper yet. The distances here are for the default options, and NOTES.md has the exact rules.

**Inputs and output**
- A legend can have 16 names. The plan and the map can each be up to 65,535 pixels on a side.
- A plan whose eXIf chunk says to mirror or turn it is refused, so export it again without an orientation. One that's recorded anywhere else in the file, as in XMP, isn't noticed.
- The exit code is 101 if the report can't be printed.

**Colors,** whose distances are measured in RGB from 0 to 255
- A color within 12 of one in the legend takes its name without a word, so #f8f9fa land merges with a white street. Naming it in the legend parts them.
- Anything that's one pixel thick, or two at a slant, is read as an edge if its color is a mix of those beside it. That's so however wide it prints, even 20 mm. A gray row between a black wall and a white aisle becomes wall or aisle, and the report only counts its pixels as rough matches.
- Where a smoothed wall meets a real gray street, a few specks of street may be listed as too small.
- A thin line in a color that the legend lacks gets no warning if it could be a blend of what's within two pixels of it. Between two names, it can be two pixels thick and within 48 of a mix, as any gray or a dull pink is between white and black.
- Beside three or more names, or a name with several colors, it's enough for that line's red, green and blue each to be within 12 of the range that those colors span. Beside a name with several colors, it can be four pixels thick and get no warning.

**Thin parts**
- A name's *felt square* is its needed patch and its gutter, which is about 3.6 mm for a solid wall and from 8 to 12 mm for the rest. A thin part isn't listed within half a felt square of a roomy part of its name, so a bridge that's no longer than one square can be missed.
- Up to about 4 mm of thin `solid` wall, between thick walls, can go unlisted. It prints as a gap of about 6 mm.
- The tip of a sharp corner may be listed, though the room is large.

**Raised lines and the mark**
- A line prints thicker than it's drawn, by about `--line-width`, so a wall of 1 mm prints at 2.5 mm and a doorway loses 1.5 mm. A slanted one is thicker still.
- A line along the plan's edge can print half as wide, so leave a border.
- Lettering in the line's color is raised too, and the spaces between letters are listed as openings. Remove it, or give the walls a color of their own.
- A smoothed line that's thinner than three pixels can vanish with no warning, since none of its pixels need be within 12 of its own color. A real edge that happens to have the line's color does get the warning, so give the line a color that's no mix of the others.
- Two sides that the line joins within about 9 mm count as a corner and not an opening, so the door of a tiny closet can close without a warning. A gap between the line and another name, or the sheet's edge, isn't an opening either.
- The mark's clearing can cut through a large patterned region without a warning, so look at what's around the disc.

**Time and memory,** for an A3 plan at 1200 dpi on four cores
- A flat-colored PNG with 8 bits a channel takes about 30 ms and 16 MB, or about 80 ms with its walls as a line.
- A PNG that's interlaced, grainy or in a rarer format is unpacked whole. In RGB, that takes half a second or more, and 3 bytes a pixel.
- Slanted lines that run close together are much slower. A plan that's hatched all over in the line's color takes half a minute and 1.5 GB. Slanted lines have taken up to 53 seconds, and up to 4.5 GB.

## What is proved and what is only tested

    stet prove --thorough && stet test --thorough --scripts

The proofs compare the fast code with a *plain version*, which follows the rules a pixel at a time. To read them, start with src/promises.stet, src/no_harm.stet and `convert` in src/conversion.stet.

**These are proved** of a run that finishes, from when each pixel of the plan has its name until just before the files are written:
- Every dot of the map is the plain version's, and each pattern repeats at its spacing, to the nearest dot, at every scale. Along a row, a diagonal one's spacing is multiplied by the square root of 2.
- Black dots of two names have a whole gutter between them.
- Confusable textures that touch are always a warning.
- The key has a sample of each texture but blank, by the same formula as the map.
- A raised line prints at least `--line-width` wide, except where the sheet's edge cuts it. The mark's disc is whole, and its clearing takes no black dot of the line or of `solid`.
- Every region or part that's too small or too thin, every lost part and every narrow opening is listed in its right place, by the rules in NOTES.md.

Naming the pixels by those rules is proved too, as are some steps of unpacking a PNG. Passing each step's result to the next is only tested.

**These are checked on every run.** No two names get the same texture, `line` and `solid` go just to the names that asked for them, and the plan's bytes match its checksum. If they don't, Stet's own library reads the file instead.

**Everything else is only tested.** That includes reading the inputs, the table of spacings, choosing the textures, the braille and which label goes with which sample, what a mark does to too-small.csv, the order and the millimeters of its rows, the report's words, the exit code, saving the files, and that the program doesn't crash or refuse a good input. The tests in src/command/ run the whole command, and the scripts in test/ compare the built program with test/plain.py.
