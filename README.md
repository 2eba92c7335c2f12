# swellmap

Turns a flat-colored plan into dots, stripes and grids, for paper that swells where it's black. Neighboring regions get textures that fingers can tell apart, with a clear gutter between them.

    stet build -o tmp/swellmap
    tmp/swellmap examples/station/plan.png \
      --legend examples/station/legend.csv \
      --confusable examples/station/confusable.csv \
      --width 270 --out tmp/station

That makes a map 270 mm wide, and saves four files. **Print the two pictures at actual size,** since fitting them to the page changes the textures and the braille.

| File | What it holds |
|-|-|
| map.png | The map |
| key.png | A sample of each texture, with its name in braille |
| too-small.csv | Each region that's too small to feel, and each thin wall or passage that the gutter erases: where it is in the plan's pixels, the largest square of texture that's left in it, and the square that it needs |
| report.txt | The sheets' sizes, the key in words, and any warnings. It's also printed |

The other options are `--dpi` (300), `--gutter` (2 mm) and `--min-patch` (6 mm), which is the side of the smallest square of texture that your reader can feel.

It exits with 0 when the files are saved, and with 1 if they're saved but there's a conflict or a color that isn't in the legend. 2 means a mistake in an input, and 3 that the files couldn't be saved.

## What you supply

**The plan** is any PNG. The plan and the map can each be up to 65,535 pixels on a side. An A3 plan at 1200 dpi takes about 20 ms on four cores, and 13 MB, since the work goes by its edges and not by its pixels. That's so for a flat-colored PNG with 8 bits a channel. One that's interlaced, grainy or in a rarer format is unpacked whole, which for that plan in RGB takes half a second or more, and 3 bytes a pixel.

Its edges may be smoothed. **A line one pixel thick, in a mix of the colors beside it, is read as an edge, so draw it thicker.** A gray line between a black wall and a white aisle, for example, becomes wall or aisle, and the report counts its pixels as rough matches. Where a smoothed wall meets a real gray street, a few specks of street may still be listed as too small.

**The legend** is a CSV file. The last two columns are optional.

    color,name,texture,braille
    white,Concourse,blank,
    #202020,Wall,solid,
    #4caf50,Shops,,
    orange,Café,,caf⠮

- Each name gets a texture to itself, so there can be 16 names. Rows with the same name share one.
- Leave `texture` empty to have a pattern chosen. `blank` and `solid` are used only if you ask.
- Labels are uncontracted English braille, without capital signs. For accents, contractions or another language, write the label under `braille`, where Unicode braille patterns are printed as they are.

**The table of confusable textures** is a CSV file with no header. Any two textures on one row are confusable, and `#` starts a comment.

    dots_fine,dots_coarse,dots_sparse
    grid_fine,crosshatch

| Textures | Spacing |
|-|-|
| dots_fine, horizontal_fine, vertical_fine, rising_fine, falling_fine | 2.5 mm |
| grid_fine | 3 mm |
| crosshatch | 4 mm |
| dots_coarse, dots_sparse, horizontal_coarse, vertical_coarse, rising_coarse, falling_coarse, grid_coarse | 5 mm |
| blank, solid | |

## How it's checked

**Proved**
- If two names were found to touch, and a row of your table has both their textures, they're on the list of conflicts, and nothing else is. Reading the table, finding what touches and printing that list are only tested.
- The size check never passes a region whose largest square is no wider on paper than the gutter. Finding and measuring the regions is only tested.

**Checked on every run:** no two names get the same texture. Every dot is pure black or white, because a sheet has only one bit for each.

**Only tested**
- The fast code, which works on runs of pixels, matches the plain version in src/plain.tests, pixel for pixel: colors, textures, gutters, touching and regions.
- A smoothed edge that is one pixel thick, with only two regions near it, leaves just those two. Other thin lines are kept.
- Textures measure the same on paper at every scale, and the key has the map's textures.
- The search finds the fewest conflicts, or says that it was cut short. It gives the same answer as the plain one in src/plain_search.tests.
- A crash, a failing disk or a second run never leaves a map beside another run's key or report.
- PNG reading and writing, and the braille. A plan that's read as runs has the same pixels as when it's unpacked whole, and the sheets' compression is read back by two other libraries.

Nothing has been tried on real swell paper yet.
