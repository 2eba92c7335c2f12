# Notes

## Open questions
There are none.

## Rules that must always hold
1. Every pixel that I print is pure black or white, and is the one that the plain version gives.
2. Regions that touch never get textures that I listed as confusable, unless I'm told. That includes all that are parted by less than a wall that can be felt.
3. However large or small I print the map, a texture has the same spacing on paper, and the mark's disc is whole and as large as in the key.
4. There's a whole, clear gutter wherever two different regions meet, even if one is the line.
5. The key matches the map: each texture means one thing, and feels the same in both.
6. I'm told of every region that's too small to feel, even one that vanishes in print, and of every narrow part, lost part and narrow opening.
7. A smoothed edge never becomes a region or a conflict of its own, and every other thin line is kept. The only exceptions are those under "Colors".
8. I'm warned whenever a pixel in my line's color is given to another name.
9. All of my line is printed, at least `--line-width` wide at every scale, except where the sheet's edge cuts it.
10. A mark never takes a dot from a `solid` wall or a `line`.

## Other rules
A *pixel* is the plan's, and a *dot* is the printer's. Distances are measured across and down.

### Reading the inputs
- An option that's given twice is refused before any input is read, even if its values are the same. A name with the mark's words in braille is refused before the plan is read.
- The table's lines may end in LF, CR LF or CR, and a comment runs to the end of its line, even if it's in quotes. The legend's have to end in LF or CR LF.
- A plan's pixels are taken to be square, whatever resolution its file records. Whatever is transparent shows white.
- A plan's orientation is refused if it's from 2 to 8 in any eXIf chunk. It has to be one unsigned number, of one, two or four bytes, in a whole entry of the record's first directory. The record may begin with JPEG's label, `Exif`. Any other is ignored, and so is a thumbnail's orientation.

### Colors
- Colors are compared by their distance in RGB, and a tie goes to the legend's earlier row. A pixel within 12 of a legend color takes the nearest one, unless it's a smoothed edge.
- A *smoothed edge* is a pixel within 12 of a legend color that's in no two-by-two block of its name, and is within 12 of the straight stretch in RGB between two legend colors. Those belong to two different names, neither its own, and each name has a pixel within two pixels. All pixels are judged at once, by the names that they get from being within 12. A block has to lie inside the plan, and any of a name's colors will do.
- A smoothed edge, or a pixel that's within 12 of no legend color, is a *rough match*, and lends no name to its neighbors. If it could be a *blend* of the names within two pixels, it takes the nearest of their colors. That's so if its red, green and blue are each within 12 of the range that those colors span, and, where they belong to exactly two names, it's also within 48 of the straight stretch in RGB between some two of them, which may be of one name. The rest take the nearest in the whole legend, with the "Not in the legend" warning.
- So rule 7 has three exceptions. A smoothed pixel within two pixels of a real region of its own name may take that name back, and become a speck that's listed and can conflict. One that can't be a blend, as where its neighbors are smoothed too, keeps its name, with the warning. And a thin line in a color that the legend lacks isn't kept if it could be a blend.
- A pixel is *misread* if it's within 12 of a legend color, the nearest is one of the line's, and it ends up with another name. It counts even if the line's strip then takes it. The "Read as an edge" warning gives their count and the first of them, row by row.

### Textures, gutters and conflicts
- A *region* is the pixels of one name that are joined side to side. Two colors with one name have no gutter between them, and there's none at the sheet's edge.
- Spacings are rounded to the nearest whole dot, and the gutter up to an even number of dots.
- Two names *touch* when the pixels between them are fewer than the side of solid's felt square, whatever lies between. The choice of textures goes by this too.
- A conflict is reported once for each pair of names. The search for textures stops after a million steps, and keeps its best answer.
- It's enough for the spec's SIMD loops to match each run of one color once, and to work out one repeat of a texture, so long as every dot is the plain version's.

### Small regions and narrow parts
- A name's *felt square* is the smallest upright square of pixels that has the patch that its texture needs inside its gutter, counting a gutter at the sheet's edge too. A region is *small* if no felt square fits in it.
- A pixel is *thin* if no felt square that's all of its name, and inside the plan, comes within half that square's side of it. The half is rounded up to whole pixels.
- A pixel is *erased* if it's more than about one and a half gutters from what the gutter leaves of its name. So a wall that's no wider than the gutter is erased and listed, unless it's a line or a short piece between thick walls.
- A *narrow part* is the thin and the erased pixels of one name that are joined side to side, and is measured like a region. A region that's narrow all over is listed once, but a small one that's narrow only in part has a row for that part too.

### The line
- The *drawn line* is the pixels that are matched to the name whose texture is `line`. A length is rounded up to whole dots and then up to whole pixels. The *spread* is half the pixels of `--line-width`, rounded down. The *reach* is the spread plus the pixels of half the gutter. The *gap* is twice the spread plus the pixels of 3 mm.
- Every pixel within the spread of the drawn line prints black. The *strip* is every pixel within the reach, and the rest of it prints white. For every other rule, the whole strip has the line's name, but it's never listed as too small.
- A pixel that the strip takes from another name is *lost* if the strip takes its whole region as drawn, or if no pixel that's left to its name is within three reaches. Lost pixels of one name that are joined side to side get a row, with a patch of 0.00 and that name's usual need.
- Two pixels of the drawn line make a *narrow opening* if fewer pixels lie between them than the gap, the upright box that they span has no other pixel of the drawn line, and the drawn line doesn't join them, even by corners, inside that box grown by two gaps on every side.
- The other pixels of all such boxes, joined side to side, make places. Each gets a row that needs 3.00, and the warning counts them. A row's patch is the fewest pixels between any of its pairs, less twice the spread, rounded down to dots and then to millimeters, and never negative.

### The mark
- The *disc* fills a square that's 6 mm on a side, to the nearest dot, and a dot is black if its center is in the circle. Take the dot under the center of the pixel that `--mark` names, or the one to the right or below if that falls between dots. The square starts half its side, rounded down, to the left of that dot and above it.
- The sheet's edge may cut the clearing, but not the square. The clearing may take the gutter of the line or of `solid`, but no black dot, even one under the disc. If it would take both, the message names the line.
- A region is *covered* if it has felt squares, and the clearing leaves none of them the patch that it needs inside its gutter.
- A small region or narrow part is judged in the same way, with its own patch in place of the one that it needs. A row that stands for both a region and its narrow part keeps its patch only if both do. An opening always keeps its patch.

### The key
- The key has every name in the legend, in order, even one that the plan doesn't use. Two names can't have the same words in braille. The mark isn't one of the 16 names.
- A label is wrapped at 24 cells. A longer word is broken between signs, and outside a number if it can be. A number that's carried over gets its number sign again.
- A line's sample is one bar, the sample's full length and `--line-width` thick, rounded up to dots. The mark's disc is at its sample's left edge. Each is centered from top to bottom, with any odd white row below it.

### The report and the files
- too-small.csv lists the small regions, the narrow parts, the lost parts, the narrow openings and then the covered regions. Each kind is in the order of its first pixels, row by row, and all count among the "Regions too small to feel".
- The warnings end the report, in this order: conflicts, a search that was cut short, "Not in the legend", "Read as an edge" and "Narrow openings".
- A run replaces the four files in its folder, unless one is an input. One that fails while saving may leave no map.
