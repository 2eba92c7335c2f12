# Notes

## Open questions
There are none.

## Rules that must always hold
1. Every pixel that I print is pure black or white, and is the one that the plain version gives.
2. Regions that touch never get textures that I listed as confusable, unless I'm told. That includes all that are parted by less than a wall that can be felt.
3. A texture has the same spacing on paper, however large or small I print the map.
4. There's a clear gutter wherever two different regions meet.
5. The key matches the map: each texture means one thing, and feels the same in both.
6. I'm told of every region that's too small to feel, even one that vanishes in print, and of every part of one that's thin or erased, by the rules below.
7. A smoothed edge never becomes a region or a conflict of its own, except that a smoothed pixel may take its own name back by the rule for blends. Within two pixels of a real region of that name, it can become a speck that's listed and can conflict. If it can't be a blend, as where the neighbors that made it a mix are smoothed too, it keeps its name, with the "Not in the legend" warning.
8. Every other thin line is kept, and listed if it's too small to feel, unless the legend lacks its color and it could be a blend, by the rule below.
9. All of my line is printed, at least `--line-width` wide at every scale, except where the sheet's edge cuts it.
10. I'm told of every narrow opening and lost part.
11. Every other texture stays a whole gutter from the line.
12. The mark's disc is whole, and the same size on paper at every map scale and in the key.
13. A mark never takes a dot from a `solid` wall or a `line`.
14. I'm warned whenever a pixel in my line's color is given to another name.

## Other rules
- Colors are compared by their distance in RGB, and a tie goes to the legend's earlier row. Whatever is transparent shows white.
- A pixel within 12 of a legend color takes the nearest one, unless it's a smoothed edge. Any other is a rough match, and lends no name to its neighbors. If it could be a blend of the features within two pixels, it takes the nearest of their colors. That's so if its red, green and blue are each within 12 of the range that those colors span, and, where they belong to exactly two names, it's also within 48 of the straight stretch in RGB between some two of them, which may be of one name. The rest take the nearest in the whole legend, with a warning.
- A smoothed edge is a pixel within 12 of a legend color that's in no two-by-two block of its name, and is within 12 of the straight stretch in RGB between two legend colors. Those belong to two different names, neither its own, and each name has a pixel within two pixels, across and down. All pixels are judged at once, by the names that they get from being within 12. A block has to lie inside the plan, and any of a name's colors will do.
- A pixel is *misread* if it's within 12 of a legend color, the nearest is one of the line's, and the two rules above give it another name. It counts even if the line's strip then takes it. With any, a warning gives their count and the first of them, row by row. That comes after "Not in the legend", and before the one for narrow openings.
- Two names touch when the pixels between them, across and down, are fewer than the side of solid's felt square, whatever lies between. The choice of textures goes by this too.
- A wall that's no wider than the gutter is erased, and listed as too small, unless it's a line. A short piece of one between thick walls needn't be listed.
- A region is the pixels of one name that are joined side to side. Two colors with one name have no gutter between them, and there's none at the sheet's edge.
- A region is too small unless an upright square fits inside its gutter, counting a gutter at the sheet's edge too. The square's side is `--min-patch` or twice the texture's spacing, whichever is more, and 1.5 mm for solid. Small regions are still drawn, and don't change the exit code.
- A name's felt square is the smallest upright square of the plan's pixels that isn't too small for its texture. A pixel is thin if no felt square that's all of its name, and inside the plan, comes within half that square's side of it, across and down. The half is rounded up to whole pixels.
- A pixel is erased if it's more than about one and a half gutters from what the gutter leaves of its name.
- A narrow part is the thin and the erased pixels of one name that are joined side to side. Narrow parts are measured like regions and listed after them, and don't change the map or the exit code. A region that's narrow all over is listed once, but a small one that's narrow only in part has a row for that part too.
- The *drawn line* is the pixels that are matched to the name whose texture is `line`. Distances from it are in the plan's pixels, across and down, and a length is rounded up to whole dots and then up to whole pixels. The *spread* is half the pixels of `--line-width`, rounded down. The *reach* is the spread plus the pixels of half the gutter. The *gap* is twice the spread plus the pixels of 3 mm.
- Every pixel within the spread of the drawn line prints black. The *strip* is every pixel within the reach, and the rest of it prints white. For every other rule, the whole strip has the line's name, but it's never listed as too small.
- A pixel that the strip takes from another name is *lost* if the strip takes its whole region as drawn, or if no pixel that's left to its name is within three reaches. Lost pixels of one name that are joined side to side get a row after the narrow parts, with a patch of 0.00 and that name's usual need. They don't change the exit code.
- Two pixels of the drawn line make a *narrow opening* if fewer pixels lie between them than the gap, the upright box that they span has no other pixel of the drawn line, and the drawn line doesn't join them, even by corners, inside that box grown by two gaps on every side.
- The other pixels of all such boxes, joined side to side, make places. Each gets a row after the lost parts, named like `Opening in Wall`, that needs 3.00. Its patch is the fewest pixels between any of its pairs, less twice the spread, rounded down to dots and then to millimeters, and never negative. With any, the report ends with a warning that counts them.
- Lost parts and openings are each in the order of their first pixels, row by row, and count among the "Regions too small to feel".
- The key's sample of a line is one bar, the sample's full length and `--line-width` thick, rounded up to dots. It's centered, with any odd white row below it.
- The mark's *disc* fills a square that's 6 mm on a side, to the nearest dot, and a dot is black if its center is in the circle. Take the dot under the center of the pixel that `--mark` names, or the one to the right or below if that falls between dots. The square starts half its side, rounded down, to the left of that dot and above it.
- The *clearing* is that square, grown by the whole gutter on every side. It's white but for the disc, and the sheet's edge may cut it. The rest of the map, the choice of textures and the warnings are as they'd be without the mark.
- A mark is refused if it's outside the plan, if its square would run off the sheet, or if its clearing would take a black dot of the line or of `solid`, even one under the disc. It may take their gutters. If it would take both, the message names the line.
- A region is *covered* if it has felt squares, and the clearing leaves none of them the patch that it needs inside its gutter. It gets a row after the openings, in the order of first pixels, with a patch of 0.00. That counts among the "Regions too small to feel", and doesn't change the exit code. A blank region is never covered, and a cut through a larger region gets no row.
- A small region or narrow part keeps its patch only if the clearing leaves a square of that size in it, inside its gutter. That's judged as for a covered region, with its patch in place of the one that it needs. Otherwise its patch is 0.00, and the rest of its row and its place in the list are the same. A row that stands for both a region and its narrow part needs a square in each. A blank name's rows, and openings, are as they'd be without the mark.
- The mark is the key's last entry, and isn't one of the 16 names. Its disc is at the sample's left edge and centered, with any odd white row below it. With `--mark`, no name can have the words "you are here" in braille, which is checked before the plan is read.
- It's enough for the spec's SIMD loops to match each run of one color once, and to work out one repeat of a texture, so long as every dot is the plain version's.
- Spacings are rounded to the nearest whole dot, and the gutter up to an even number of dots.
- A conflict is reported once for each pair of names. The search for textures stops after a million steps, and keeps its best answer.
- The key has every name in the legend, in order, even one that the plan doesn't use. Two names can't have the same words in braille.
- A label is wrapped at 24 cells. A longer word is broken between signs, and outside a number if it can be. A number that's carried over gets its number sign again.
- The table's lines may end in LF, CR LF or CR, and a comment runs to the end of its line, even if it's in quotes. The legend's have to end in LF or CR LF.
- A plan's pixels are taken to be square, whatever resolution its file records.
- A plan is refused if any of its eXIf chunks gives it an orientation from 2 to 8. That has to be one unsigned number, of one, two or four bytes, in a whole entry of the record's first directory. The record may begin with JPEG's label, `Exif`. Any other is ignored, and so is a thumbnail's orientation.
- An option that's given twice is refused before any input is read, even if its values are the same.
- A run replaces the four files in its folder, unless one is an input. One that fails while saving may leave no map.
