# Notes

## Open questions
- The spec doesn't say when regions touch. Two that are parted only by a line that the gutter erases feel like neighbors, so they count as touching here, and so do two that meet at a corner.
- The spec gives no sizes. The textures' spacings, the gutter and the smallest patch are my choices, and haven't been tried on swell paper or by a blind reader.
- Should a thin wall be printed as a raised line? The spec asks for a gutter along every boundary, so today a wall that's no wider than the gutter is erased, and listed as too small.

## Rules that must always hold
1. Every pixel that I print is pure black or white, and is the one that the plain version gives.
2. Regions that touch never get textures that I listed as confusable, unless I'm told.
3. A texture has the same spacing on paper, however large or small I print the map.
4. There's a clear gutter wherever two different regions meet.
5. The key matches the map: each texture means one thing, and feels the same in both.
6. I'm told of every region that's too small to feel, even one that vanishes in print.

## Other rules
- Colors are compared by their distance in RGB, and a tie goes to the legend's earlier row. Whatever is transparent shows white.
- A pixel within 12 of a legend color takes the nearest one. Any other that could be a blend of the features within two pixels takes the nearest of their colors. The rest take the nearest in the whole legend, with a warning.
- A region is the pixels of one name that are joined side to side. Two colors with one name have no gutter between them, and there's none at the sheet's edge.
- A region is too small unless an upright square fits inside its gutter, counting a gutter at the sheet's edge too. The square's side is `--min-patch` or twice the texture's spacing, whichever is more, and 1.5 mm for solid. Small regions are still drawn, and don't change the exit code.
- A part of a larger region that the gutter erases is listed too, where it's more than about one and a half gutters from what's left of that name. A part that's only made narrow isn't.
- Spacings are rounded to the nearest whole dot, and the gutter up to an even number of dots.
- A conflict is reported once for each pair of names. The search for textures stops after a million steps, and keeps its best answer.
- The key has every name in the legend, in order, even one that the plan doesn't use. Two names can't have the same braille.
- A run replaces the four files in its folder, unless one is an input. One that fails while saving may leave no map.
