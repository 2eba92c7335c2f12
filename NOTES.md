# Notes

## Open questions
- The spec doesn't say when regions touch. Two that are parted only by a line that the gutter erases feel like neighbors, so they count as touching here, and so do two that meet at a corner.
- The spec gives no sizes. The textures' spacings, the gutter and the smallest patch are my choices, and haven't been tried on swell paper or by a blind reader.

## Rules that must always hold
1. Every pixel that I print is pure black or white, and is the one that the plain version gives.
2. Regions that touch never get textures that I listed as confusable, unless I'm told.
3. A texture has the same spacing on paper, however large or small I print the map.
4. There's a clear gutter wherever two different regions meet.
5. The key matches the map: each texture means one thing, and feels the same in both.
6. I'm told of every region that's too small to feel, even one that vanishes in print.
