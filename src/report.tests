import ./confusions
import ./conversion
import ./legend
import ./plain
import ./samples
import ./settings { Settings, Width }

// A hall and a shop, each about 20 mm square, with a wall between them that's thinner than a dot.
fn converted(shop_color: u32, table_text: Str) -> Conversion {
  picture = plain.raster(401, 200, (x, _) => if x < 200 {
    u32(0xff0000)
  } else if x == 200 {
    0
  } else {
    shop_color
  })

  meanings = legend.parse(
    "color,name,texture\nred,Hall,dots_fine\nblue,Shop,dots_coarse\nblack,\"Wall, thin\",solid"
  )
  conversion.convert(
    samples.matched(picture, meanings.swatches),
    meanings,
    confusions.parse(table_text),
    Settings { width: 40.1, dpi: 150, gutter: 2, min_patch: 6, line_width: 1.5 },
  )
}

test "the summary gives the sizes, the key and a conflict across an erased wall" {
  expect summary(converted(0x0000ff, "dots_coarse,dots_fine")).lines() == [
    "The map is 40.13 by 20.15 mm, and the key is 185.08 by 44.53 mm.",
    "Print both at actual size (150 dpi). Fitting them to the page changes the textures.",
    "The key, from the top:",
    "  Hall (dots_fine)",
    "  Shop (dots_coarse)",
    "  Wall, thin (solid)",
    "Regions too small to feel: 1.",
    "Conflict: Hall (dots_fine) touches Shop (dots_coarse).",
  ]
}

test "a region that falls between two dots is still listed" {
  made = converted(0x0000ff, "")
  expect warnings(made).is_empty()
  expect small_regions(made).lines()
    == ["name,left,top,width,height,patch_mm,needed_mm", "\"Wall, thin\",200,0,1,200,0.00,1.50"]
}

test "a color that the legend lacks is a warning" {
  made = converted(0x0040ff, "")
  expect warnings(made)
    == ["Not in the legend: 40,000 pixels, starting with #0040ff at pixel 201,0."]
  expect summary(made).contains("only a rough match in the legend: 40,000.")
}

test "a thin wall is listed though it's joined to a thick one" {
  picture =
    plain.raster(400, 250, (x, y) => if x < 50 or 120 <= y < 130 { u32(0) } else { 0xffffff })
  meanings = legend.parse("color,name,texture\nwhite,Hall,blank\nblack,Wall,solid")
  made = conversion.convert(
    samples.matched(picture, meanings.swatches),
    meanings,
    confusions.parse(""),
    Settings { width: 40, dpi: 254, gutter: 2, min_patch: 6, line_width: 1.5 },
  )
  expect small_regions(made).lines()[1..] == ["Wall,68,120,332,10,0.00,1.50"]
}

// An upright wall that can be felt, and a partition that runs from it to the plan's right edge.
test "an erased wall is listed, however coarse or fine the plan's pixels are" {
  (plan_width, thick, thin, width) =
    each((60, 4, 2, Width(54)), (28, 2, 1, Width(54)), (800, 200, 99, Width(16.93)))
  middle = plan_width / 4 + 1
  picture = plain.raster(plan_width, plan_width * 3 / 4, (x, y) => {
    if 5 <= x < 5 + thick or (x >= 5 and middle <= y < middle + thin) { u32(0) } else { 0xffffff }
  })

  meanings = legend.parse("color,name,texture\nwhite,Hall,blank\nblack,Wall,solid")
  made = conversion.convert(
    samples.matched(picture, meanings.swatches),
    meanings,
    confusions.parse(""),
    Settings { width, dpi: 300, gutter: 2, min_patch: 6, line_width: 1.5 },
  )
  map = samples.unpacked(made.map)
  expect every y in 0..map.height { not samples.is_black(map, map.width - 1, y) }

  walls = made.listed.map(small => small.region).filter(region => region.feature == 1)
  expect walls.map(wall => (Int(wall.top), Int(wall.bottom), Int(wall.right)))
    == [(middle, middle + thin, plan_width)]
}
