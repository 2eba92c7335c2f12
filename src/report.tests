import ./confusions
import ./conversion { Settings }
import ./legend
import ./plain
import ./samples

// A hall and a shop, each about 20 mm square, with a wall between them that's thinner than a dot.
fn converted(shop_color: u32, table_text: Str) -> Conversion {
  picture = plain.raster(401, 200, (x, _) => if x < 200 {
    u32(0xff0000)
  } else if x == 200 {
    0
  } else {
    shop_color
  })

  meanings = legend.parse(
    "color,name,texture\nred,Hall,dots_fine\nblue,Shop,dots_coarse\nblack,\"Wall, thin\",solid"
  )
  conversion.convert(
    samples.matched(picture, meanings.swatches),
    meanings,
    confusions.parse(table_text),
    Settings { width: 40.1, dpi: 150, gutter: 2, min_patch: 6 },
  )
}

test "the summary gives the sizes, the key and a conflict across an erased wall" {
  expect summary(converted(0x0000ff, "dots_coarse,dots_fine")).lines() == [
    "The map is 40.13 by 20.15 mm, and the key is 185.08 by 44.53 mm.",
    "Print both at actual size (150 dpi). Fitting them to the page changes the textures.",
    "The key, from the top:",
    "  Hall (dots_fine)",
    "  Shop (dots_coarse)",
    "  Wall, thin (solid)",
    "Regions too small to feel: 1.",
    "Conflict: Hall (dots_fine) touches Shop (dots_coarse).",
  ]
}

test "a region that falls between two dots is still listed" {
  made = converted(0x0000ff, "")
  expect warnings(made).is_empty()
  expect small_regions(made).lines()
    == ["name,left,top,width,height,patch_mm,needed_mm", "\"Wall, thin\",200,0,1,200,0.00,1.50"]
}

test "a color that the legend lacks is a warning" {
  made = converted(0x0040ff, "")
  expect warnings(made)
    == ["Not in the legend: 40,000 pixels, starting with #0040ff at pixel 201,0."]
  expect summary(made).contains("only a rough match in the legend: 40,000.")
}

test "a thin wall is listed though it's joined to a thick one" {
  picture =
    plain.raster(400, 250, (x, y) => if x < 50 or 120 <= y < 130 { u32(0) } else { 0xffffff })
  meanings = legend.parse("color,name,texture\nwhite,Hall,blank\nblack,Wall,solid")
  made = conversion.convert(
    samples.matched(picture, meanings.swatches),
    meanings,
    confusions.parse(""),
    Settings { width: 40, dpi: 254, gutter: 2, min_patch: 6 },
  )
  expect small_regions(made).lines()[1..] == ["Wall,70,120,330,10,0.00,1.50"]
}
