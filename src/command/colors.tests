// Which name a pixel gets, where its color is smoothed or isn't in the legend.
import random
import server/scenarios { read_file_bytes, run_command }
import ../legend
import ../main { with_tool }
import ../pixels { Raster }
import ../plain
import ../raster { Rgb }
import ./harness {
  Answer, Place, color_png, drawn, files, legend_of, no_findings, painted, printed, run_plan,
  solid_walls, write_inputs,
}

const white: Rgb = Place.aisle.color
const gray: Rgb = Place.street.color
const black: Rgb = Place.wall.color

// ### Smoothed edges

// The street's gray is a mix of the aisle and the wall, and its texture is confusable with solid.
fn run_with_street(picture: Raster<Rgb>) -> Answer {
  run_plan(picture, legend_of([:aisle, :wall, :street, :rail]), confusable: "grid_fine,solid\n")
}

// The color at a distance along a street, an aisle, an edge, a wall and another aisle.
fn across_street(at: Int, edge: [Rgb], wall: Rgb = black) -> Rgb {
  match at {
    0..=99 => gray
    250..=279 => edge.get(at - 250) else wall
    else => white
  }
}

// The edge is no region, and the map is the one for `sharp`, which has no smoothing.
fn expect_edge_absorbed(
  smoothed: Raster<Rgb>,
  sharp: Raster<Rgb>,
  rough_matches: Int,
  rows: List<Text> = [],
) {
  expect run_with_street(smoothed) == Answer {
    exit_code: 0,
    findings: [
      "Pixels that had only a rough match in the legend: {rough_matches}.",
      "Regions too small to feel: {rows.size}.",
    ],
    rows,
  }

  map = read_file_bytes("out/map.png")
  expect run_with_street(sharp).exit_code == 0 and read_file_bytes("out/map.png") == map
}

test "a gray column between an aisle and a wall becomes aisle" with scenarios {
  smoothed = plain.raster(400, 100, (x, _) => across_street(x, [gray]))
  sharp = plain.raster(400, 100, (x, _) => across_street(x, [white]))
  with_tool(() => expect_edge_absorbed(smoothed, sharp, 100))
}

test "a dark gray row between an aisle and a wall becomes wall" with scenarios {
  smoothed = plain.raster(100, 400, (_, y) => across_street(y, [0x7a7a7a]))
  sharp = plain.raster(100, 400, (_, y) => across_street(y, [black]))
  with_tool(() => expect_edge_absorbed(smoothed, sharp, 100))
}

test "a gray diagonal between an aisle and a wall becomes aisle, and the tips are listed"
    with scenarios {
  smoothed =
    drawn(200, 200, (x, y) => if x < y { :aisle } else if x == y { :street } else { :wall })
  sharp = drawn(200, 200, (x, y) => if x <= y { :aisle } else { :wall })
  tips: List<Text> = [
    "Aisle,0,0,7,7,0.00,6.00", "Wall,1,0,3,3,0.00,1.50", "Aisle,193,193,7,7,0.00,6.00",
    "Wall,197,196,3,3,0.00,1.50",
  ]
  with_tool(() => expect_edge_absorbed(smoothed, sharp, 200, tips))
}

test "two gray columns beside a wall stay a street" with scenarios {
  picture = plain.raster(400, 100, (x, _) => across_street(x, [gray, gray]))
  with_tool(() => {
    expect run_with_street(picture) == Answer {
      exit_code: 1,
      findings: [
        "Regions too small to feel: 1.",
        "Conflict: Wall (solid) touches Street (grid_fine).",
      ],
      rows: ["Street,250,0,2,100,0.00,6.00"],
    }
  })
}

test "a column that's no mix of the colors beside it is kept and listed" with scenarios {
  (column, wall) = each((Place.rail, black), (Place.street, white))
  picture = plain.raster(400, 100, (x, _) => across_street(x, [column.color], wall))
  with_tool(() => {
    expect run_with_street(picture) == Answer {
      exit_code: 0,
      findings: ["Regions too small to feel: 1."],
      rows: ["{column.title},250,0,1,100,0.00,6.00"],
    }
  })
}

// ### Colors that the legend lacks

const rough_400 = "Pixels that had only a rough match in the legend: 400."

// Two columns in a color, between an aisle and a wall.
fn beside_wall(color: Rgb) -> Raster<Rgb> {
  plain.raster(400, 200, (x, _) => match x {
    198..=199 => color
    200..=239 => black
    else => white
  })
}

// The pink is 48.2 from the nearest gray.
test "a thin line in a color that the legend lacks is a warning, even between white and black"
    with scenarios {
  color = each(Rgb(0xff0000), Rgb(0xbb8080))
  with_tool(() => {
    expect run_plan(beside_wall(color), solid_walls) == Answer {
      exit_code: 1,
      findings: [
        rough_400,
        "Regions too small to feel: 1.",
        "Not in the legend: 400 pixels, starting with #{color.hex(6)} at pixel 198,0.",
      ],
      rows: ["Platform,198,0,2,200,0.00,10.00"],
    }
  })
}

test "a thin line that's 47.4 from a mix of the colors beside it is an edge" with scenarios {
  with_tool(() => {
    expect run_plan(beside_wall(0xba8080), solid_walls)
      == Answer { exit_code: 0, findings: [rough_400, "Regions too small to feel: 0."] }
  })
}

// ### A raised line that's read as an edge

const fenced: Text = legend_of([:aisle, :tracks, :fence])

// A fence between an aisle and tracks. `past` says how far a pixel is past the fence's start.
fn fence(thickness: Int, past: fn(Int, Int) -> Int) -> Raster<Rgb> {
  drawn(400, 200, (x, y) => {
    if past(x, y) < 0 { :aisle } else if past(x, y) < thickness { :fence } else { :tracks }
  })
}

test "a raised line that's one pixel thick, and is read as an edge, is a warning" with scenarios {
  thin = fence(1, (_, y) => y - 100)
  findings: List<Text> = [rough_400, "Regions too small to feel: 0."]
  warning = "Read as an edge, not as Fence: 400 pixels, starting at pixel 0,100."
  with_tool(() => {
    expect run_plan(thin, fenced) == Answer { exit_code: 1, findings: findings + [warning] }
    expect run_plan(thin, fenced.replace("line", "solid")) == Answer { exit_code: 0, findings }
    expect run_plan(fence(2, (_, y) => y - 100), fenced) == no_findings()
    expect printed("out/map.png").row(298).all(is_black => is_black)
  })
}

test "a slanted raised line is read as an edge at two pixels thick, and prints at three"
    with scenarios {
  with_tool(() => {
    expect run_plan(fence(2, (x, y) => x - 100 - y), fenced) == Answer {
      exit_code: 1,
      findings: [
        rough_400,
        "Regions too small to feel: 2.",
        "Read as an edge, not as Fence: 400 pixels, starting at pixel 100,0.",
      ],
      rows: ["Tracks,100,0,15,15,0.00,6.00", "Aisle,284,185,15,15,0.00,6.00"],
    }

    expect run_plan(fence(3, (x, y) => x - 100 - y), fenced) == Answer {
      exit_code: 0,
      findings: ["Regions too small to feel: 2."],
      rows: ["Tracks,119,0,15,15,0.00,6.00", "Aisle,268,185,15,15,0.00,6.00"],
    }

    map = printed("out/map.png")
    expect every y in 0..map.height { plain.pixel(map, 300 + y, y) }
  })
}

test "the warning about an edge comes between those about the legend and about openings"
    with scenarios {
  picture = painted([
    (:tracks, 0, 101, 100, 99),
    (:fence, 50, 100, 1, 1),
    (:fence, 200, 0, 2, 200),
    (:aisle, 200, 20, 2, 9),
    (:pond, 0, 0, 50, 50),
  ])
  with_tool(() => {
    expect run_plan(picture, fenced).findings.last_items(3) == [
      "Not in the legend: 2,500 pixels, starting with #00ffff at pixel 0,0.",
      "Read as an edge, not as Fence: 1 pixel, starting at pixel 50,100.",
      "Narrow openings in Fence: 1.",
    ]
  })
}

// Every gray is a mix of others, and some are within 12 of two names. The plan can have three
// bands, and begins with some white rows.
test "there's a warning just when a pixel in the line's colors gets another name" (seed: u32)
    with scenarios {
  var rng = random.new(seed), levels = List.filled_by(32, n => u32(8 * n) * 0x010101)
  rng.shuffle(edit levels)
  names = ["Aisle,blank", "Fence,line", "Tracks,", "Wall,solid", "Fence,line"]
  rows = List.filled_by(names.size, n => "#{levels[n].hex(6)},{names[n]}\n")
  legend_text = "color,name,texture\n" + rows.join("")

  (width, height) = (1 + rng.below(7), 1 + rng.below(each(5, 300)))
  var pixels = List.filled(width * rng.below(height), white)
  while pixels.size < width * height { pixels.grow_by(1 + rng.below(5), levels[rng.below(7)]) }
  picture = Raster { width, height, pixels: pixels[..width * height] }
  misread = plain.misread(picture, legend.parse(legend_text).swatches, 0b10)
  warning = misread.first().map(((x, y)) => {
    "Read as an edge, not as Fence: {misread.size.with_noun("pixel", "pixels")}, starting at pixel {x},{y}."
  })

  with_tool(() => {
    write_inputs(color_png(picture), legend_text, "dots_fine,horizontal_coarse\n")
    ran = run_command("{files} --dpi 150 --width {width}")
    expect ran.stdout.lines().first_where(line => line.starts_with("Read as")).map(line => "{line}")
      == warning
    if warning is not none { expect ran.exit_code == 1 }
  })
}
