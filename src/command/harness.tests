// What the tests in this folder share. They run the real main on a simulated machine.
import gzip
import server/scenarios { read_file, read_file_bytes, run_command, write_file }
import ../pixels { Raster }
import ../plain
import ../png { Chunk }
import ../raster { Rgb }
import ../samples

// Every command starts with these.
pub const files = "plan.png --legend legend.csv --confusable table.csv --out out"

// What a plan can be painted with, and its row in a legend.
pub table Place | color: Rgb | title: Str | texture: Str {
  aisle         | 0xffffff   | "Aisle"    | "blank"
  wall          | 0x000000   | "Wall"     | "solid"
  raised_wall   | 0x000000   | "Wall"     | "line"
  fence         | 0x808080   | "Fence"    | "line"
  street        | 0x808080   | "Street"   | "grid_fine"
  shops         | 0x4caf50   | "Shops"    | "dots_fine"
  toilets       | 0x3b7dd8   | "Toilets"  | "dots_coarse"
  platform      | 0xf2c230   | "Platform" | "horizontal_coarse"
  stairs        | 0xe03c31   | "Stairs"   | "solid"
  rail          | 0xff0000   | "Rail"     | "dots_fine"
  tracks        | 0x202020   | "Tracks"   | "dots_fine"
  pond          | 0x00ffff   | "Pond"     | ""
}

pub fn legend_of(places: [Place]) -> Text {
  rows = places.map(place => "#{place.color.hex(6)},{place.title},{place.texture}\n")
  "color,name,texture\n" + rows.join("")
}

// More rows for a legend, whose textures are left to be chosen.
pub fn stalls(count: Int) -> Text {
  List.filled_by(count, n => "#{n.hex(1)}84080,Stall {Char(u8('a' + n))},\n").join("")
}

// Most tests have one of these legends, and the table after them.
pub const solid_walls: Text = legend_of([:aisle, :wall, :shops, :toilets, :platform])
pub const raised_walls: Text = legend_of([:aisle, :raised_wall, :shops, :toilets, :stairs])
pub const walls_and_fence: Text = legend_of([:aisle, :wall, :shops, :toilets, :fence])
pub const dots_table = "dots_fine,dots_coarse\n"
pub const dots_conflict = "Conflict: Shops (dots_fine) touches Toilets (dots_coarse)."

// A place, and its left, top, width and height.
pub type Block = (Place, Int, Int, Int, Int)

// Paints blocks in order, on a white plan that's 400 by 200.
pub fn painted(blocks: [Block]) -> Raster<Rgb> {
  drawn(400, 200, (x, y) => {
    topmost = blocks.last_where(
      ((_, left, top, width, height)) => left <= x < left + width and top <= y < top + height
    )
    topmost?.0 else :aisle
  })
}

// A wall runs down from a thick one, between shops and toilets. At 15 pixels wide it can be felt.
pub fn partition(width: Int) -> Raster<Rgb> {
  painted([
    (:shops, 0, 0, 200, 200),
    (:toilets, 200, 0, 200, 200),
    (:wall, 0, 0, 400, 40),
    (:wall, 195, 40, width, 160),
  ])
}

pub fn drawn(width: Int, height: Int, at: fn(Int, Int) -> Place) -> Raster<Rgb> {
  plain.raster(width, height, (x, y) => at(x, y).color)
}

pub fn color_png(picture: Raster<Rgb>) -> List<u8> {
  var lines = List<u8>()
  for y in 0..picture.height {
    lines.push(0)
    for color in picture.row(y) { lines.extend(color.be_bytes()[1..]) }
  }

  header = concat([u32(picture.width).be_bytes(), u32(picture.height).be_bytes(), [8, 2, 0, 0, 0]])
  compressed = gzip.compress(lines, :zlib)
  png.assemble([Chunk { kind: "IHDR", body: header }, Chunk { kind: "IDAT", body: compressed }])
}

pub fn write_inputs(plan: [u8], legend: Str, confusable: Str) {
  write_file("plan.png", plan)
  write_file("legend.csv", legend)
  write_file("table.csv", confusable)
}

// `findings` is what the report says after the key, and `rows` are those of too-small.csv.
pub data Answer { exit_code: Int, findings: List<Text>, rows: List<Text> = [] }

pub fn no_findings() -> Answer {
  Answer { exit_code: 0, findings: ["Regions too small to feel: 0."] }
}

// These rows are listed, and one of them is an opening.
pub fn one_opening(rows: List<Text>) -> Answer {
  findings: List<Text> = ["Regions too small to feel: {rows.size}.", "Narrow openings in Wall: 1."]
  Answer { exit_code: 1, findings, rows }
}

// Converts a plan, which has to be saved. Each row of the legend needs a name of its own.
pub fn run_plan(
  picture: Raster<Rgb>,
  legend: Str,
  mark: Str? = none,
  width: Int = 100,
  options: Str = "",
  confusable: Str = dots_table,
) -> Answer {
  write_inputs(color_png(picture), legend, confusable)
  marking = mark.map(spot => "--mark {spot}") else ""
  ran = run_command("{files} --width {width} {marking} {options}")
  listed = read_file("out/too-small.csv") else panic("it was saved")
  expect read_file("out/report.txt") == ran.stdout

  // The report has three lines before its key, and the legend has one before its names.
  key_end = 3 + (legend.lines().size - 1) + Int(mark is not none)
  Answer {
    exit_code: ran.exit_code,
    findings: ran.stdout.lines()[key_end..].map(line => "{line}"),
    rows: listed.lines()[1..].map(line => "{line}"),
  }
}

// The black dots of a sheet that was saved.
pub fn printed(path: Str) -> Raster<Bool> {
  picture = samples.decode(read_file_bytes(path) else panic("it was saved"))
  expect picture.pixels.all(color => color == 0 or color == 0xffffff)
  Raster {
    width: picture.width,
    height: picture.height,
    pixels: picture.pixels.map(color => color == 0),
  }
}
