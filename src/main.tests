// These tests run the real main on a simulated machine.
import server/scenarios {
  CommandResult, check_concurrent, main_host, read_file, read_file_bytes, run_command, write_file,
}
import ./command/harness { color_png, printed }
import ./pixels { Raster }
import ./plain
import ./png { Chunk }
import ./raster { Rgb }
import ./samples

const command = "plan.png --legend legend.csv --confusable table.csv --out out --dpi 150"

// The plan is a black pixel beside a white one.
pub fn with_tool(scene: fn()) {
  scenarios.run(main, autostart: false, () => {
    write_file("plan.png", png.encode(samples.sheet_of(["#."]), 300))
    write_file("legend.csv", "color,name\nblack,Hall\nwhite,Shop\n")
    write_file("table.csv", "dots_fine,horizontal_coarse\n")
    scene()
  })
}

test "it saves the plain version's map, a matching key and the reports" with scenarios {
  with_tool(() => {
    ran = run_command("{command} --width 25.4 --gutter 0.5")
    expect ran.exit_code == 0 and ran.stderr == "" and read_file("out/report.txt") == ran.stdout
    expect ran.stdout.ends_with(
      "  Hall (dots_fine)\n  Shop (grid_fine)\nRegions too small to feel: 0.\n"
    )
    expect printed("out/map.png")
      == plain.map(samples.drawn(["01"]), 150, [:dots_fine, :grid_fine], 150, 2)

    key = printed("out/key.png")
    for y in 0..20 {
      for x in 0..20 {
        expect plain.pixel(key, x, y) == plain.is_black(:dots_fine, 150, x, y)
        expect plain.pixel(key, x, 94 + y) == plain.is_black(:grid_fine, 150, x, y)
      }
    }
  })
}

test "a mistake in an input names its file, and nothing is saved" with scenarios {
  (file, contents, message) = each(
    ("plan.png", "hello", "it isn't a PNG picture"),
    ("legend.csv", "color,name\nred,", "line 2: the name is missing"),
    ("table.csv", "solid", "line 1: nothing is listed with solid"),
  )
  with_tool(() => {
    write_file(file, contents)
    expect run_command("{command} --width 30")
      == CommandResult { exit_code: 2, stderr: "swellmap: {file}: {message}\n" }
    expect read_file("out/report.txt") is none
  })
}

test "a map that's too large is refused, and so is overwriting an input" with scenarios {
  with_tool(() => {
    expect run_command("{command.replace("150", "1200")} --width 2000") == CommandResult {
      exit_code: 2,
      stderr: "swellmap: the map would be more than 65,535 dots long\n",
    }

    expect run_command("{command} --width 5").exit_code == 0
    expect run_command("{command.replace("plan.png", "out/map.png")} --width 5") == CommandResult {
      exit_code: 2,
      stderr: "swellmap: out/map.png would be overwritten, so choose another folder for --out\n",
    }
  })
}

const market_command = "plan.png --legend legend.csv --confusable table.csv --width 100 --out out"

const market_legend =
  "color,name,texture\n#ffffff,Aisle,blank\n#000000,Wall,solid\n" + "#808080,Street,grid_fine\n"

const white: Rgb = 0xffffff

// `findings` is what the report says after the key, and `small` is the rows of too-small.csv.
data MarketRun { exit_code: Int, findings: List<Text>, small: List<Text> = [] }

fn run_plan(
  picture: Raster<Rgb>,
  legend_text: Str,
  table_text: Str,
  options: Str = "",
) -> MarketRun {
  write_file("plan.png", color_png(picture))
  write_file("legend.csv", legend_text)
  write_file("table.csv", table_text)
  usual = if options.contains("--width") {
    market_command.replace(" --width 100", "")
  } else {
    market_command
  }

  ran = run_command("{usual}{options}")
  small = read_file("out/too-small.csv") else panic("it was saved")
  key_end = 2 + legend_text.lines().size + Int(options.contains("--mark"))
  MarketRun {
    exit_code: ran.exit_code,
    findings: ran.stdout.lines()[key_end..].map(line => "{line}"),
    small: small.lines()[1..].map(line => "{line}"),
  }
}

test "a bad legend is refused before the plan is read" with scenarios {
  (last_row, message) = each(
    ("", "PNG"),
    ("#808080,Wall,\n", "twice"),
    ("#00000080,Wall,\n", "opaque"),
    ("#c0c0c0,Edge,solid\n", "already"),
  )
  with_tool(() => {
    write_file("plan.png", "not a picture\n")
    write_file("legend.csv", market_legend + last_row)
    write_file("table.csv", "grid_fine,solid\n")
    ran = run_command(market_command)
    expect ran.exit_code == 2 and ran.stdout == "" and ran.stderr.contains(message)
  })
}

const shops_legend = """
  color,name,texture
  #ffffff,Aisle,blank
  #000000,Wall,solid
  #4caf50,Shops,dots_fine
  #3b7dd8,Toilets,dots_coarse
  #f2c230,Platform,horizontal_coarse
  """

const shops: Rgb = 0x4caf50

// Paints boxes on a white plan, in order. Each is a color, left, top, width and height.
fn painted(boxes: [(Rgb, Int, Int, Int, Int)]) -> Raster<Rgb> {
  plain.raster(400, 200, (x, y) => {
    topmost = boxes.last_where(
      ((_, left, top, width, height)) => left <= x < left + width and top <= y < top + height
    )
    topmost?.0 else white
  })
}

test "the table, the labels and the options are checked before the plan is read" with scenarios {
  twins = "color,name,texture,braille\n#ffffff,Aisle,blank,\n#4caf50,Shops,,⠎⠓⠕⠏\n#3b7dd8,Kiosk,,⠎⠓⠕⠏\u{2800}\n"
  (legend_text, table_text, options, message) = each(
    (shops_legend, "# Easily confused\rdots_fine,dots_huge\r", "", "dots_huge"),
    (shops_legend, "\"# Easily confused, by touch\"\r\ndots_fine,dots_coarse\r\n", "", "PNG"),
    (twins, "dots_fine,dots_coarse\n", "", "braille"),
    (shops_legend, "dots_fine,dots_coarse\n", " --min-patch 0.99", "min-patch"),
  )
  with_tool(() => {
    write_file("plan.png", "not a picture\n")
    write_file("legend.csv", legend_text)
    write_file("table.csv", table_text)
    ran = run_command("{market_command}{options}")
    expect ran.exit_code == 2 and ran.stdout == "" and ran.stderr.contains(message)
  })
}

const line_legend = """
  color,name,texture
  #ffffff,Aisle,blank
  #000000,Wall,line
  #4caf50,Shops,dots_fine
  #3b7dd8,Toilets,dots_coarse
  #e03c31,Stairs,solid
  """

fn no_findings() -> MarketRun {
  MarketRun { exit_code: 0, findings: ["Regions too small to feel: 0."] }
}

fn stalls(count: Int) -> Text {
  List.filled_by(count, n => "\n#{n.hex(1)}84080,Stall {Char(u8('a' + n))},").join("")
}

test "a line and its width are checked before the plan is read" with scenarios {
  (wall, aisle) = ("color,name,texture\n#000000,Wall,line", "\n#ffffff,Aisle,blank")
  dots = "dots_fine,dots_coarse\n"
  (legend_text, table_text, options, message) = each(
    ("{line_legend}", "line,solid\n", " --line-width 0.5", "PNG"),
    (line_legend.replace("Wall,line", "Wall,"), dots, " --line-width 5", "PNG"),
    ("{line_legend}", dots, " --line-width 0.49", "line-width"),
    ("{line_legend}", dots, " --line-width 5.01", "line-width"),
    ("{line_legend}\n#808080,Fence,line", dots, "", "already"),
    (wall + aisle + stalls(14), dots, "", "PNG"),
    (wall + aisle + "\n#e03c31,Stairs,solid" + stalls(14), dots, "", "16"),
    (wall + stalls(15), dots, "", "patterns"),
  )
  with_tool(() => {
    write_file("plan.png", "not a picture\n")
    write_file("legend.csv", legend_text)
    write_file("table.csv", table_text)
    ran = run_command("{market_command}{options}")
    expect ran.exit_code == 2 and ran.stdout == "" and ran.stderr.contains(message)
  })
}

const mark_legend = """
  color,name,texture
  #ffffff,Aisle,blank
  #000000,Wall,line
  #4caf50,Shops,dots_fine
  #3b7dd8,Toilets,dots_coarse
  """

fn full_legend() -> Text {
  "color,name,texture\n#ffffff,Aisle,blank\n#000000,Wall,line" + stalls(14)
}

test "a mark is checked before the plan is read" with scenarios {
  malformed = "--mark must be two whole numbers"
  twin = "and the label of --mark are the same in braille"
  (legend_text, options, message) = each(
    ("{mark_legend}", " --mark 200,100", "PNG"),
    ("{mark_legend}", " --mark 200", malformed),
    ("{mark_legend}", " --mark 200,100,5", malformed),
    ("{mark_legend}", " --mark 200.5,100", malformed),
    ("{mark_legend}", " --mark 200,-1", malformed),
    ("{mark_legend}", " --mark -1,100", malformed),
    (full_legend(), " --mark 200,100", "PNG"),
    ("{mark_legend}\n#ff8800,You Are Here,", " --mark 200,100", twin),
    ("{mark_legend}\n#ff8800,You Are Here,", "", "PNG"),
    ("color,name,braille\nred,Stall,⠽⠕⠥  are here", " --mark 200,100", twin),
  )
  with_tool(() => {
    write_file("plan.png", "not a picture\n")
    write_file("legend.csv", legend_text)
    write_file("table.csv", "dots_fine,dots_coarse\n")
    ran = run_command("{market_command}{options}")
    expect ran.exit_code == 2 and ran.stdout == "" and ran.stderr.contains(message)
  })
}

// An eXIf chunk's body, whose one entry is the orientation.
fn exif_record(is_big_endian: Bool, orientation: u8) -> List<u8> {
  if is_big_endian {
    ['M', 'M', 0, 42, 0, 0, 0, 8, 0, 1, 1, 0x12, 0, 3, 0, 0, 0, 1, 0, orientation, 0, 0, 0, 0, 0, 0]
  } else {
    ['I', 'I', 42, 0, 8, 0, 0, 0, 1, 0, 0x12, 1, 3, 0, 1, 0, 0, 0, orientation, 0, 0, 0, 0, 0, 0, 0]
  }
}

// Converts a plan, and then the same one with a record before or after its pixels. Whether or not
// that's refused, the files have to stay as they were.
fn run_with_record(record: [u8]) -> CommandResult {
  picture = painted([(shops, 0, 0, 100, 200)])
  expect run_plan(picture, mark_legend.replace("line", "solid"), "dots_fine,dots_coarse\n")
    == no_findings()

  (earlier, file) = (saved_files(), color_png(picture))
  var chunks = png.chunks(file)
  chunks.insert(each(1, 2), Chunk { kind: "eXIf", body: record })
  write_file("plan.png", png.assemble(chunks))
  ran = run_command(market_command)
  expect saved_files() == earlier
  ran
}

test "a plan whose file says to mirror or turn it is refused" with scenarios {
  record = exif_record(each(false, true), each(2, 6, 8))
  message = "the picture's orientation says to mirror or turn it, so export the plan again"
  with_tool(() => {
    expect run_with_record(record)
      == CommandResult { exit_code: 2, stderr: "swellmap: plan.png: {message}\n" }
  })
}

test "any other orientation is ignored, and so is one that's cut short" with scenarios {
  (orientation, size) = each((0, 26), (1, 26), (9, 26), (2, 20))
  record = exif_record(each(false, true), u8(orientation))
  with_tool(() => {
    ran = run_with_record(record[..size])
    expect ran.exit_code == 0 and ran.stderr == ""
  })
}

// None of the files exists, so reading one first would give another message.
test "an option that's given twice is refused, even with the same value" with scenarios {
  (option, more) = each(
    ("--confusable", " --confusable reader.csv"),
    ("--legend", " --legend=more.csv"),
    ("--out", " --out maps"),
    ("--width", " --width 100"),
    ("--dpi", " --dpi 600 --dpi 600"),
    ("--gutter", " --gutter 2 --dpi 600 --gutter 3"),
    ("--min-patch", " --min-patch=6 --min-patch=7"),
    ("--line-width", " --line-width 2 --line-width 2"),
    ("--mark", " --mark 100,100 --mark 200,100"),
  )
  scenarios.run(main, autostart: false, () => {
    ran = run_command("{market_command}{more}")
    expect ran.exit_code == 2 and ran.stdout == ""
    expect ran.stderr.contains("{option} was given twice")
  })
}

test "every option can be given once" with scenarios {
  options = "--dpi 600 --gutter 2 --min-patch 6 --line-width 2 --mark 200,100"
  with_tool(() => {
    write_file("plan.png", "not a picture\n")
    expect run_command("{market_command} {options}")
      == CommandResult { exit_code: 2, stderr: "swellmap: plan.png: it isn't a PNG picture\n" }
  })
}

// Every one of its outputs differs from the usual command's.
fn other_command() -> Text {
  write_file("other.csv", "color,name,texture\nblack,Wall,solid\nwhite,Wall,\n")
  "{command.replace("legend.csv", "other.csv")} --width 3"
}

pub fn saved_files() -> List<List<u8>?> {
  Output.all.map(output => read_file_bytes("out/{output.file_name}"))
}

test "two runs at once leave the files of just one" with scenarios {
  set_time_limit(120s)
  with_tool(() => check_concurrent("{command} --width 5", other_command()))
}

test "whatever fails, a map is never left beside another run's key or report" with scenarios {
  set_time_limit(120s)
  with_tool(() => {
    second = other_command()
    expect run_command(second).exit_code == 0
    new_files = saved_files()
    expect run_command("{command} --width 5").exit_code == 0
    old_files = saved_files()

    ran = simulate(() => run_command(second))
    left = saved_files()
    if ran.exit_code == 0 { expect left == new_files }
    expect left == old_files or left == new_files or read_file_bytes("out/map.png") is none
  })
}

test "a full disk is reported" with scenarios {
  with_tool(() => {
    main_host().edit_disk(disk => { disk.free_bytes = 0 })
    ran = run_command("{command} --width 5")
    expect ran.exit_code == 3 and ran.stdout == "" and ran.stderr.starts_with("swellmap: out")
  })
}
