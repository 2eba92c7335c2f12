// The options and the files that are refused, and what's said of them.
import server/scenarios { CommandResult, read_file, run_command, write_file }
import ../main { saved_files, with_tool }
import ../png { Chunk }
import ./harness {
  color_png, dots_table, files, legend_of, no_findings, painted, raised_walls, run_plan,
  solid_walls, stalls, walls_and_fence, write_inputs,
}

test "a mistake in an input names its file, and nothing is saved" with scenarios {
  (file, contents, message) = each(
    ("plan.png", "hello", "it isn't a PNG picture"),
    ("legend.csv", "color,name\nred,", "line 2: the name is missing"),
    ("table.csv", "solid", "line 1: nothing is listed with solid"),
  )
  with_tool(() => {
    write_file(file, contents)
    expect run_command("{files} --dpi 150 --width 30")
      == CommandResult { exit_code: 2, stderr: "swellmap: {file}: {message}\n" }
    expect read_file("out/report.txt") is none
  })
}

test "a map that's too large is refused" with scenarios {
  with_tool(() => {
    expect run_command("{files} --dpi 1200 --width 2000") == CommandResult {
      exit_code: 2,
      stderr: "swellmap: the map would be more than 65,535 dots long\n",
    }
  })
}

// None of the files exists, so reading one first would give another message.
test "an option that's given twice is refused, even with the same value" with scenarios {
  (option, more) = each(
    ("--confusable", "--confusable reader.csv"),
    ("--legend", "--legend=more.csv"),
    ("--out", "--out maps"),
    ("--width", "--width 100"),
    ("--dpi", "--dpi 600 --dpi 600"),
    ("--gutter", "--gutter 2 --dpi 600 --gutter 3"),
    ("--min-patch", "--min-patch=6 --min-patch=7"),
    ("--line-width", "--line-width 2 --line-width 2"),
    ("--mark", "--mark 100,100 --mark 200,100"),
  )
  main.with_empty_disk(() => {
    ran = run_command("{files} --width 100 {more}")
    expect ran.exit_code == 2 and ran.stdout == ""
    expect ran.stderr.contains("{option} was given twice")
  })
}

// ### What's checked before the plan is read

// The message if all is well until the plan is read.
const accepted = "swellmap: plan.png: it isn't a PNG picture\n"

// Runs the command on a plan that isn't a picture, so it's always refused for something.
fn refusal(legend: Str, options: Str = "", confusable: Str = dots_table, width: Int = 100) -> Text {
  write_inputs("not a picture\n", legend, confusable)
  ran = run_command("{files} --width {width} {options}")
  expect ran.exit_code == 2 and ran.stdout == ""
  ran.stderr
}

test "every option can be given once" with scenarios {
  options = "--dpi 600 --gutter 2 --min-patch 6 --line-width 2 --mark 200,100"
  with_tool(() => { expect refusal(solid_walls, options) == accepted })
}

test "the options' ranges are checked before the plan is read" with scenarios {
  (width, options, message) = each(
    (100, "--min-patch 0.99", "min-patch"),
    (100, "--dpi 1201", "--dpi"),
    (100, "--gutter 0.09", "--gutter"),
    (1, "--dpi 150 --gutter 20 --min-patch 100", accepted),
  )
  with_tool(() => {
    expect refusal(walls_and_fence, options, width: width).contains(message)
  })
}

test "the legend's columns are checked before the plan is read" with scenarios {
  with_tool(() => {
    expect refusal("color,name,pattern\n#ffffff,Aisle,blank\n").contains("column")
  })
}

test "the legend is checked before the table" with scenarios {
  legend = "color,name,texture\n#ffffff,Aisle,blank\norange,Café,\n"
  with_tool(() => {
    expect refusal(legend, confusable: "dots_fine,dots_huge\n").contains("legend.csv")
  })
}

test "a texture's name can have capitals, spaces or hyphens" with scenarios {
  legend =
    "color,name,texture\nwhite,Aisle,Blank\n#4caf50,Shops,Dots fine\n#2e7d32,Shops,dots-fine\n"
  with_tool(() => {
    expect refusal(legend, confusable: "DOTS FINE,dots-coarse\n") == accepted
  })
}

test "the legend's rows are checked before the plan is read" with scenarios {
  (last_row, message) = each(
    ("", accepted),
    ("#808080,Wall,\n", "twice"),
    ("#00000080,Wall,\n", "opaque"),
    ("#c0c0c0,Edge,solid\n", "already"),
  )
  legend = legend_of([:aisle, :wall, :street]) + last_row
  with_tool(() => {
    expect refusal(legend, confusable: "grid_fine,solid\n").contains(message)
  })
}

test "two names that are the same in braille are refused before the plan is read" with scenarios {
  twins = "color,name,texture,braille\n#ffffff,Aisle,blank,\n#4caf50,Shops,,⠎⠓⠕⠏\n#3b7dd8,Kiosk,,⠎⠓⠕⠏\u{2800}\n"
  with_tool(() => { expect refusal(twins).contains("braille") })
}

test "the table is checked before the plan is read" with scenarios {
  (confusable, message) = each(
    ("# Easily confused\rdots_fine,dots_huge\r", "dots_huge"),
    ("dots_fine,dots_coarse\ncrosshatch,crosshatch\n", "nothing"),
    ("\"# Easily confused, by touch\"\r\ndots_fine,dots_coarse\r\n", accepted),
  )
  with_tool(() => {
    expect refusal(solid_walls, confusable: confusable).contains(message)
  })
}

test "a line and its width are checked before the plan is read" with scenarios {
  (legend, options, confusable, message) = each(
    ("{raised_walls}", "--line-width 0.5", "line,solid\n", accepted),
    (raised_walls.replace("Wall,line", "Wall,"), "--line-width 5", dots_table, accepted),
    ("{raised_walls}", "--line-width 0.49", dots_table, "line-width"),
    ("{raised_walls}", "--line-width 5.01", dots_table, "line-width"),
    ("{raised_walls}#808080,Fence,line", "", dots_table, "already"),
    (legend_of([:raised_wall, :aisle]) + stalls(14), "", dots_table, accepted),
    (legend_of([:raised_wall, :aisle, :stairs]) + stalls(14), "", dots_table, "16"),
    (legend_of([:raised_wall]) + stalls(15), "", dots_table, "patterns"),
  )
  with_tool(() => {
    expect refusal(legend, options, confusable).contains(message)
  })
}

test "a mark is checked before the plan is read" with scenarios {
  malformed = "--mark must be two whole numbers"
  twin = "and the label of --mark are the same in braille"
  (legend, options, message) = each(
    ("{raised_walls}", "--mark 200,100", accepted),
    ("{raised_walls}", "--mark 200", malformed),
    ("{raised_walls}", "--mark 200,100,5", malformed),
    ("{raised_walls}", "--mark 200.5,100", malformed),
    ("{raised_walls}", "--mark 200,-1", malformed),
    ("{raised_walls}", "--mark -1,100", malformed),
    (legend_of([:aisle, :raised_wall]) + stalls(14), "--mark 200,100", accepted),
    ("{raised_walls}#ff8800,You Are Here,", "--mark 200,100", twin),
    ("{raised_walls}#ff8800,You Are Here,", "", accepted),
    ("color,name,braille\nred,Stall,⠽⠕⠥  are here", "--mark 200,100", twin),
  )
  with_tool(() => { expect refusal(legend, options).contains(message) })
}

// ### The plan's orientation

// An eXIf chunk's body, whose one entry is the orientation.
fn exif_record(is_big_endian: Bool, orientation: u8) -> List<u8> {
  if is_big_endian {
    ['M', 'M', 0, 42, 0, 0, 0, 8, 0, 1, 1, 0x12, 0, 3, 0, 0, 0, 1, 0, orientation, 0, 0, 0, 0, 0, 0]
  } else {
    ['I', 'I', 42, 0, 8, 0, 0, 0, 1, 0, 0x12, 1, 3, 0, 1, 0, 0, 0, orientation, 0, 0, 0, 0, 0, 0, 0]
  }
}

// Converts a plan, and then the same one with a record before or after its pixels. Whether or not
// that's refused, the files have to stay as they were.
fn run_with_record(record: [u8]) -> CommandResult {
  picture = painted([(:shops, 0, 0, 100, 200)])
  expect run_plan(picture, solid_walls) == no_findings()

  (earlier, file) = (saved_files(), color_png(picture))
  var chunks = png.chunks(file)
  chunks.insert(each(1, 2), Chunk { kind: "eXIf", body: record })
  write_file("plan.png", png.assemble(chunks))
  ran = run_command("{files} --width 100")
  expect saved_files() == earlier
  ran
}

test "a plan whose file says to mirror or turn it is refused" with scenarios {
  record = exif_record(each(false, true), each(2, 6, 8))
  message = "the picture's orientation says to mirror or turn it, so export the plan again"
  with_tool(() => {
    expect run_with_record(record)
      == CommandResult { exit_code: 2, stderr: "swellmap: plan.png: {message}\n" }
  })
}

test "any other orientation is ignored, and so is one that's cut short" with scenarios {
  (orientation, size) = each((0, 26), (1, 26), (9, 26), (2, 20))
  record = exif_record(each(false, true), u8(orientation))
  with_tool(() => {
    ran = run_with_record(record[..size])
    expect ran.exit_code == 0 and ran.stderr == ""
  })
}
