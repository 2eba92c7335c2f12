// The command: it reads the three inputs, and saves what's made of them.
import cli
import io
import printf
import system
import ./confusions
import ./conversion { Conversion, TooLarge }
import ./legend
import ./mark { Misplaced, Spot }
import ./matching
import ./paper { Dpi }
import ./png
import ./png_read
import ./raised { LineWidth }
import ./raster
import ./report
import ./settings { Gutter, Settings, Width }
import ./too_small { MinPatch }

// Turns a flat-colored PNG plan into textures for raised printing.
data Options {
  plan: cli.File,
  legend: cli.File,  // a CSV file with the columns color and name, and maybe texture and braille
  confusable: cli.File,  // a CSV file with easily confused textures on each row
  out: cli.File,  // the folder for map.png, key.png, too-small.csv and report.txt
  width: Width,  // the map's width on paper
  dpi: Dpi = 300,  // the printer's resolution
  gutter: Gutter = 2,  // the clear gap between regions
  min_patch: MinPatch = 6,  // the side of the smallest square of texture that can be felt
  line_width: LineWidth = 1.5,  // the least that the texture `line` is wide on paper
  mark: Spot?,  // the plan's pixel where a disc says "you are here", from 0,0 at the top left
}

Options is cli.Cli {
  plan as "PLAN",
  out as "--out FOLDER",
  width as "--width MM",
  gutter as "--gutter MM",
  min_patch as "--min-patch MM",
  line_width as "--line-width MM",
  mark as "--mark X,Y"
}

table Outcome    | exit_code: u8 {
  ready          | 0
  needs_checking | 1
  bad_input      | 2
  not_saved      | 3
}

type Failure { outcome: Outcome, message: Text }

fn bad_input(take message: Text) -> Failure { Failure { outcome: :bad_input, message } }

// The files are saved in this order.
table Output | file_name: Str {
  report     | "report.txt"
  too_small  | "too-small.csv"
  key        | "key.png"
  map        | "map.png"
}

fn Output.path(self, folder: Path) -> Path { "{folder}/{@file_name}" }

fn Output.contents(self, made: Conversion) -> List<u8> {
  match self {
    :report => report.summary(made).into_bytes()
    :too_small => report.small_regions(made).into_bytes()
    :key => png.encode(made.key, made.gauge.dpi)
    :map => png.encode(made.map, made.gauge.dpi)
  }
}

fn read_text(file: cli.File) -> Text {
  io.read_text(file.path()) catch e { fail bad_input("{e.unquoted()}") }
}

fn convert(options: Options) -> Conversion {
  (legend_text, table_text) = (read_text(options.legend), read_text(options.confusable))
  meanings = legend.parse(legend_text) catch e { fail bad_input("{options.legend.text()}: {e}") }
  if options.mark is not none and meanings.twin_of(mark.label) is some(twin) {
    fail bad_input(
      "{options.legend.text()}: {twin.name} and the label of --mark are the same in braille"
    )
  }

  confusable = confusions.parse(table_text) catch e {
    fail bad_input("{options.confusable.text()}: {e}")
  }

  file = io.read(options.plan.path()) catch e { fail bad_input("{e.unquoted()}") }
  (swatches, line) = (meanings.swatches, meanings.line())
  picture = png_read.map_bands(file, band => matching.match_band(band, swatches, line)) catch e {
    fail bad_input("{options.plan.text()}: {e.message}")
  }

  Options { width, dpi, gutter, min_patch, line_width, .. } = options
  settings = Settings { width, dpi, gutter, min_patch, line_width, spot: options.mark }
  conversion.convert(matching.join(picture), meanings, confusable, settings) catch e {
    fail bad_input(match e {
      TooLarge(sheet) =>
        "the {sheet.name} would be more than {raster.max_side.with_commas()} dots long"
      Misplaced(reason) => "--mark {reason.message()}"
    })
  }
}

fn refuse_to_overwrite_inputs(options: Options) {
  for output in Output.all {
    path = output.path(options.out.path())
    for input in [options.plan, options.legend, options.confusable] {
      if io.is_same_file(input.path(), path) {
        fail bad_input("{input.text()} would be overwritten, so choose another folder for --out")
      }
    }
  }
}

// A map beside another run's key would mislead its reader. So runs take turns, and the old map is
// removed first and the new one is saved last.
fn save(made: Conversion, folder: Path) {
  io.make_folders(folder)
  _lock = io.lock("{folder}/")
  io.remove(Output.map.path(folder))
  for output in Output.all { io.save(output.path(folder), output.contents(made)) }
}

fn run(options: Options) -> Outcome {
  made = convert(options)
  {
    refuse_to_overwrite_inputs(options)
    save(made, options.out.path())
  } catch io.Error(e) {
    fail Failure { outcome: :not_saved, message: "{e.unquoted()}" }
  }

  for line in report.summary(made).lines() { Console.print(printf.replace_control_chars(line)) }
  if report.warnings(made).is_empty() { :ready } else { :needs_checking }
}

fn main() -> u8 {
  options = cli.read<Options>("swellmap", reject_repeats: true) catch e { return cli.report(e) }
  outcome = run(options) catch e {
    return io.report(e.outcome.exit_code, "swellmap: {system.unquoted_line(e.message)}")
  }

  outcome.exit_code
}
