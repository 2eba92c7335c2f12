// Reads the legend, which says what each color of the plan means.
import colors
import csv
import ./braille { Cell }
import ./features { Feature, max_features }
import ./raster { Rgb }
import ./tables { Mistake }
import ./textures { Texture }

// `label` is what the key says, and `pinned` is a texture that the instructor chose.
pub data Entry { name: Text, label: List<Cell>, pinned: Texture? = none }

pub data Swatch { color: Rgb, feature: Feature }

// There's an entry for each feature, and a swatch for each color. Rows that have the same name are
// one feature with several colors.
pub type Legend { pub readonly entries: List<Entry> = [], pub readonly swatches: List<Swatch> = [] }

const columns: List<Text> = ["color", "name", "texture", "braille"]

pub fn parse(text: Str) -> Legend {
  var rows = csv.named_reader(text, ',')
  check_header(rows.names)

  var legend = Legend {}, last_line = rows.line
  while rows.next() {
    if rows.row.all(value => value.is_blank()) { continue }
    feature = legend.feature_named(field(rows, "name"), field(rows, "braille"), rows.line)
    legend.add_color(feature, field(rows, "color"), rows.line)
    legend.pin(feature, field(rows, "texture"), rows.line)
    last_line = rows.line
  }

  if legend.entries.is_empty() {
    fail Mistake { line: 1, message: "the legend has no colors" }
  }

  check_enough_patterns(legend.entries, last_line)
  legend
}

fn check_header(names: [Text]) {
  if not names.has("color") or not names.has("name") {
    fail Mistake { line: 1, message: "the first row has to name the columns color and name" }
  }

  if names.first_where(name => not columns.has(name)) is some(unknown) {
    fail Mistake { line: 1, message: "\"{unknown}\" isn't a column. They are {columns.join(", ")}" }
  }
}

fn check_enough_patterns(entries: [Entry], line: Size) {
  patterns = Texture.all.count(texture => texture.is_pattern())
  if entries.count(entry => entry.pinned?.is_pattern() else true) > patterns {
    fail Mistake {
      line,
      message: "there are only {patterns} patterns, so make a name blank or solid",
    }
  }
}

// An optional column that's left out is empty in every row.
fn field(rows: csv.Reader, column: Str) -> Str { (rows.get(column) else "").trim() }

// Adds the feature if it's new. Its label is `wording`, or its name if that's empty.
fn Legend.feature_named(edit self, name: Str, wording: Str, line: Size) -> Feature {
  if name.is_empty() { fail Mistake { line, message: "the name is missing" } }
  if @entries.find_where(entry => entry.name == name) is some(known) {
    if not wording.is_empty() and label_for(wording, line) != @entries[known].label {
      fail Mistake { line, message: "{name} already has other braille" }
    }

    return known
  }

  label = label_for(if wording.is_empty() { name } else { wording }, line)
  if @twin_of(label) is some(twin) {
    fail Mistake { line, message: "{name} and {twin.name} are the same in braille" }
  }

  feature = Feature.of(@entries.size) else fail Mistake {
    line,
    message: "there can be only {max_features} names, so give some colors the same name",
  }

  @entries.push(Entry { name, label })
  feature
}

pub fn Legend.line(self) -> Feature? { try @entries.find_where(entry => entry.pinned == :line) }

// The entry that a reader couldn't tell from this label.
pub fn Legend.twin_of(self, label: [Cell]) -> read Entry? {
  words = braille.words(label)
  @entries.first_where(entry => braille.words(entry.label) == words)
}

fn label_for(text: Str, line: Size) -> List<Cell> {
  braille.transcribe(text) catch e {
    fail Mistake {
      line,
      message: "\"{e.character}\" has no sign here, so respell it in the braille column",
    }
  }
}

fn Legend.add_color(edit self, feature: Feature, text: Str, line: Size) {
  parsed = colors.parse(text)
    else fail Mistake { line, message: "\"{text}\" isn't a color, such as #ff8800 or orange" }
  if parsed.alpha() != 255 { fail Mistake { line, message: "{text} isn't opaque" } }

  color = raster.rgb(parsed.red(), parsed.green(), parsed.blue())
  if @swatches.any(swatch => swatch.color == color) {
    fail Mistake { line, message: "{text} is listed twice" }
  }

  @swatches.push(Swatch { color, feature })
}

fn Legend.pin(edit self, feature: Feature, name: Str, line: Size) {
  if name.is_empty() { return }
  texture = tables.texture_named(name, line)
  entry = @entries[feature]
  if entry.pinned == texture { return }
  if entry.pinned is some(earlier) {
    fail Mistake { line, message: "{entry.name} already has the texture {earlier.name}" }
  }

  if @entries.first_where(other => other.pinned == texture) is some(owner) {
    fail Mistake {
      line,
      message: "{texture.name} already means {owner.name}. To share it, use the same name",
    }
  }

  @entries[feature].pinned = texture
}
