// Reads the table of textures that are easily confused.
import csv
import ./tables { Mistake }
import ./textures { Texture }

// Each group is a row of the table.
pub data Confusions { groups: List<List<Texture>> }

// Any two textures in one row are confusable, in either order.
pub fn Confusions.has(self, first: Texture, second: Texture) -> Bool {
  @groups.any(group => group.has(first) and group.has(second))
}

pub fn parse(text: Str) -> Confusions {
  // A comment becomes an empty line, so that later lines keep their numbers.
  with_lf = text.trim_prefix("\u{feff}").replace("\r\n", "\n").replace("\r", "\n")
  uncommented = with_lf.lines().map(without_comment).join("\n")

  var rows = csv.reader(uncommented, ','), groups = List<List<Texture>>()
  while rows.next() {
    var group = List<Texture>()
    for name in rows.row {
      if not name.is_blank() { _ = group.push_unique(tables.texture_named(name, rows.line)) }
    }

    if group is [alone] {
      fail Mistake { line: rows.line, message: "nothing is listed with {alone.name}" }
    }

    if not group.is_empty() { groups.push(group) }
  }

  Confusions { groups }
}

fn without_comment(line: Str) -> Text {
  (cells, comment) = line.cut('#')

  // If a spreadsheet put the comment's cell in quotes, the closing one has just been cut off.
  if comment is not none and cells.count("\"") % 2 == 1 { "{cells}\"" } else { cells }
}
