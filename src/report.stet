// Tells the instructor what was made, and what to check before printing it.
import csv
import ./conversion { Conversion }
import ./features { Feature }
import ./mark
import ./paper
import ./sheet { Sheet }
import ./too_small { SmallRegion }

// What could mislead the map's reader.
pub fn warnings(made: Conversion) -> List<Text> {
  claim result.size
    == made.assigned.conflicts.size
      + Int(not made.assigned.is_best)
      + Int(made.doubts.strays is not none)
      + Int(made.doubts.misread is not none)
      + Int(any small in made.listed { small.kind is :opening })

  var lines = made.assigned.conflicts.map(pair => {
    "Conflict: {describe(made, pair.first)} touches {describe(made, pair.second)}."
  })

  if not made.assigned.is_best {
    lines.push("The search for textures was cut short, so others may have fewer conflicts.")
  }

  if made.doubts.strays is some(strays) {
    first = "#{strays.color.hex(6)} at pixel {strays.x},{strays.y}"
    lines.push(
      "Not in the legend: {strays.count.with_noun("pixel", "pixels")}, starting with {first}."
    )
  }

  if made.doubts.misread is some(misread) {
    (name, count) = (made.entries[misread.line].name, misread.count.with_noun("pixel", "pixels"))
    first = "pixel {misread.x},{misread.y}"
    lines.push("Read as an edge, not as {name}: {count}, starting at {first}.")
  }

  if made.listed.first_where(small => small.kind is :opening) is some(opening) {
    count = made.listed.count(small => small.kind is :opening)
    lines.push("Narrow openings in {name_of(made, opening)}: {count.with_commas()}.")
  }

  lines
}

// It's plain sentences, which a screen reader handles better than columns.
pub fn summary(made: Conversion) -> Text {
  var lines: List<Text> = [
    "The map is {size_on_paper(made, made.map)}, and the key is {size_on_paper(made, made.key)}.",
    "Print both at actual size ({made.gauge.dpi} dpi). Fitting them to the page changes the textures.",
    "The key, from the top:",
  ]

  for feature in 0..made.entries.size { lines.push("  {describe(made, feature)}") }
  if made.marked is not none { lines.push("  {mark.name} (mark)") }
  if made.doubts.unsure > 0 {
    lines.push(
      "Pixels that had only a rough match in the legend: {made.doubts.unsure.with_commas()}."
    )
  }

  lines.push("Regions too small to feel: {made.listed.size.with_commas()}.")
  lines.append(warnings(made))
  lines.join("\n") + "\n"
}

fn describe(made: Conversion, feature: Feature) -> Text {
  "{made.entries[feature].name} ({made.assigned.textures[feature].name})"
}

fn size_on_paper(made: Conversion, printed: Sheet) -> Text {
  dpi = made.gauge.dpi
  "{paper.millimeters(printed.width, dpi)} by {paper.millimeters(printed.height, dpi)} mm"
}

// Places are in the plan's pixels, since that's where the instructor will mend them.
pub fn small_regions(made: Conversion) -> Text {
  var rows = csv.Writer.for_people(',', line_ending: :lf)
  rows.write_row(["name", "left", "top", "width", "height", "patch_mm", "needed_mm"])
  for small in made.listed {
    if small.kind is :opening {
      add_row(edit rows, "Opening in {name_of(made, small)}", small)
    } else {
      add_row(edit rows, name_of(made, small), small)
    }
  }

  rows.take_text()
}

fn name_of(made: Conversion, small: SmallRegion) -> Str { made.entries[small.region.feature].name }

fn add_row(edit rows: csv.Writer, name: Str, small: SmallRegion) {
  region = small.region
  rows.write_row([
    name,
    "{region.left}",
    "{region.top}",
    "{region.right - region.left}",
    "{region.bottom - region.top}",
    "{small.patch}",
    "{small.needed}",
  ])
}
