part of matching

// Whether `count` rows have been matched, from row `own` on.
spec fn is_done(rows: Rows<Run>, doubts: Doubts, drawing: Drawing, own: Int, count: Int) -> Bool {
  rows.is_closed()
    and rows.starts.size == count + 1
    and (every n in 0..count { is_matched_row(rows.line(n), drawing, own + n) })
    and (doubts.strays is not none) == has_stray(drawing, own, own + count)
}

// Comparing a row's runs finds its misread pixels.
proof fn misread_in_row(
  drawing: Drawing,
  line: Feature,
  y: Int,
  named: [Run],
  sure: [Run],
  settled: [Run],
) {
  require drawing.named().has_row(y, named), drawing.sure().has_row(y, sure)
  require is_matched_row(settled, drawing, y),
    0 <= y < drawing.height(),
    not drawing.swatches.is_empty()
  claim every x in 0..drawing.width {
    drawing.is_misread(line, x, y)
      == ((set_at(named, x) & ~set_at(settled, x)) == features.only(line))
  }

  claim named != sure or every x in 0..drawing.width { not drawing.is_misread(line, x, y) }

  color_rules.every_pixel_is_matched(drawing, y)
  prove every x in 0..drawing.width {
    drawing.is_misread(line, x, y)
      == ((set_at(named, x) & ~set_at(settled, x)) == features.only(line))
  } by {
    less_one_feature(set_at(named, x), set_at(settled, x))
  }
}

proof fn less_one_feature(set: FeatureSet, other: FeatureSet) {
  require set == 0 or features.is_single(set), features.is_single(other)
  claim (set & ~other) == if set == other { 0 } else { set } by bits
}
