part of bands

pub proof fn colors_of_run(row: [ColorRun], n: Int) {
  require is_color_row(row, color_start(row, row.size)), 0 <= n < row.size
  claim every x in color_start(row, n)..row[n].end { color_at(row, x) == row[n].color }
}

// As `runs.same_start`.
pub proof fn same_colors(row: [ColorRun], other: [ColorRun]) {
  spec width = color_start(row, row.size)

  require is_color_row(row, width), is_color_row(other, color_start(other, other.size))
  require row.size <= other.size
  require every n in 0..row.size {
    row[n].color == other[n].color and row[n].end <= other[n].end
  }

  require every n in 0..row.size - 1 { row[n].end == other[n].end }

  claim every x in 0..width { color_at(other, x) == color_at(row, x) }
}

proof fn first_change(changes: u32) {
  require changes != 0

  spec first = changes.trailing_zeros()
  claim first < 32, has_bit(changes, first), every k in 0..first { not has_bit(changes, k) }
  claim every k in 0..32 {
    has_bit(changes & (changes - 1), k) == (has_bit(changes, k) and k != first)
  }
}

proof fn one_more_cut(
  found: [ColorRun],
  more: [ColorRun],
  before: [ColorRun],
  colors: [Rgb],
  x: Int,
) {
  require is_cut(found, before, colors, x), 0 <= x < colors.size
  require more.size == found.size + 1, found.is_prefix_of(more)
  require more[found.size].end == x + 1, more[found.size].color == colors[x]
  claim is_cut(more, before, colors, x + 1)
}
