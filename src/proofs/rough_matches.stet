part of rough_matches

pub proof fn near_by_columns(picture: Picture, y: Int, columns: [Run]) {
  spec reach = min(blend_radius, picture.height)

  require 0 <= y < picture.height, picture.has_columns(max(y - reach, 0), y + reach + 1, columns)

  claim has_near(columns, picture, y)

  prove every x in -blend_radius..picture.width + blend_radius {
    every feature in 0..16 {
      has_bit(set_at(columns, x), feature) == any near_y in y - blend_radius..y + blend_radius + 1 {
        has_bit(picture.at(x, near_y), feature)
      }
    }
  } by {
    pictures.features_of_columns(picture, x, max(y - reach, 0), y + reach + 1)
  }
}

// Whether run `n` has what's known of its pixels.
spec fn RoughMatches.is_stretch(self, n: Int, drawing: Drawing, y: Int) -> Bool {
  require 0 <= n < @row.size, @places.size == @row.size + 1

  place = @places[n]
  0 <= place
    and @places[n + 1] == place + Int(@row[n].set == 0)
    and @places[n + 1] <= min(@colors.size, @near.size)
    and every x in start_of(@row, n)..@row[n].end {
      @row[n].set == drawing.sure().at(x, y)
        and if @row[n].set == 0 {
          @colors[place] == drawing.color(x, y)
            and @near[place] == drawing.sure().near(x, y, blend_radius)
        }
    }
}

spec fn RoughMatches.is_collected(self, drawing: Drawing, y: Int, end: Int) -> Bool {
  runs.is_in_order(@row)
    and width_of(@row) == end
    and @places.size == @row.size + 1
    and @places[0] == 0
    and every n in 0..@row.size { @is_stretch(n, drawing, y) }
}

spec fn RoughMatches.is_unpadded(self) -> Bool {
  @places.last() == @colors.size and @near.size == @colors.size
}

// Whether the lanes have the answers for the stretches from `first` on.
spec fn is_block(
  sets: [FeatureSet; lanes],
  blends: u16,
  colors: [Rgb],
  near: [FeatureSet],
  first: Int,
  swatches: [Swatch],
) -> Bool {
  0 <= first and first + lanes <= min(colors.size, near.size) and every k in 0..lanes {
    sets[k] == color_rules.rough_match(colors[first + k], swatches, near[first + k])
      and has_bit(blends, k) == color_rules.is_blend(colors[first + k], swatches, near[first + k])
  }
}
