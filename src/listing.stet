// Puts together the rows of too-small.csv.
import ./covered
import ./lost
import ./openings
import ./promises { of_kind }
import ./raised { Layout, Strip }
import ./region_rules
import ./regions
import ./runs { Plan }
import ./scene { Scene }
import ./textures { Texture }
import ./too_small { Gauge, Kind, SmallRegion, Survey, are_all }

// The survey is of the scene's plan. `assigned` has a texture for each feature.
pub fn list(scene: Scene, take survey: Survey, assigned: [Texture]) -> List<SmallRegion> {
  proved require are_all(survey.small, :small),
    scene.gauge.is_the_list(survey.small, scene.layout().picture(), assigned)
  claim promises.is_the_table(result, scene.layout(), scene.gauge, assigned)

  under_mark = if scene.marked is some(placed) {
    covered.apply(placed, scene.plan(), edit survey, scene.gauge, assigned)
  } else {
    []
  }

  (lost_parts, places) = if scene.strip is some(made) {
    (list_lost(scene.drawn, made, assigned, scene.gauge), list_openings(made, scene.gauge))
  } else {
    ([], [])
  }

  proof told_apart(survey.small, lost_parts, places, under_mark)
  var listed = take survey.small
  listed.append(lost_parts + places + under_mark)
  listed
}

fn list_lost(drawn: Plan, made: Strip, assigned: [Texture], gauge: Gauge) -> List<SmallRegion> {
  proved require drawn.picture().is_full(),
    made.plan.picture().is_full(),
    made.is_of(made.line, drawn.picture())
  claim promises.are_lost_parts(result, Layout { drawn: drawn.picture(), line: made.line })
  claim are_all(result, :lost)

  found = regions.find(lost.find(drawn, made.plan, made.line.reach), 0)
  found.map(region => {
    SmallRegion { kind: :lost, region, patch: 0, needed: gauge.needed(assigned[region.feature]) }
  })
}

fn list_openings(made: Strip, gauge: Gauge) -> List<SmallRegion> {
  spec boxes = openings.boxes(made.alone.picture(), made.line.feature, made.line.gap)
  claim region_rules.are_regions_of(result.map(small => small.region), boxes, 0)
  claim are_all(result, :opening)

  found = openings.find(made.alone, made.line.feature, made.line.gap)
  found.map(place => {
    patch = made.line.printed_opening(place.between, gauge)
    SmallRegion { kind: :opening, region: place.region, patch, needed: raised.min_opening }
  })
}

// Lists of different kinds can be found again once they're joined.
proof fn told_apart(
  small: [SmallRegion],
  lost_parts: [SmallRegion],
  places: [SmallRegion],
  under_mark: [SmallRegion],
) {
  spec listed = small + (lost_parts + places + under_mark)

  require are_all(small, :small), are_all(lost_parts, :lost)
  require are_all(places, :opening), are_all(under_mark, :covered)

  claim of_kind(listed, :small) == small
  claim of_kind(listed, :lost) == lost_parts, of_kind(listed, :opening) == places

  prove every kind: Kind {
    of_kind(listed, kind)
      == of_kind(small, kind)
        + of_kind(lost_parts, kind)
        + of_kind(places, kind)
        + of_kind(under_mark, kind)
  }

  one_kind(small, :small)
  one_kind(lost_parts, :lost)
  one_kind(places, :opening)
  one_kind(under_mark, :covered)
}

proof fn one_kind(list: [SmallRegion], own: Kind) {
  require are_all(list, own)
  claim of_kind(list, own) == list
  claim every kind: Kind { kind == own or of_kind(list, kind).size == 0 }
}
