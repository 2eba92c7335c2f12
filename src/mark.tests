import ./paper { Scale }

// The plan is 400 by 200, and at 254 dpi a dot is a tenth of a millimeter.
fn placed(x: Int, y: Int, width: Int) -> Mark {
  scale = Scale.to_width(400, 200, width) else panic("it's small")
  place(Spot { x, y }, Gauge { scale, dpi: 254, margin: 10, min_patch: 6 })
}

test "a spot is two whole numbers and a comma" {
  expect Spot.read("200,0") == Spot { x: 200, y: 0 }

  written = each("", "200", "200,", ",1", "200,100,5", "200.5,100", "200,-1", "-1,2", "1, 2", "x,y")
  expect Spot.read(written) is none
}

test "the disc is as large at every scale, around the dot under the pixel's center" {
  (width, left, top) = each((200, 70, 20), (400, 170, 70), (800, 371, 171), (1000, 471, 221))
  expect placed(200, 100, width) == Mark {
    disc: Disc { left, top, side: 60 },
    clearing: Area { left: left - 20, top: top - 20, right: left + 80, bottom: top + 80 },
  }
}

test "a disc is round, and reaches each side of its square" {
  disc = Disc { left: 1, top: 0, side: 5 }
  rows = List.filled_by(6, y => List.filled_by(7, x => if disc.is_black(x, y) { "#" } else { "." }))
  expect rows.map(row => row.join(""))
    == ["..###..", ".#####.", ".#####.", ".#####.", "..###..", "......."]
}

test "the sheet's edge may cut the clearing, but not the square" {
  expect placed(30, 30, 400).clearing == Area { left: 0, top: 0, right: 80, bottom: 80 }
  expect placed(370, 170, 400).clearing == Area { left: 320, top: 120, right: 400, bottom: 200 }

  (x, y) = each((29, 30), (30, 29), (371, 170), (370, 171))
  expect placed(x, y, 400) fails :off_sheet
}

test "a spot outside the plan is refused, however far" {
  (x, y) = each((400, 100), (200, 200), (Int.max_value(), 0), (0, Int.max_value()))
  expect placed(x, y, 400) fails :outside_plan(400, 200)
}
