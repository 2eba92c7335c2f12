// `--mark`: its disc and clearing, where it's refused, and what it does to too-small.csv.
import server/scenarios { CommandResult, read_file, run_command }
import ../braille
import ../main { saved_files, with_tool }
import ../mark
import ../pixels { Raster }
import ../plain
import ./harness {
  Answer, dots_conflict, files, legend_of, no_findings, one_opening, painted, printed, raised_walls,
  run_plan, solid_walls, stalls, walls_and_fence,
}

// ### The disc and its clearing

// Whether the saved map is `unmarked`, with a disc in its clearing.
fn has_mark(unmarked: Raster<Bool>, left: Int, top: Int, side: Int = 71, gutter: Int = 24) -> Bool {
  printed("out/map.png") == plain.marked(unmarked, left, top, side, gutter)
}

test "a mark is a disc of 6 mm, at any resolution" with scenarios {
  (spot, options, width, height, left, top, side, count) = each(
    ("200,100", "", 1181, 591, 556, 261, 71, 3969),
    ("12,100", "", 1181, 591, 1, 261, 71, 3969),
    ("200,100", "--dpi 600", 2362, 1181, 1112, 522, 142, 15_856),
  )
  with_tool(() => {
    expect run_plan(painted([]), raised_walls, mark: spot, options: options) == no_findings()
    expect has_mark(plain.raster(width, height, (_, _) => false), left, top, side)
    expect printed("out/map.png").pixels.count(is_black => is_black) == count
  })
}

test "a mark clears a whole gutter around its square, at any scale" with scenarios {
  (width, options, left, top, gutter) =
    each((100, "", 556, 261, 24), (200, "--gutter 4", 1148, 558, 48))
  picture = painted([(:shops, 0, 0, 400, 200)])
  with_tool(() => {
    expect run_plan(picture, raised_walls, width: width, options: options) == no_findings()
    unmarked = printed("out/map.png")
    expect run_plan(picture, raised_walls, mark: "200,100", width: width, options: options)
      == no_findings()
    expect has_mark(unmarked, left, top, 71, gutter)
  })
}

test "the key and the report end with the mark" with scenarios {
  legend = legend_of([:aisle, :raised_wall, :shops, :toilets])
  with_tool(() => {
    expect run_plan(painted([]), legend) == no_findings()
    unmarked = printed("out/key.png")
    expect run_plan(painted([]), legend, mark: "200,100") == no_findings()
    expect (read_file("out/report.txt") else "").contains(
      "\n  Toilets (dots_coarse)\n  You are here (mark)\nRegions"
    )

    key = printed("out/key.png")
    expect key.height == 904 and key.pixels[..unmarked.pixels.size] == unmarked.pixels
    for y in unmarked.height..904 {
      expect key.row(y)[..400] == List.filled_by(400, x => plain.is_in_disc(0, 794, 71, x, y))
    }

    expect mark.label == braille.transcribe("⠽⠕⠥\u{2800}⠁⠗⠑\u{2800}⠓⠑⠗⠑")
  })
}

test "the mark isn't one of the 16 names" with scenarios {
  legend = legend_of([:aisle, :raised_wall]) + stalls(14)
  with_tool(() => {
    expect run_plan(painted([]), legend, mark: "200,100", confusable: "") == no_findings()
    expect printed("out/key.png").height == 3171
  })
}

test "a mark leaves a conflict as it was" with scenarios {
  picture = painted([(:shops, 0, 0, 300, 200), (:toilets, 300, 0, 100, 200)])
  conflict = Answer { exit_code: 1, findings: ["Regions too small to feel: 0.", dots_conflict] }
  with_tool(() => {
    expect run_plan(picture, raised_walls) == conflict
    unmarked = printed("out/map.png")
    expect run_plan(picture, raised_walls, mark: "100,100") == conflict
    expect has_mark(unmarked, 261, 261)
  })
}

// ### Where it's refused

const near_line = "is too near a raised line, so its clearing would erase some of it"
const near_solid = "is too near something solid, so its clearing would erase some of it"

// It marks the plan of the run before it, whose files have to stay as they were.
fn expect_mark_refused(spot: Str, message: Str) {
  earlier = saved_files()
  expect run_command("{files} --width 100 --mark {spot}")
    == CommandResult { exit_code: 2, stderr: "swellmap: --mark {message}\n" }
  expect saved_files() == earlier
}

test "a mark that's outside the plan, or runs off the sheet, is refused" with scenarios {
  with_tool(() => {
    expect run_plan(painted([]), raised_walls, mark: "12,100") == no_findings()
    expect_mark_refused("11,100", "is too near the edge, so its disc would run off the sheet")
    expect_mark_refused("400,100", "is outside the plan, whose last pixel is 399,199")
  })
}

// The line prints in columns 582 to 602, and in rows 287 to 307.
test "a mark whose clearing would take some of the line is refused" with scenarios {
  cross = painted([(:raised_wall, 200, 0, 1, 200), (:raised_wall, 0, 100, 400, 1)])
  with_tool(() => {
    expect run_plan(cross, raised_walls) == no_findings()
    unmarked = printed("out/map.png")
    for (spot, left, top) in [("176,76", 486, 190), ("224,124", 627, 332)] {
      expect run_plan(cross, raised_walls, mark: spot) == no_findings()
      expect has_mark(unmarked, left, top)
    }

    for spot in ["200,50", "177,76", "176,77", "223,124", "224,123"] {
      expect_mark_refused(spot, near_line)
    }
  })
}

// The clearing's last dot is in column 650.
test "a mark whose clearing would open a solid wall is refused" with scenarios {
  picture = painted([(:wall, each(192, 216), 0, 16, 200)])
  with_tool(() => {
    expect run_plan(picture, solid_walls) == no_findings()
    expect_mark_refused("200,100", near_solid)
  })
}

test "a mark may take a solid wall's gutter, or a wall that prints no dot" with scenarios {
  (thick, hairline) = (painted([(:wall, 217, 0, 16, 200)]), painted([(:wall, 200, 0, 1, 200)]))
  with_tool(() => {
    expect run_plan(thick, solid_walls) == no_findings()
    unmarked = printed("out/map.png")
    expect run_plan(thick, solid_walls, mark: "200,100") == no_findings()
    expect has_mark(unmarked, 556, 261)

    expect run_plan(hairline, solid_walls, mark: "200,100") == Answer {
      exit_code: 0,
      findings: ["Regions too small to feel: 1."],
      rows: ["Wall,200,0,1,200,0.00,1.50"],
    }
  })
}

test "a mark that would take some of both the line and a solid wall is refused for the line"
    with scenarios {
  picture = painted([(:wall, 170, 0, 20, 200), (:fence, 215, 0, 3, 200)])
  with_tool(() => {
    expect run_plan(picture, walls_and_fence).exit_code == 0
    expect_mark_refused("200,100", near_line)
    expect_mark_refused("170,100", near_solid)
  })
}

test "a mark may take a solid wall that the line's strip has left no dot" with scenarios {
  alone = painted([(:wall, 222, 0, 16, 200)])
  fenced = painted([(:wall, 222, 0, 16, 200), (:fence, 238, 0, 3, 200)])
  with_tool(() => {
    expect run_plan(alone, walls_and_fence) == no_findings()
    expect_mark_refused("210,100", near_solid)
    expect run_plan(fenced, walls_and_fence, mark: "210,100") == Answer {
      exit_code: 0,
      findings: ["Regions too small to feel: 1."],
      rows: ["Wall,222,0,8,200,0.00,1.50"],
    }
  })
}

// ### What it does to too-small.csv

test "a stall that the clearing covers is listed, after one that's too small" with scenarios {
  picture = painted([(:shops, 180, 80, 40, 40), (:shops, 300, 150, 20, 20)])
  rows: List<Text> = ["Shops,300,150,20,20,2.96,6.00", "Shops,180,80,40,40,0.00,6.00"]
  with_tool(() => {
    expect run_plan(picture, raised_walls, mark: "200,100")
      == Answer { exit_code: 0, findings: ["Regions too small to feel: 2."], rows }
    expect run_plan(picture, raised_walls, mark: "164,100").rows == rows[..1]
    expect run_plan(picture, raised_walls, mark: "310,160").rows
      == ["Shops,300,150,20,20,0.00,6.00"]
  })
}

test "a small stand keeps its patch only if the clearing leaves a square of it" with scenarios {
  (left, width, spot, row) = each(
    (185, 30, "200,100", "Shops,185,85,30,30,0.00,6.00"),
    (185, 30, "225,100", "Shops,185,85,30,30,0.00,6.00"),
    (185, 30, "232,100", "Shops,185,85,30,30,5.41,6.00"),
    (100, 200, "200,100", "Shops,100,85,200,30,5.41,6.00"),
  )
  with_tool(() => {
    expect run_plan(painted([(:shops, left, 85, width, 30)]), raised_walls, mark: spot)
      == Answer { exit_code: 0, findings: ["Regions too small to feel: 1."], rows: [row] }
  })
}

test "a narrow part keeps its patch only if the clearing leaves a square of it" with scenarios {
  booth = painted([(:shops, 0, 0, 100, 200), (:shops, 100, 94, 12, 12), (:shops, 112, 88, 24, 24)])
  with_tool(() => {
    expect run_plan(booth, raised_walls, mark: "124,100").rows == ["Shops,117,88,19,24,0.00,6.00"]
    expect run_plan(booth, raised_walls, mark: "160,100").rows == ["Shops,117,88,19,24,2.70,6.00"]
  })
}

test "a small region and its narrow part each lose their own patch" with scenarios {
  picture = painted([(:shops, 0, 0, 100, 200), (:shops, 105, 90, 50, 20)])
  with_tool(() => {
    for (spot, whole, narrow) in [
      (none, "2.96", "2.96"),
      (some("150,100"), "2.96", "0.00"),
      (some("130,100"), "0.00", "0.00"),
    ] {
      expect run_plan(picture, walls_and_fence, mark: spot) == Answer {
        exit_code: 0,
        findings: ["Regions too small to feel: 2."],
        rows: ["Shops,105,90,50,20,{whole},6.00", "Shops,117,90,38,20,{narrow},6.00"],
      }
    }
  })
}

test "a mark doesn't change a blank name's row, or an opening's" with scenarios {
  yard = painted([(:shops, 0, 0, 400, 200), (:aisle, 185, 85, 30, 30)])
  door = painted([(:raised_wall, 200, 0, 2, 200), (:aisle, 200, 90, 2, 18)])
  with_tool(() => {
    expect run_plan(yard, raised_walls, mark: "200,100").rows == ["Aisle,185,85,30,30,5.41,6.00"]
    expect run_plan(door, raised_walls, mark: "176,100")
      == one_opening(["Opening in Wall,200,90,2,18,2.96,3.00"])
  })
}
