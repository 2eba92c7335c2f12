// Walls that print as a raised line: its strip, what that takes, and its openings.
import server/scenarios { read_file }
import ../main { with_tool }
import ../plain
import ./harness {
  Answer, dots_conflict, drawn, no_findings, one_opening, painted, printed, raised_walls, run_plan,
}

// ### The line and its strip

fn is_map(is_black: fn(Int, Int) -> Bool) -> Bool {
  dots = printed("out/map.png")
  dots == plain.raster(dots.width, dots.height, is_black)
}

test "a hairline prints as a raised line, a gutter from the stairs" with scenarios {
  picture = painted([(:stairs, 0, 0, 200, 200), (:raised_wall, 200, 0, 1, 200)])
  with_tool(() => {
    expect run_plan(picture, raised_walls) == no_findings()
    expect is_map((x, _) => x <= 554 or 582 <= x <= 602)
    expect (read_file("out/report.txt") else "").contains("\n  Wall (line)\n")

    key = printed("out/key.png")
    for y in 148..378 {
      expect key.row(y)[..400] == List.filled_by(400, x => 254 <= y <= 271 and x <= 353)
    }
  })
}

test "a line that falls between two dots is printed" with scenarios {
  picture = drawn(4000, 400, (x, _) => if x == 2000 { :raised_wall } else { :aisle })
  with_tool(() => {
    expect run_plan(picture, raised_walls) == no_findings()
    expect is_map((x, _) => 582 <= x <= 599)
  })
}

test "a line parts its neighbors if its strip is wide enough, and touches them" with scenarios {
  picture = painted([
    (:shops, 0, 0, 200, 200),
    (:toilets, 200, 0, 200, 200),
    (:raised_wall, 200, 0, 1, 200),
  ])
  with_tool(() => {
    expect run_plan(picture, raised_walls) == no_findings()
    expect run_plan(picture, raised_walls, options: "--line-width 0.5")
      == Answer { exit_code: 1, findings: ["Regions too small to feel: 0.", dots_conflict] }
    expect run_plan(picture, raised_walls, confusable: "line,dots_fine\n") == Answer {
      exit_code: 1,
      findings: [
        "Regions too small to feel: 0.",
        "Conflict: Wall (line) touches Shops (dots_fine).",
      ],
    }
  })
}

test "a room is measured by what the strip leaves of it, and one that it takes is lost"
    with scenarios {
  cramped = painted([
    (:raised_wall, 100, 50, 52, 52),
    (:shops, 102, 52, 48, 48),
    (:toilets, 152, 60, 8, 30),
  ])
  roomy = painted([(:raised_wall, 100, 50, 53, 53), (:shops, 102, 52, 49, 49)])
  with_tool(() => {
    expect run_plan(cramped, raised_walls) == Answer {
      exit_code: 0,
      findings: ["Regions too small to feel: 2."],
      rows: ["Shops,110,60,32,32,5.92,6.00", "Toilets,152,60,8,30,0.00,10.00"],
    }

    expect run_plan(roomy, raised_walls) == no_findings()
  })
}

// ### Openings

test "a doorway that prints under 3 mm is a warning" with scenarios {
  narrow = painted([(:raised_wall, 200, 0, 2, 200), (:aisle, 200, 90, 2, 18)])
  wide = painted([(:raised_wall, 200, 0, 2, 200), (:aisle, 200, 90, 2, 19)])
  with_tool(() => {
    expect run_plan(narrow, raised_walls) == one_opening(["Opening in Wall,200,90,2,18,2.96,3.00"])
    expect run_plan(wide, raised_walls) == no_findings()
  })
}

test "a room's only door is listed if it closes in print" with scenarios {
  picture = painted([
    (:raised_wall, 100, 50, 100, 100),
    (:shops, 102, 52, 96, 96),
    (:aisle, 140, 148, 6, 2),
  ])
  with_tool(() => {
    expect run_plan(picture, raised_walls) == one_opening(["Opening in Wall,140,148,6,2,0.00,3.00"])
  })
}

test "a break in a diagonal wall is an opening" with scenarios {
  picture =
    drawn(400, 200, (x, y) => if x == 100 + y and y is not 90..=99 { :raised_wall } else { :aisle })
  with_tool(() => {
    expect run_plan(picture, raised_walls) == one_opening([
      "Aisle,118,0,14,14,0.00,6.00",
      "Aisle,268,186,14,14,0.00,6.00",
      "Opening in Wall,189,89,12,12,0.93,3.00",
    ])
  })
}

test "a sharp corner between two walls is no opening" with scenarios {
  picture = drawn(400, 200, (x, y) => if x == 100 + y or y == 100 { :raised_wall } else { :aisle })
  with_tool(() => {
    ran = run_plan(picture, raised_walls)
    expect ran.exit_code == 0 and ran.findings == ["Regions too small to feel: 4."]
    expect ran.rows.size == 4 and ran.rows.all(row => row.starts_with("Aisle,"))
  })
}

test "a narrow passage is both a lost part and an opening" with scenarios {
  picture = painted([
    (:raised_wall, 100, 92, 200, 16),
    (:shops, 0, 0, 100, 200),
    (:shops, 100, 94, 200, 12),
  ])
  with_tool(() => {
    expect run_plan(picture, raised_walls)
      == one_opening(["Shops,124,94,176,12,0.00,6.00", "Opening in Wall,100,94,200,12,1.43,3.00"])
  })
}

test "the warning about openings comes last, and counts their places" with scenarios {
  picture = painted([
    (:raised_wall, 200, 0, 2, 200),
    (:aisle, 200, 20, 2, 9),
    (:aisle, 200, 150, 2, 9),
    (:pond, 0, 0, 50, 50),
  ])
  with_tool(() => {
    findings = run_plan(picture, raised_walls).findings
    expect findings[findings.size - 2].starts_with("Not in the legend")
    expect findings.last() == "Narrow openings in Wall: 2."
  })
}
