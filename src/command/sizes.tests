// The regions and the parts of them that are listed as too small to feel.
import server/scenarios { read_file, run_command }
import ../main { with_tool }
import ./harness {
  Answer, dots_conflict, files, no_findings, painted, partition, run_plan, solid_walls,
  walls_and_fence,
}

test "both regions of a plan are too small if it's printed small" with scenarios {
  with_tool(() => {
    expect run_command("{files} --dpi 150 --width 10.16").exit_code == 0
    expect read_file("out/too-small.csv")
      == "name,left,top,width,height,patch_mm,needed_mm\nHall,0,0,1,1,3.04,6.00\nShop,1,0,1,1,3.04,6.00\n"
  })
}

test "a footbridge that falls between two stripes is listed" with scenarios {
  picture = painted([
    (:platform, 0, 0, 100, 200),
    (:platform, 300, 0, 100, 200),
    (:platform, 100, 82, 200, 20),
  ])
  with_tool(() => {
    expect run_plan(picture, solid_walls) == Answer {
      exit_code: 0,
      findings: ["Regions too small to feel: 1."],
      rows: ["Platform,125,82,150,20,2.96,10.00"],
    }
  })
}

test "a tiny booth off a large room is listed" with scenarios {
  picture =
    painted([(:shops, 0, 0, 100, 200), (:shops, 100, 94, 12, 12), (:shops, 112, 88, 24, 24)])
  with_tool(() => {
    expect run_plan(picture, solid_walls) == Answer {
      exit_code: 0,
      findings: ["Regions too small to feel: 1."],
      rows: ["Shops,117,88,19,24,2.70,6.00"],
    }
  })
}

test "a hairline wall is listed, though it's joined to a thick one" with scenarios {
  with_tool(() => {
    expect run_plan(partition(14), solid_walls).rows == ["Wall,195,48,14,152,1.43,1.50"]
    expect run_plan(partition(15), solid_walls) == no_findings()
  })
}

test "every kind of row is listed in its order, and so are four warnings" with scenarios {
  picture = painted([
    (:shops, 0, 0, 100, 100),
    (:toilets, 0, 100, 100, 100),
    (:shops, 100, 20, 60, 12),
    (:fence, 250, 0, 3, 200),
    (:aisle, 250, 90, 3, 18),
    (:toilets, 253, 20, 6, 30),
    (:shops, 300, 20, 40, 40),
    (:shops, 300, 150, 20, 20),
    (:wall, 150, 150, 50, 50),
    (:fence, 170, 149, 1, 1),
    (:pond, 350, 100, 50, 50),
  ])
  with_tool(() => {
    expect run_plan(picture, walls_and_fence, mark: "320,40") == Answer {
      exit_code: 1,
      findings: [
        "Pixels that had only a rough match in the legend: 2,501.",
        "Regions too small to feel: 7.",
        dots_conflict,
        "Not in the legend: 2,500 pixels, starting with #00ffff at pixel 350,100.",
        "Read as an edge, not as Fence: 1 pixel, starting at pixel 170,149.",
        "Narrow openings in Fence: 1.",
      ],
      rows: [
        "Shops,300,150,20,20,2.96,6.00",
        "Aisle,100,0,43,15,1.69,6.00",
        "Aisle,317,0,6,20,0.00,6.00",
        "Shops,117,20,43,12,0.93,6.00",
        "Toilets,253,20,6,30,0.00,10.00",
        "Opening in Fence,250,90,3,18,2.96,3.00",
        "Shops,300,20,40,40,0.00,6.00",
      ],
    }

    expect (read_file("out/report.txt") else "").contains("\n  You are here (mark)\nPixels")
  })
}
