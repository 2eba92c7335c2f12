// The regions and the parts of them that are listed as too small to feel.
import server/scenarios { read_file, run_command }
import ../main { with_tool }
import ./harness { Answer, files, no_findings, painted, partition, run_plan, solid_walls }

test "both regions of a plan are too small if it's printed small" with scenarios {
  with_tool(() => {
    expect run_command("{files} --dpi 150 --width 10.16").exit_code == 0
    expect read_file("out/too-small.csv")
      == "name,left,top,width,height,patch_mm,needed_mm\nHall,0,0,1,1,3.04,6.00\nShop,1,0,1,1,3.04,6.00\n"
  })
}

test "a footbridge that falls between two stripes is listed" with scenarios {
  picture = painted([
    (:platform, 0, 0, 100, 200),
    (:platform, 300, 0, 100, 200),
    (:platform, 100, 82, 200, 20),
  ])
  with_tool(() => {
    expect run_plan(picture, solid_walls) == Answer {
      exit_code: 0,
      findings: ["Regions too small to feel: 1."],
      rows: ["Platform,125,82,150,20,2.96,10.00"],
    }
  })
}

test "a tiny booth off a large room is listed" with scenarios {
  picture =
    painted([(:shops, 0, 0, 100, 200), (:shops, 100, 94, 12, 12), (:shops, 112, 88, 24, 24)])
  with_tool(() => {
    expect run_plan(picture, solid_walls) == Answer {
      exit_code: 0,
      findings: ["Regions too small to feel: 1."],
      rows: ["Shops,117,88,19,24,2.70,6.00"],
    }
  })
}

test "a hairline wall is listed, though it's joined to a thick one" with scenarios {
  with_tool(() => {
    expect run_plan(partition(14), solid_walls).rows == ["Wall,195,48,14,152,1.43,1.50"]
    expect run_plan(partition(15), solid_walls) == no_findings()
  })
}
