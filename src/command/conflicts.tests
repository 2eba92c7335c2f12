// Confusable textures that touch.
import server/scenarios { read_file, read_file_bytes, run_command, write_file }
import ../main { with_tool }
import ./harness { Answer, dots_conflict, files, painted, partition, run_plan, solid_walls }

test "a conflict is reported, and the map is still saved" with scenarios {
  with_tool(() => {
    write_file("legend.csv", "color,name,texture\nblack,A,horizontal_coarse\nwhite,B,dots_fine\n")
    ran = run_command("{files} --dpi 150 --width 30")
    expect ran.exit_code == 1 and read_file_bytes("out/map.png") is not none
    expect ran.stdout.ends_with("Conflict: A (horizontal_coarse) touches B (dots_fine).\n")
  })
}

test "a comment in a spreadsheet's table doesn't hide a conflict" with scenarios {
  saved = each(
    "# Ana's\rdots_fine,dots_coarse\r",
    "\"# Dots, of any size\",\r\ndots_fine,dots_coarse\r\n",
  )
  with_tool(() => {
    write_file("legend.csv", "color,name,texture\nblack,A,dots_coarse\nwhite,B,dots_fine\n")
    write_file("table.csv", saved)
    ran = run_command("{files} --dpi 150 --width 30")
    expect ran.exit_code == 1
    expect ran.stdout.ends_with("Conflict: A (dots_coarse) touches B (dots_fine).\n")
  })
}

test "confusable textures conflict across a hairline wall" with scenarios {
  with_tool(() => {
    ran = run_plan(partition(14), solid_walls)
    expect ran.exit_code == 1 and ran.findings == ["Regions too small to feel: 1.", dots_conflict]
  })
}

test "textures are chosen to differ across a hairline wall" with scenarios {
  (width, chosen) = each((14, "Toilets (grid_fine)"), (15, "Toilets (horizontal_coarse)"))
  legend = solid_walls.replace("dots_coarse", "").replace("horizontal_coarse", "crosshatch")
  with_tool(() => {
    ran = run_plan(partition(width), legend, confusable: "dots_fine,horizontal_coarse\n")
    expect ran.exit_code == 0 and (read_file("out/report.txt") else "").contains(chosen)
  })
}

test "confusable textures conflict across two slivers that the gutter erases" with scenarios {
  picture = painted([
    (:shops, 0, 0, 200, 200),
    (:toilets, 200, 0, 200, 200),
    (:wall, 195, 0, 5, 200),
    (:platform, 200, 0, 5, 200),
  ])
  with_tool(() => {
    expect run_plan(picture, solid_walls) == Answer {
      exit_code: 1,
      findings: ["Regions too small to feel: 2.", dots_conflict],
      rows: ["Wall,195,0,5,200,0.00,1.50", "Platform,200,0,5,200,0.00,10.00"],
    }
  })
}
