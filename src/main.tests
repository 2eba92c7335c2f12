// These tests run the real main on a simulated machine. Those here are about the files that it
// saves, and src/command/ has a file for each other subject.
import server/scenarios {
  CommandResult, check_concurrent, main_host, read_file, read_file_bytes, run_command, write_file,
}
import ./command/harness { files, printed, write_inputs }
import ./plain
import ./samples

pub fn with_empty_disk(scene: fn()) { scenarios.run(main, autostart: false, scene) }

// The plan is a black pixel beside a white one, until the scene writes another.
pub fn with_tool(scene: fn()) {
  with_empty_disk(() => {
    plan = png.encode(samples.sheet_of(["#."]), 300)
    write_inputs(plan, "color,name\nblack,Hall\nwhite,Shop\n", "dots_fine,horizontal_coarse\n")
    scene()
  })
}

pub fn saved_files() -> List<List<u8>?> {
  Output.all.map(output => read_file_bytes("out/{output.file_name}"))
}

const command: Text = "{files} --dpi 150"

test "it saves the plain version's map, a matching key and the reports" with scenarios {
  with_tool(() => {
    ran = run_command("{command} --width 25.4 --gutter 0.5")
    expect ran.exit_code == 0 and ran.stderr == "" and read_file("out/report.txt") == ran.stdout
    expect ran.stdout.ends_with(
      "  Hall (dots_fine)\n  Shop (grid_fine)\nRegions too small to feel: 0.\n"
    )
    expect printed("out/map.png")
      == plain.map(samples.drawn(["01"]), 150, [:dots_fine, :grid_fine], 150, 2)

    key = printed("out/key.png")
    for y in 0..20 {
      for x in 0..20 {
        expect plain.pixel(key, x, y) == plain.is_black(:dots_fine, 150, x, y)
        expect plain.pixel(key, x, 94 + y) == plain.is_black(:grid_fine, 150, x, y)
      }
    }
  })
}

test "an input is never overwritten" with scenarios {
  with_tool(() => {
    expect run_command("{command} --width 5").exit_code == 0
    expect run_command("{command.replace("plan.png", "out/map.png")} --width 5") == CommandResult {
      exit_code: 2,
      stderr: "swellmap: out/map.png would be overwritten, so choose another folder for --out\n",
    }
  })
}

// Every one of its outputs differs from the usual command's.
fn other_command() -> Text {
  write_file("other.csv", "color,name,texture\nblack,Wall,solid\nwhite,Wall,\n")
  "{command.replace("legend.csv", "other.csv")} --width 3"
}

test "two runs at once leave the files of just one" with scenarios {
  set_time_limit(120s)
  with_tool(() => check_concurrent("{command} --width 5", other_command()))
}

test "whatever fails, a map is never left beside another run's key or report" with scenarios {
  set_time_limit(120s)
  with_tool(() => {
    second = other_command()
    expect run_command(second).exit_code == 0
    new_files = saved_files()
    expect run_command("{command} --width 5").exit_code == 0
    old_files = saved_files()

    ran = simulate(() => run_command(second))
    left = saved_files()
    if ran.exit_code == 0 { expect left == new_files }
    expect left == old_files or left == new_files or read_file_bytes("out/map.png") is none
  })
}

test "a full disk is reported" with scenarios {
  with_tool(() => {
    main_host().edit_disk(disk => { disk.free_bytes = 0 })
    ran = run_command("{command} --width 5")
    expect ran.exit_code == 3 and ran.stdout == "" and ran.stderr.starts_with("swellmap: out")
  })
}
