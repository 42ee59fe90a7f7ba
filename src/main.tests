// These tests run the real main on a simulated machine, and check its options, its summary and its
// refusals. Those of saving, seams, tables and tiles are in the files whose names begin with main_.
import server/scenarios { run_command }
import ./commands {
  all_in_folder, halved_hood, halved_hood_summary, has_folder, saved_drawings, thin,
}
import ./inspection { inspect }
import ./measures { Heading, Offset, Rectangle }
import ./samples { skewed_job }

pub fn with_tool(scene: fn()) { scenarios.run(main, autostart: false, scene) }

test "the summary repeats the job, and lists the files" with scenarios {
  with_tool(() => {
    result = run_command(halved_hood)
    expect result.exit_code == 0 and result.stderr == ""
    expect result.stdout == halved_hood_summary
  })
}

test "the summary says when no sheet would allow fewer pieces" with scenarios {
  command = "out --rect 1150x800 --round 160 --height 80 --thickness 2 --sheet 9000x9000"
  with_tool(() => {
    result = run_command(command)
    expect result.exit_code == 0
    expect result.stdout == """
      1150x800 to Ø160, height 80, 2 mm metal
      2 pieces for a 9000x9000 sheet
        piece-1.svg  618.8x873.2, 24 bends, from A (front) to B (back, lap)
        piece-2.svg  618.8x873.2, 24 bends, from B (back) to A (front, lap)
        view.svg     the finished adapter
      note: no sheet would allow fewer pieces, since one would overlap itself

      """
    narrow = run_command("{command} --lap 6").stdout
    expect narrow.contains("\n1 piece for") and not narrow.contains("note")

    // A larger sheet would make these four into two.
    small = run_command("{command} --sheet 800x600").stdout
    expect small.contains("\n4 pieces for") and not small.contains("note")
  })
}

fn options_for(job: Job) -> Text {
  [
    "--rect {job.rect.width}x{job.rect.depth} --round {job.round} --height {job.height}",
    "--offset {job.offset.right},{job.offset.back} --tilt {job.tilt} --toward {job.toward.degrees}",
    "--thickness {job.thickness} --sheet {job.sheet.width}x{job.sheet.depth}",
    "--rect-collar {job.rect_collar} --round-collar {job.round_collar} --lap {job.lap}",
    "--tolerance {job.tolerance}",
  ].join(" ")
}

test "the saved drawings make the adapter that was asked for" with scenarios {
  (width, depth, count) = each((2000.0, 1000.0, 1), (1000.0, 600.0, 2), (560.0, 500.0, 4))
  job = Job {
    ..skewed_job(),
    sheet: Rectangle { width, depth },
    rect_collar: 30.0,
    round_collar: 18.0,
    lap: 9.0,
    tolerance: 0.3,
  }

  with_tool(() => {
    expect run_command("out {options_for(job)}").exit_code == 0
    expect saved_drawings().size == count
    inspect(job, saved_drawings(), split(job).pieces)
  })
}

test "the sides and the defaults mean what the README says" with scenarios {
  (option, degrees) = each(
    ("", 0.0),
    ("--toward right", 0.0),
    ("--toward back", 90.0),
    ("--toward left", 180.0),
    ("--toward front", 270.0),
  )
  job = Job {
    rect: Rectangle { width: 400.0, depth: 300.0 },
    round: 250.0,
    height: 300.0,
    offset: Offset { right: 0.0, back: 0.0 },
    tilt: 15.0,
    toward: Heading { degrees },
    thickness: 0.8,
    sheet: Rectangle { width: 2000.0, depth: 1000.0 },
    rect_collar: 25.0,
    round_collar: 25.0,
    lap: 12.0,
    tolerance: 0.5,
  }

  with_tool(() => {
    expect run_command("{thin} --tilt 15 {option}").exit_code == 0
    inspect(job, saved_drawings(), split(job).pieces)
  })
}

test "a wrong measurement is refused by name" with scenarios {
  (option, value) = each(
    ("--rect", "400"),
    ("--round", "0"),
    ("--height", "nan"),
    ("--offset", "1"),
    ("--tilt", "91"),
    ("--toward", "up"),
    ("--thickness", "-1"),
    ("--sheet", "0x0"),
    ("--rect-collar", "-1"),
    ("--round-collar", "1e-9"),
    ("--lap", "0"),
    ("--tolerance", "0"),
    ("--paper", "A5"),
  )
  with_tool(() => {
    result = run_command("{thin} {option} {value}")
    expect result.exit_code == 2 and result.stdout == "" and result.stderr.contains(option)
  })
}

test "a missing measurement is refused by name, and no folder is made" with scenarios {
  with_tool(() => {
    result = run_command("out --rect 400x300 --round 250 --height 300 --sheet 2000x1000")
    expect result.exit_code == 2 and result.stdout == "" and result.stderr.contains("--thickness")
    expect not has_folder()
    expect run_command(thin).exit_code == 0 and has_folder()
  })
}

test "openings that run into each other are refused" with scenarios {
  with_tool(() => {
    low = run_command("{thin} --height 60 --tilt 30")
    expect low.exit_code == 1 and low.stderr.contains("comes down to the rectangle's level")
    leaning = run_command("{thin} --height 100 --tilt 30")
    expect leaning.exit_code == 1 and leaning.stderr.contains("leans into the rectangle")
  })
}

test "tabs that overlap even in four pieces are refused" with scenarios {
  with_tool(() => {
    shape = "--rect 400x300 --round 80 --height 150"
    result = run_command("out {shape} --thickness 0.8 --sheet 2500x1250 --round-collar 60")
    expect result.exit_code == 1 and result.stdout == "" and result.stderr.contains("overlaps")
    expect all_in_folder() == []
  })
}
