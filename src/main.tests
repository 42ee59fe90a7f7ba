// These tests run the real main on a simulated machine.
import server/scenarios { run_command }
import ./commands { all_in_folder, halved_hood, halved_hood_summary, numbers, saved_drawings, thin }
import ./inspection { inspect }
import ./measures { Heading, Offset, Rectangle }
import ./printout { Printout, between, read_table }
import ./samples { skewed_job, thin_job }

pub fn with_tool(scene: fn()) { scenarios.run(main, autostart: false, scene) }

test "the summary repeats the job, and lists the files" with scenarios {
  with_tool(() => {
    result = run_command(halved_hood)
    expect result.exit_code == 0 and result.stderr == ""
    expect result.stdout == halved_hood_summary
  })
}

fn options_for(job: Job) -> Text {
  [
    "--rect {job.rect.width}x{job.rect.depth} --round {job.round} --height {job.height}",
    "--offset {job.offset.right},{job.offset.back} --tilt {job.tilt} --toward {job.toward.degrees}",
    "--thickness {job.thickness} --sheet {job.sheet.width}x{job.sheet.depth}",
    "--rect-collar {job.rect_collar} --round-collar {job.round_collar} --lap {job.lap}",
    "--tolerance {job.tolerance}",
  ].join(" ")
}

test "the saved drawings make the adapter that was asked for" with scenarios {
  (width, depth, count) = each((2000.0, 1000.0, 1), (1000.0, 600.0, 2), (560.0, 500.0, 4))
  job = Job {
    ..skewed_job(),
    sheet: Rectangle { width, depth },
    rect_collar: 30.0,
    round_collar: 18.0,
    lap: 9.0,
    tolerance: 0.3,
  }

  with_tool(() => {
    expect run_command("out {options_for(job)}").exit_code == 0
    expect saved_drawings().size == count
    inspect(job, saved_drawings(), split(job).pieces)
  })
}

test "the sides and the defaults mean what the README says" with scenarios {
  (option, degrees) = each(
    ("", 0.0),
    ("--toward right", 0.0),
    ("--toward back", 90.0),
    ("--toward left", 180.0),
    ("--toward front", 270.0),
  )
  job = Job {
    rect: Rectangle { width: 400.0, depth: 300.0 },
    round: 250.0,
    height: 300.0,
    offset: Offset { right: 0.0, back: 0.0 },
    tilt: 15.0,
    toward: Heading { degrees },
    thickness: 0.8,
    sheet: Rectangle { width: 2000.0, depth: 1000.0 },
    rect_collar: 25.0,
    round_collar: 25.0,
    lap: 12.0,
    tolerance: 0.5,
  }

  with_tool(() => {
    expect run_command("{thin} --tilt 15 {option}").exit_code == 0
    inspect(job, saved_drawings(), split(job).pieces)
  })
}

// `counts` has the body's bends, the rectangular collar's folds, and the tabs.
fn expect_table(drawing: Str, counts: (Int, Int, Int), among: [Str]) {
  entries = read_table(drawing).map(entry => entry.text)
  expect entries.map(entry => between(entry, "", ":"))
    == numbers("", counts.0) + numbers("C", counts.1) + numbers("T", counts.2)
  for entry in among { expect entries.has(entry) }
}

test "a bend with no room for its label is read from the table" with scenarios {
  with_tool(() => {
    shape = "--rect 500x300 --round 200 --height 120 --offset 350,100"
    result = run_command("out {shape} --thickness 0.8 --sheet 2500x1250")
    expect result.exit_code == 0
    expect result.stdout == """
      500x300 to Ø200, height 120, offset 350,100, 0.8 mm metal
      1 piece for a 2500x1250 sheet
        piece-1.svg  802.8x663.1, 52 bends, from A (right) to A (right, lap)
        view.svg     the finished adapter

      """
    [drawing] = saved_drawings() else panic("expected one piece")
    expect_table(drawing, (52, 5, 48), [
      "1: UP 2° · 238.6",
      "15: UP 34.77° · 601.4",
      "C1: DOWN 59.04° · 150.4",
      "T1: UP 58.56° · 13.1",
      "T48: UP 56.77° · 13.2",
    ])
    labels = Printout.read(drawing).labels.map(label => label.text)
    expect labels.has("1: UP 2° · 238.6") and labels.has("15")
  })
}

test "each piece numbers its own bends, from its first seam" with scenarios {
  with_tool(() => {
    result = run_command("{halved_hood} --toward 90")
    expect result.exit_code == 0
    expect result.stdout == halved_hood_summary
    [first, second] = saved_drawings() else panic("expected two pieces")
    expect_table(first, (29, 3, 27), [
      "1: UP 3.18° · 352.4",
      "C1: DOWN 2.08° · 200.4",
      "T1: UP 21.32° · 14.5",
    ])
    expect_table(second, (29, 3, 27), [
      "1: UP 4.08° · 418.1",
      "C1: UP 16.79° · 200.4",
      "T1: DOWN 39.86° · 14.9",
    ])
  })
}

test "without collars, the table has just the body's bends" with scenarios {
  with_tool(() => {
    result = run_command("{thin} --rect-collar 0 --round-collar 0")
    expect result.exit_code == 0
    expect result.stdout == """
      400x300 to Ø250, height 300, 0.8 mm metal
      1 piece for a 2000x1000 sheet
        piece-1.svg  1161.1x475.8, 56 bends, from A (front) to A (front, lap)
        view.svg     the finished adapter

      """
    expect_table(saved_drawings()[0], (56, 0, 0), ["1: UP 4.13° · 361.6"])
  })
}

test "a long table and the footer are both on the page" with scenarios {
  with_tool(() => {
    result = run_command("{thin} --tolerance 0.02")
    expect result.exit_code == 0
    expect result.stdout == """
      400x300 to Ø250, height 300, 0.8 mm metal
      1 piece for a 2000x1000 sheet
        piece-1.svg  1202.6x515, 300 bends, from A (front) to A (front, lap)
        view.svg     the finished adapter

      """
    expect_table(saved_drawings()[0], (300, 5, 296), [
      "1: UP 0.73° · 361.64",
      "T296: DOWN 5.17° · 2.67",
    ])
    job = Job { ..thin_job(), tolerance: 0.02 }
    inspect(job, saved_drawings(), split(job).pieces)
  })
}

test "deep tabs aren't cut back to save a split" with scenarios {
  with_tool(() => {
    shape = "--rect 400x300 --round 80 --height 150"
    result = run_command("out {shape} --thickness 0.8 --sheet 2500x1250 --round-collar 50")
    expect result.exit_code == 0
    expect result.stdout == """
      400x300 to Ø80, height 150, 0.8 mm metal
      2 pieces for a 2500x1250 sheet
        piece-1.svg  491.1x299.5, 18 bends, from A (front) to B (back, lap)
        piece-2.svg  491.1x299.5, 18 bends, from B (back) to A (front, lap)
        view.svg     the finished adapter
      note: no sheet would allow fewer pieces, since one would overlap itself
      note: a tab of the round collar has room for only 47.01 of its 50 mm, and comes to a point

      """
    expect saved_drawings().size == 2
    for drawing in saved_drawings() {
      expect_table(drawing, (18, 3, 16), ["T1: DOWN 40.72° · 7.9"])
    }
  })
}

test "tabs that overlap even in four pieces are refused" with scenarios {
  with_tool(() => {
    shape = "--rect 400x300 --round 80 --height 150"
    result = run_command("out {shape} --thickness 0.8 --sheet 2500x1250 --round-collar 60")
    expect result.exit_code == 1 and result.stdout == "" and result.stderr.contains("overlaps")
    expect all_in_folder() == []
  })
}

test "a wrong measurement is refused by name" with scenarios {
  (option, value) = each(
    ("--rect", "400"),
    ("--round", "0"),
    ("--height", "nan"),
    ("--offset", "1"),
    ("--tilt", "91"),
    ("--toward", "up"),
    ("--thickness", "-1"),
    ("--sheet", "0x0"),
    ("--rect-collar", "-1"),
    ("--round-collar", "1e-9"),
    ("--lap", "0"),
    ("--tolerance", "0"),
    ("--paper", "A5"),
  )
  with_tool(() => {
    result = run_command("{thin} {option} {value}")
    expect result.exit_code == 2 and result.stdout == "" and result.stderr.contains(option)
  })
}

test "openings that run into each other are refused" with scenarios {
  with_tool(() => {
    low = run_command("{thin} --height 60 --tilt 30")
    expect low.exit_code == 1 and low.stderr.contains("comes down to the rectangle's level")
    leaning = run_command("{thin} --height 100 --tilt 30")
    expect leaning.exit_code == 1 and leaning.stderr.contains("leans into the rectangle")
  })
}

test "equal tabs are marked a digit apart, so that their figures add up" with scenarios {
  with_tool(() => {
    result =
      run_command("out --rect 650x550 --round 800 --height 300 --thickness 1 --sheet 3000x1500")
    expect result.exit_code == 0
    expect result.stdout == """
      650x550 to Ø800, height 300, 1 mm metal
      1 piece for a 3000x1500 sheet
        piece-1.svg  2513.7x465.9, 96 bends, from A (right) to A (right, lap)
        view.svg     the finished adapter

      """
    tabs = read_table(saved_drawings()[0]).filter(entry => entry.text.starts_with("T"))
    figures = tabs.map(tab => between(tab.text, "· ", "<"))
    expect figures[..3] == ["27.3", "27.4", "27.3"]
    expect figures.size == 92
    expect figures.count(figure => figure == "27.4") == 43
    expect figures.count(figure => figure == "27.3") == 49
  })
}

test "the summary says when no sheet would allow fewer pieces" with scenarios {
  command = "out --rect 1150x800 --round 160 --height 80 --thickness 2 --sheet 9000x9000"
  with_tool(() => {
    result = run_command(command)
    expect result.exit_code == 0
    expect result.stdout == """
      1150x800 to Ø160, height 80, 2 mm metal
      2 pieces for a 9000x9000 sheet
        piece-1.svg  618.8x873.2, 24 bends, from A (front) to B (back, lap)
        piece-2.svg  618.8x873.2, 24 bends, from B (back) to A (front, lap)
        view.svg     the finished adapter
      note: no sheet would allow fewer pieces, since one would overlap itself

      """
    narrow = run_command("{command} --lap 6").stdout
    expect narrow.contains("\n1 piece for") and not narrow.contains("note")

    // A larger sheet would make these four into two.
    small = run_command("{command} --sheet 800x600").stdout
    expect small.contains("\n4 pieces for") and not small.contains("note")
  })
}

test "corners of 90° get six tabs each, however loose the tolerance" with scenarios {
  with_tool(() => {
    result = run_command("{thin} --tolerance 3")
    expect result.exit_code == 0
    expect result.stdout == """
      400x300 to Ø250, height 300, 0.8 mm metal
      1 piece for a 2000x1000 sheet
        piece-1.svg  1201.2x515.3, 28 bends, from A (front) to A (front, lap)
        view.svg     the finished adapter

      """
    expect_table(saved_drawings()[0], (28, 5, 24), [])
  })
}
