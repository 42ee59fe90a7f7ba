// These tests run the real main on a simulated machine.
import server/scenarios { read_file, run_command }
import ./commands {
  all_in_folder, halved_hood, halved_hood_summary, hood, numbers, saved_drawings, saved_files,
  saved_tiles, thin,
}
import ./inspection { inspect }
import ./measures { Heading, Offset, Rectangle, Side }
import ./page_inspection { inspect_pages }
import ./printout { Printout, between, is_inside, read_table }
import ./samples { hood_job, skewed_job, thin_job }

pub fn with_tool(scene: fn()) { scenarios.run(main, autostart: false, scene) }

test "the summary repeats the job, and lists the files" with scenarios {
  with_tool(() => {
    result = run_command(halved_hood)
    expect result.exit_code == 0 and result.stderr == ""
    expect result.stdout == halved_hood_summary
  })
}

fn options_for(job: Job) -> Text {
  [
    "--rect {job.rect.width}x{job.rect.depth} --round {job.round} --height {job.height}",
    "--offset {job.offset.right},{job.offset.back} --tilt {job.tilt} --toward {job.toward.degrees}",
    "--thickness {job.thickness} --sheet {job.sheet.width}x{job.sheet.depth}",
    "--rect-collar {job.rect_collar} --round-collar {job.round_collar} --lap {job.lap}",
    "--tolerance {job.tolerance}",
  ].join(" ")
}

test "the saved drawings make the adapter that was asked for" with scenarios {
  (width, depth, count) = each((2000.0, 1000.0, 1), (1000.0, 600.0, 2), (560.0, 500.0, 4))
  job = Job {
    ..skewed_job(),
    sheet: Rectangle { width, depth },
    rect_collar: 30.0,
    round_collar: 18.0,
    lap: 9.0,
    tolerance: 0.3,
  }

  with_tool(() => {
    expect run_command("out {options_for(job)}").exit_code == 0
    expect saved_drawings().size == count
    inspect(job, saved_drawings(), split(job).pieces)
  })
}

test "the sides and the defaults mean what the README says" with scenarios {
  (option, degrees) = each(
    ("", 0.0),
    ("--toward right", 0.0),
    ("--toward back", 90.0),
    ("--toward left", 180.0),
    ("--toward front", 270.0),
  )
  job = Job {
    rect: Rectangle { width: 400.0, depth: 300.0 },
    round: 250.0,
    height: 300.0,
    offset: Offset { right: 0.0, back: 0.0 },
    tilt: 15.0,
    toward: Heading { degrees },
    thickness: 0.8,
    sheet: Rectangle { width: 2000.0, depth: 1000.0 },
    rect_collar: 25.0,
    round_collar: 25.0,
    lap: 12.0,
    tolerance: 0.5,
  }

  with_tool(() => {
    expect run_command("{thin} --tilt 15 {option}").exit_code == 0
    inspect(job, saved_drawings(), split(job).pieces)
  })
}

// `counts` has the body's bends, the rectangular collar's folds, and the tabs.
fn expect_table(drawing: Str, counts: (Int, Int, Int), among: [Str]) {
  entries = read_table(drawing).map(entry => entry.text)
  expect entries.map(entry => between(entry, "", ":"))
    == numbers("", counts.0) + numbers("C", counts.1) + numbers("T", counts.2)
  for entry in among { expect entries.has(entry) }
}

test "a bend with no room for its label is read from the table" with scenarios {
  with_tool(() => {
    shape = "--rect 500x300 --round 200 --height 120 --offset 350,100"
    result = run_command("out {shape} --thickness 0.8 --sheet 2500x1250")
    expect result.exit_code == 0
    expect result.stdout == """
      500x300 to Ø200, height 120, offset 350,100, 0.8 mm metal
      1 piece for a 2500x1250 sheet
        piece-1.svg  802.8x663.1, 52 bends, from A (right) to A (right, lap)
        view.svg     the finished adapter

      """
    [drawing] = saved_drawings() else panic("expected one piece")
    expect_table(drawing, (52, 5, 48), [
      "1: UP 2° · 238.6",
      "15: UP 34.77° · 601.4",
      "C1: DOWN 59.04° · 150.4",
      "T1: UP 58.56° · 13.1",
      "T48: UP 56.77° · 13.2",
    ])
    labels = Printout.read(drawing).labels.map(label => label.text)
    expect labels.has("1: UP 2° · 238.6") and labels.has("15")
  })
}

test "each piece numbers its own bends, from its first seam" with scenarios {
  with_tool(() => {
    result = run_command("{halved_hood} --toward 90")
    expect result.exit_code == 0
    expect result.stdout == halved_hood_summary
    [first, second] = saved_drawings() else panic("expected two pieces")
    expect_table(first, (29, 3, 27), [
      "1: UP 3.18° · 352.4",
      "C1: DOWN 2.08° · 200.4",
      "T1: UP 21.32° · 14.5",
    ])
    expect_table(second, (29, 3, 27), [
      "1: UP 4.08° · 418.1",
      "C1: UP 16.79° · 200.4",
      "T1: DOWN 39.86° · 14.9",
    ])
  })
}

test "without collars, the table has just the body's bends" with scenarios {
  with_tool(() => {
    result = run_command("{thin} --rect-collar 0 --round-collar 0")
    expect result.exit_code == 0
    expect result.stdout == """
      400x300 to Ø250, height 300, 0.8 mm metal
      1 piece for a 2000x1000 sheet
        piece-1.svg  1161.1x475.8, 56 bends, from A (front) to A (front, lap)
        view.svg     the finished adapter

      """
    expect_table(saved_drawings()[0], (56, 0, 0), ["1: UP 4.13° · 361.6"])
  })
}

test "a long table and the footer are both on the page" with scenarios {
  with_tool(() => {
    result = run_command("{thin} --tolerance 0.02")
    expect result.exit_code == 0
    expect result.stdout == """
      400x300 to Ø250, height 300, 0.8 mm metal
      1 piece for a 2000x1000 sheet
        piece-1.svg  1202.6x515, 300 bends, from A (front) to A (front, lap)
        view.svg     the finished adapter

      """
    expect_table(saved_drawings()[0], (300, 5, 296), [
      "1: UP 0.73° · 361.64",
      "T296: DOWN 5.17° · 2.67",
    ])
    job = Job { ..thin_job(), tolerance: 0.02 }
    inspect(job, saved_drawings(), split(job).pieces)
  })
}

test "deep tabs aren't cut back to save a split" with scenarios {
  with_tool(() => {
    shape = "--rect 400x300 --round 80 --height 150"
    result = run_command("out {shape} --thickness 0.8 --sheet 2500x1250 --round-collar 50")
    expect result.exit_code == 0
    expect result.stdout == """
      400x300 to Ø80, height 150, 0.8 mm metal
      2 pieces for a 2500x1250 sheet
        piece-1.svg  491.1x299.5, 18 bends, from A (front) to B (back, lap)
        piece-2.svg  491.1x299.5, 18 bends, from B (back) to A (front, lap)
        view.svg     the finished adapter
      note: no sheet would allow fewer pieces, since one would overlap itself
      note: a tab of the round collar has room for only 47.01 of its 50 mm, and comes to a point

      """
    expect saved_drawings().size == 2
    for drawing in saved_drawings() {
      expect_table(drawing, (18, 3, 16), ["T1: DOWN 40.72° · 7.9"])
    }
  })
}

test "tabs that overlap even in four pieces are refused" with scenarios {
  with_tool(() => {
    shape = "--rect 400x300 --round 80 --height 150"
    result = run_command("out {shape} --thickness 0.8 --sheet 2500x1250 --round-collar 60")
    expect result.exit_code == 1 and result.stdout == "" and result.stderr.contains("overlaps")
    expect all_in_folder() == []
  })
}

test "a wrong measurement is refused by name" with scenarios {
  (option, value) = each(
    ("--rect", "400"),
    ("--round", "0"),
    ("--height", "nan"),
    ("--offset", "1"),
    ("--tilt", "91"),
    ("--toward", "up"),
    ("--thickness", "-1"),
    ("--sheet", "0x0"),
    ("--rect-collar", "-1"),
    ("--round-collar", "1e-9"),
    ("--lap", "0"),
    ("--tolerance", "0"),
    ("--paper", "A5"),
  )
  with_tool(() => {
    result = run_command("{thin} {option} {value}")
    expect result.exit_code == 2 and result.stdout == "" and result.stderr.contains(option)
  })
}

test "openings that run into each other are refused" with scenarios {
  with_tool(() => {
    low = run_command("{thin} --height 60 --tilt 30")
    expect low.exit_code == 1 and low.stderr.contains("comes down to the rectangle's level")
    leaning = run_command("{thin} --height 100 --tilt 30")
    expect leaning.exit_code == 1 and leaning.stderr.contains("leans into the rectangle")
  })
}

// Returns the seam letters on each panel that has this side's name.
fn letters_on(drawing: Str, name: Str) -> List<Text> {
  printout = Printout.read(drawing)
  printout.panels.filter_map(corners => {
    panel = corners.map(i => printout.outline[i])
    labels = printout.labels.filter(label => is_inside(label.center, panel))
    if not labels.any(label => label.text == name) { return none }
    labels.filter(label => label.layer == "letters").map(label => label.text).join("")
  })
}

test "a seam at the back halves the back, and leaves the front whole" with scenarios {
  with_tool(() => {
    result = run_command("{thin} --seam back")
    expect result.exit_code == 0
    expect result.stdout == """
      400x300 to Ø250, height 300, 0.8 mm metal
      1 piece for a 2000x1000 sheet
        piece-1.svg  1202.3x515.1, 56 bends, from A (back) to A (back, lap)
        view.svg     the finished adapter

      """
    [drawing] = saved_drawings() else panic("expected one piece")
    expect letters_on(drawing, "BACK") == ["A", "A"]
    expect letters_on(drawing, "FRONT") == [""]
    inspect(thin_job(), saved_drawings(), split(thin_job(), :back).pieces)
  })
}

test "the view and the table follow the seam" with scenarios {
  with_tool(() => {
    result = run_command("{hood} --seam right")
    expect result.exit_code == 0
    expect result.stdout == """
      400x300 to Ø250, height 300, offset 120,-45, tilt 20° toward back, 0.8 mm metal
      1 piece for a 2000x1000 sheet
        piece-1.svg  840.6x752.9, 58 bends, from A (right) to A (right, lap)
        view.svg     the finished adapter

      """
    view = read_file("out/view.svg") else panic("there's no view")
    expect view.contains(">RIGHT, seam A<") and view.count(", seam ") == 1
    inspect(hood_job(), saved_drawings(), split(hood_job(), :right).pieces)
  })
}

test "the tiles follow the seam" with scenarios {
  with_tool(() => {
    result = run_command("{hood} --seam left --paper A3")
    expect result.exit_code == 0
    expect result.stdout == """
      400x300 to Ø250, height 300, offset 120,-45, tilt 20° toward back, 0.8 mm metal
      1 piece for a 2000x1000 sheet
        piece-1.svg  1309.8x460.1, 58 bends, from A (left) to A (left, lap)
        view.svg     the finished adapter
        tiles.html   8 tiles on A3 paper, landscape

      """
    expect letters_on(saved_drawings()[0], "LEFT") == ["A", "A"]
    inspect_pages(saved_tiles(), saved_drawings(), 297.0, 420.0)
  })
}

test "the seam that's asked for needn't be A" with scenarios {
  with_tool(() => {
    result = run_command("{halved_hood} --seam left")
    expect result.exit_code == 0
    expect result.stdout == """
      400x300 to Ø250, height 300, offset 120,-45, tilt 20° toward back, 0.8 mm metal
      2 pieces for a 1000x600 sheet
        piece-1.svg  662.6x429.3, 30 bends, from A (right) to B (left, lap)
        piece-2.svg  698.4x394.8, 28 bends, from B (left) to A (right, lap)
        view.svg     the finished adapter

      """
    for drawing in saved_drawings() {
      expect letters_on(drawing, "RIGHT") == ["A"] and letters_on(drawing, "LEFT") == ["B"]
    }

    job = Job { ..hood_job(), sheet: Rectangle { width: 1000.0, depth: 600.0 } }
    inspect(job, saved_drawings(), split(job, :left).pieces)
  })
}

test "asking for a seam that's there anyway changes nothing" with scenarios {
  with_tool(() => {
    result = run_command("{halved_hood} --seam back")
    expect result.exit_code == 0
    expect result.stdout == halved_hood_summary
    files = saved_files()
    expect run_command(halved_hood) == result
    expect saved_files() == files
  })
}

test "a seam changes neither four pieces, nor the refusal of a smaller sheet" with scenarios {
  with_tool(() => {
    result = run_command("{thin} --sheet 500x450 --seam left")
    expect result.exit_code == 0
    expect result.stdout == """
      400x300 to Ø250, height 300, 0.8 mm metal
      4 pieces for a 500x450 sheet
        piece-1.svg  391.1x345.3, 14 bends, from A (front) to B (right, lap)
        piece-2.svg  386.4x356.4, 14 bends, from B (right) to C (back, lap)
        piece-3.svg  391.1x345.3, 14 bends, from C (back) to D (left, lap)
        piece-4.svg  386.4x356.4, 14 bends, from D (left) to A (front, lap)
        view.svg     the finished adapter

      """
    files = saved_files()
    expect run_command("{thin} --sheet 500x450") == result
    expect saved_files() == files

    refused = run_command("{thin} --sheet 300x300 --seam left")
    expect refused.exit_code == 1 and refused.stdout == "" and refused.stderr.contains("387x357")
    expect run_command("{thin} --sheet 300x300") == refused
    expect saved_files() == files
  })
}

test "a seam has to be a side's name" with scenarios {
  value = each(" 90", " 0", " -90", " Front", " LEFT", " fr", " top", " left,right", "=", "")
  with_tool(() => {
    result = run_command("{thin} --seam{value}")
    expect result.exit_code == 2 and result.stdout == "" and result.stderr.contains("--seam")
    expect all_in_folder() == []
  })
}

test "a seam that would take more pieces stays where it was, and the summary says so"
    with scenarios {
  (sheet, side, count) = each(("1000x800", "left", "1 piece"), ("700x430", "front", "2 pieces"))
  with_tool(() => {
    without = run_command("{hood} --sheet {sheet}")
    files = saved_files()
    result = run_command("{hood} --sheet {sheet} --seam {side}")
    expect result.exit_code == 0 and result.stderr == ""
    expect result.stdout
      == without.stdout
        + "note: no seam is on the {side}, since with one there it can't be made in {count} for this sheet\n"
    expect saved_files() == files
  })
}

test "a seam that needs uneven pieces gets them, with no note" with scenarios {
  with_tool(() => {
    expect run_command("{hood} --sheet 1100x440").stdout.contains("from A (right) to B (left, lap)")
    result = run_command("{hood} --sheet 1100x440 --seam back")
    expect result.stdout.contains("from A (back) to B (left, lap)")
    expect not result.stdout.contains("note")
    job = Job { ..hood_job(), sheet: Rectangle { width: 1100.0, depth: 440.0 } }
    inspect(job, saved_drawings(), split(job, :back).pieces)
  })
}

const large =
  "out --rect 2000x1500 --round 1000 --height 1200 --offset 500,200 --thickness 1 --sheet 9000x9000"

// The large job's pattern takes 301 tiles, but 300 if it's cut at the front, and 311 at the left.
test "a job that's refused without a seam is refused in the same words with one" with scenarios {
  (command, words) = each(
    ("{thin} --height 60 --tilt 30", "comes down"),
    ("{thin} --round 80 --height 150 --round-collar 60", "overlaps"),
    ("{hood} --sheet 300x300", "too small"),
    ("{large} --paper 205x205", "301 tiles"),
  )
  with_tool(() => {
    without = run_command(command)
    expect without.exit_code == 1 and without.stderr.contains(words)
    for side in Side.all {
      expect run_command("{command} --seam {side.name}") == without
    }

    expect all_in_folder() == []
  })
}

test "a seam that alone takes too many tiles is refused with its own count" with scenarios {
  with_tool(() => {
    refused = run_command("{large} --paper 205x206 --seam left")
    expect refused.exit_code == 1 and refused.stdout == "" and refused.stderr.contains("307 tiles")
    expect all_in_folder() == []
    expect run_command("{large} --paper 205x206").stdout.contains("299 tiles")
  })
}

test "equal tabs are marked a digit apart, so that their figures add up" with scenarios {
  with_tool(() => {
    result =
      run_command("out --rect 650x550 --round 800 --height 300 --thickness 1 --sheet 3000x1500")
    expect result.exit_code == 0
    expect result.stdout == """
      650x550 to Ø800, height 300, 1 mm metal
      1 piece for a 3000x1500 sheet
        piece-1.svg  2513.7x465.9, 96 bends, from A (right) to A (right, lap)
        view.svg     the finished adapter

      """
    tabs = read_table(saved_drawings()[0]).filter(entry => entry.text.starts_with("T"))
    figures = tabs.map(tab => between(tab.text, "· ", "<"))
    expect figures[..3] == ["27.3", "27.4", "27.3"]
    expect figures.size == 92
    expect figures.count(figure => figure == "27.4") == 43
    expect figures.count(figure => figure == "27.3") == 49
  })
}

test "the sheet isn't blamed for a seam that would make a piece overlap" with scenarios {
  shape = "--rect 1100x550 --round 160 --height 80 --offset -50,-300"
  command = "out {shape} --thickness 0.6 --sheet 100000x100000"
  with_tool(() => {
    result = run_command("{command} --seam front")
    expect result.exit_code == 0
    expect result.stdout == """
      1100x550 to Ø160, height 80, offset -50,-300, 0.6 mm metal
      1 piece for a 100000x100000 sheet
        piece-1.svg  1611.6x795.8, 48 bends, from A (back) to A (back, lap)
        view.svg     the finished adapter
      note: no seam is on the front, since with one there a piece would overlap itself

      """
    files = saved_files()
    expect run_command(command).exit_code == 0
    expect saved_files() == files
  })
}

test "the summary says when no sheet would allow fewer pieces" with scenarios {
  command = "out --rect 1150x800 --round 160 --height 80 --thickness 2 --sheet 9000x9000"
  with_tool(() => {
    result = run_command(command)
    expect result.exit_code == 0
    expect result.stdout == """
      1150x800 to Ø160, height 80, 2 mm metal
      2 pieces for a 9000x9000 sheet
        piece-1.svg  618.8x873.2, 24 bends, from A (front) to B (back, lap)
        piece-2.svg  618.8x873.2, 24 bends, from B (back) to A (front, lap)
        view.svg     the finished adapter
      note: no sheet would allow fewer pieces, since one would overlap itself

      """
    narrow = run_command("{command} --lap 6").stdout
    expect narrow.contains("\n1 piece for") and not narrow.contains("note")

    // A larger sheet would make these four into two.
    small = run_command("{command} --sheet 800x600").stdout
    expect small.contains("\n4 pieces for") and not small.contains("note")
  })
}

test "two pieces get a lap each, even if it only fits at their from ends" with scenarios {
  command = "out --rect 400x300 --round 200 --height 300 --offset -50,-150 --thickness 0.8"
  with_tool(() => {
    result = run_command("{command} --sheet 640x500 {each("", "--seam back")}")
    expect result.exit_code == 0
    expect result.stdout == """
      400x300 to Ø200, height 300, offset -50,-150, 0.8 mm metal
      2 pieces for a 640x500 sheet
        piece-1.svg  617.2x456, 26 bends, from A (front, lap) to B (back)
        piece-2.svg  635.7x442.5, 26 bends, from B (back, lap) to A (front)
        view.svg     the finished adapter

      """
    expect saved_drawings().map(drawing => drawing.count(">LAP<")) == [1, 1]
  })
}

test "four pieces get a lap each, even if it only fits at their from ends" with scenarios {
  command = "out --rect 600x400 --round 200 --height 200 --offset -50,-150 --thickness 0.8"
  with_tool(() => {
    result = run_command("{command} --sheet 500x400")
    expect result.exit_code == 0
    expect result.stdout == """
      600x400 to Ø200, height 200, offset -50,-150, 0.8 mm metal
      4 pieces for a 500x400 sheet
        piece-1.svg  483.1x337.7, 13 bends, from A (front, lap) to B (right)
        piece-2.svg  475.8x395.2, 13 bends, from B (right, lap) to C (back)
        piece-3.svg  459.5x363.3, 13 bends, from C (back, lap) to D (left)
        piece-4.svg  480.3x281.5, 13 bends, from D (left, lap) to A (front)
        view.svg     the finished adapter

      """
    expect saved_drawings().map(drawing => drawing.count(">LAP<")) == [1, 1, 1, 1]
  })
}

test "corners of 90° get six tabs each, however loose the tolerance" with scenarios {
  with_tool(() => {
    result = run_command("{thin} --tolerance 3")
    expect result.exit_code == 0
    expect result.stdout == """
      400x300 to Ø250, height 300, 0.8 mm metal
      1 piece for a 2000x1000 sheet
        piece-1.svg  1201.2x515.3, 28 bends, from A (front) to A (front, lap)
        view.svg     the finished adapter

      """
    expect_table(saved_drawings()[0], (28, 5, 24), [])
  })
}
