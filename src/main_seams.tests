// Runs main, and checks where the seams and their laps go, with and without --seam.
import server/scenarios { read_file, run_command }
import ./commands {
  all_in_folder, halved_hood, halved_hood_summary, hood, large, saved_drawings, saved_files,
  saved_tiles, thin,
}
import ./geometry { Flat }
import ./inspection { inspect }
import ./job { Job }
import ./main { with_tool }
import ./measures { Rectangle, Side }
import ./page_inspection { inspect_pages }
import ./printout { Printout, is_inside, read_table }
import ./samples { hood_job, thin_job }
import ./split { split }

// Returns the corners of each panel that has this label.
fn panels_with(printout: Printout, text: Str) -> List<List<Flat>> {
  panels = printout.panels.map(corners => corners.map(i => printout.outline[i]))
  panels.filter(panel => {
    printout.labels.any(label => label.text == text and is_inside(label.center, panel))
  })
}

// Returns the seam letters on each panel that has this side's name.
fn letters_on(drawing: Str, name: Str) -> List<Text> {
  printout = Printout.read(drawing)
  letters = printout.labels.filter(label => label.layer == "letters")
  panels_with(printout, name).map(panel => {
    letters.filter(label => is_inside(label.center, panel)).map(label => label.text).join("")
  })
}

test "a seam at the back halves the back, and leaves the front whole" with scenarios {
  with_tool(() => {
    result = run_command("{thin} --seam back")
    expect result.exit_code == 0
    expect result.stdout == """
      400x300 to Ø250, height 300, 0.8 mm metal
      1 piece for a 2000x1000 sheet
        piece-1.svg  1202.3x515.1, 56 bends, from A (back) to A (back, lap)
        view.svg     the finished adapter

      """
    [drawing] = saved_drawings() else panic("expected one piece")
    expect letters_on(drawing, "BACK") == ["A", "A"]
    expect letters_on(drawing, "FRONT") == [""]
    inspect(thin_job(), saved_drawings(), split(thin_job(), :back).pieces)
  })
}

test "the view and the table follow the seam" with scenarios {
  with_tool(() => {
    result = run_command("{hood} --seam right")
    expect result.exit_code == 0
    expect result.stdout == """
      400x300 to Ø250, height 300, offset 120,-45, tilt 20° toward back, 0.8 mm metal
      1 piece for a 2000x1000 sheet
        piece-1.svg  840.6x752.9, 58 bends, from A (right) to A (right, lap)
        view.svg     the finished adapter

      """
    view = read_file("out/view.svg") else panic("there's no view")
    expect view.contains(">RIGHT, seam A<") and view.count(", seam ") == 1
    inspect(hood_job(), saved_drawings(), split(hood_job(), :right).pieces)
  })
}

test "the tiles follow the seam" with scenarios {
  with_tool(() => {
    result = run_command("{hood} --seam left --paper A3")
    expect result.exit_code == 0
    expect result.stdout == """
      400x300 to Ø250, height 300, offset 120,-45, tilt 20° toward back, 0.8 mm metal
      1 piece for a 2000x1000 sheet
        piece-1.svg  1309.8x460.1, 58 bends, from A (left) to A (left, lap)
        view.svg     the finished adapter
        tiles.html   8 tiles on A3 paper, landscape

      """
    expect letters_on(saved_drawings()[0], "LEFT") == ["A", "A"]
    inspect_pages(saved_tiles(), saved_drawings(), 297.0, 420.0)
  })
}

test "the seam that's asked for needn't be A" with scenarios {
  with_tool(() => {
    result = run_command("{halved_hood} --seam left")
    expect result.exit_code == 0
    expect result.stdout == """
      400x300 to Ø250, height 300, offset 120,-45, tilt 20° toward back, 0.8 mm metal
      2 pieces for a 1000x600 sheet
        piece-1.svg  662.6x429.3, 30 bends, from A (right) to B (left, lap)
        piece-2.svg  698.4x394.8, 28 bends, from B (left) to A (right, lap)
        view.svg     the finished adapter

      """
    for drawing in saved_drawings() {
      expect letters_on(drawing, "RIGHT") == ["A"] and letters_on(drawing, "LEFT") == ["B"]
    }

    job = Job { ..hood_job(), sheet: Rectangle { width: 1000.0, depth: 600.0 } }
    inspect(job, saved_drawings(), split(job, :left).pieces)
  })
}

test "a seam that needs uneven pieces gets them, with no note" with scenarios {
  with_tool(() => {
    expect run_command("{hood} --sheet 1100x440").stdout.contains("from A (right) to B (left, lap)")
    result = run_command("{hood} --sheet 1100x440 --seam back")
    expect result.exit_code == 0
    expect result.stdout == """
      400x300 to Ø250, height 300, offset 120,-45, tilt 20° toward back, 0.8 mm metal
      2 pieces for a 1100x440 sheet
        piece-1.svg  457.8x325.4, 16 bends, from A (back) to B (left, lap)
        piece-2.svg  1037.4x395.7, 42 bends, from B (left) to A (back, lap)
        view.svg     the finished adapter

      """
    tables = saved_drawings().map(drawing => read_table(drawing))
    expect tables.map(entries => entries.count(entry => entry.text.starts_with("T"))) == [15, 39]
    job = Job { ..hood_job(), sheet: Rectangle { width: 1100.0, depth: 440.0 } }
    inspect(job, saved_drawings(), split(job, :back).pieces)
  })
}

test "asking for a seam that's there anyway changes nothing" with scenarios {
  with_tool(() => {
    result = run_command("{halved_hood} --seam back")
    expect result.exit_code == 0
    expect result.stdout == halved_hood_summary
    files = saved_files()
    expect run_command(halved_hood) == result
    expect saved_files() == files
  })
}

test "a seam changes neither four pieces, nor the refusal of a smaller sheet" with scenarios {
  with_tool(() => {
    result = run_command("{thin} --sheet 500x450 --seam left")
    expect result.exit_code == 0
    expect result.stdout == """
      400x300 to Ø250, height 300, 0.8 mm metal
      4 pieces for a 500x450 sheet
        piece-1.svg  391.1x345.3, 14 bends, from A (front) to B (right, lap)
        piece-2.svg  386.4x356.4, 14 bends, from B (right) to C (back, lap)
        piece-3.svg  391.1x345.3, 14 bends, from C (back) to D (left, lap)
        piece-4.svg  386.4x356.4, 14 bends, from D (left) to A (front, lap)
        view.svg     the finished adapter

      """
    files = saved_files()
    expect run_command("{thin} --sheet 500x450") == result
    expect saved_files() == files

    refused = run_command("{thin} --sheet 300x300 --seam left")
    expect refused.exit_code == 1 and refused.stdout == "" and refused.stderr.contains("387x357")
    expect run_command("{thin} --sheet 300x300") == refused
    expect saved_files() == files
  })
}

test "a seam that would take more pieces stays where it was, and the summary says so"
    with scenarios {
  (sheet, side, count) = each(("1000x800", "left", "1 piece"), ("700x430", "front", "2 pieces"))
  with_tool(() => {
    without = run_command("{hood} --sheet {sheet}")
    files = saved_files()
    result = run_command("{hood} --sheet {sheet} --seam {side}")
    expect result.exit_code == 0 and result.stderr == ""
    expect result.stdout
      == without.stdout
        + "note: no seam is on the {side}, since with one there it can't be made in {count} for this sheet\n"
    expect saved_files() == files
  })
}

test "the sheet isn't blamed for a seam that would make a piece overlap" with scenarios {
  shape = "--rect 1100x550 --round 160 --height 80 --offset -50,-300"
  command = "out {shape} --thickness 0.6 --sheet 100000x100000"
  with_tool(() => {
    result = run_command("{command} --seam front")
    expect result.exit_code == 0
    expect result.stdout == """
      1100x550 to Ø160, height 80, offset -50,-300, 0.6 mm metal
      1 piece for a 100000x100000 sheet
        piece-1.svg  1611.6x795.8, 48 bends, from A (back) to A (back, lap)
        view.svg     the finished adapter
      note: no seam is on the front, since with one there a piece would overlap itself

      """
    files = saved_files()
    expect run_command(command).exit_code == 0
    expect saved_files() == files
  })
}

test "a seam has to be a side's name" with scenarios {
  value = each(" 90", " 0", " -90", " Front", " LEFT", " fr", " top", " left,right", "=", "")
  with_tool(() => {
    result = run_command("{thin} --seam{value}")
    expect result.exit_code == 2 and result.stdout == "" and result.stderr.contains("--seam")
    expect all_in_folder() == []
  })
}

// The large job's pattern takes 301 tiles, but 300 if it's cut at the front, and 311 at the left.
test "a job that's refused without a seam is refused in the same words with one" with scenarios {
  (command, words) = each(
    ("{thin} --height 60 --tilt 30", "comes down"),
    ("{thin} --round 80 --height 150 --round-collar 60", "overlaps"),
    ("{hood} --sheet 300x300", "too small"),
    ("{large} --paper 205x205", "301 tiles"),
  )
  with_tool(() => {
    without = run_command(command)
    expect without.exit_code == 1 and without.stderr.contains(words)
    for side in Side.all {
      expect run_command("{command} --seam {side.name}") == without
    }

    expect all_in_folder() == []
  })
}

test "a seam that alone takes too many tiles is refused with its own count" with scenarios {
  with_tool(() => {
    refused = run_command("{large} --paper 205x206 --seam left")
    expect refused.exit_code == 1 and refused.stdout == "" and refused.stderr.contains("307 tiles")
    expect all_in_folder() == []
    expect run_command("{large} --paper 205x206").stdout.contains("299 tiles")
  })
}

test "two pieces get a lap each, even if it only fits at their from ends" with scenarios {
  command = "out --rect 400x300 --round 200 --height 300 --offset -50,-150 --thickness 0.8"
  with_tool(() => {
    result = run_command("{command} --sheet 640x500 {each("", "--seam back")}")
    expect result.exit_code == 0
    expect result.stdout == """
      400x300 to Ø200, height 300, offset -50,-150, 0.8 mm metal
      2 pieces for a 640x500 sheet
        piece-1.svg  617.2x456, 26 bends, from A (front, lap) to B (back)
        piece-2.svg  635.7x442.5, 26 bends, from B (back, lap) to A (front)
        view.svg     the finished adapter

      """
    expect saved_drawings().map(drawing => drawing.count(">LAP<")) == [1, 1]
  })
}

test "four pieces get a lap each, even if it only fits at their from ends" with scenarios {
  command = "out --rect 600x400 --round 200 --height 200 --offset -50,-150 --thickness 0.8"
  with_tool(() => {
    result = run_command("{command} --sheet 500x400")
    expect result.exit_code == 0
    expect result.stdout == """
      600x400 to Ø200, height 200, offset -50,-150, 0.8 mm metal
      4 pieces for a 500x400 sheet
        piece-1.svg  483.1x337.7, 13 bends, from A (front, lap) to B (right)
        piece-2.svg  475.8x395.2, 13 bends, from B (right, lap) to C (back)
        piece-3.svg  459.5x363.3, 13 bends, from C (back, lap) to D (left)
        piece-4.svg  480.3x281.5, 13 bends, from D (left, lap) to A (front)
        view.svg     the finished adapter

      """
    expect saved_drawings().map(drawing => drawing.count(">LAP<")) == [1, 1, 1, 1]
  })
}

test "a lap with too little room is a triangle, and the summary says so" with scenarios {
  shape = "--rect 80x60 --round 315 --height 200 --rect-collar 150 --lap 50"
  with_tool(() => {
    result = run_command("out {shape} --thickness 0.6 --sheet 2000x1000")
    expect result.exit_code == 0
    expect result.stdout == """
      80x60 to Ø315, height 200, 0.6 mm metal
      2 pieces for a 2000x1000 sheet
        piece-1.svg  366.2x354.3, 32 bends, from A (right) to B (left, lap)
        piece-2.svg  366.2x354.3, 32 bends, from B (left) to A (right, lap)
        view.svg     the finished adapter
      note: no sheet would allow fewer pieces, since one would overlap itself
      note: a lap has room for only 26.8 of its 50 mm, and comes to a point
      note: a rectangular collar has room for only 73.73 of its 150 mm, and comes to a point

      """
    for drawing in saved_drawings() {
      expect panels_with(Printout.read(drawing), "LAP").map(panel => panel.size) == [3]
    }
  })
}
