// Runs main, and checks the table of bends in each drawing.
import server/scenarios { run_command }
import ./commands { halved_hood, halved_hood_summary, numbers, saved_drawings, thin }
import ./inspection { inspect }
import ./job { Job }
import ./main { with_tool }
import ./printout { Printout, between, read_table }
import ./samples { thin_job }
import ./split { split }

// `counts` has the body's bends, the rectangular collar's folds, and the tabs.
fn expect_table(drawing: Str, counts: (Int, Int, Int), among: [Str]) {
  entries = read_table(drawing).map(entry => entry.text)
  expect entries.map(entry => between(entry, "", ":"))
    == numbers("", counts.0) + numbers("C", counts.1) + numbers("T", counts.2)
  for entry in among { expect entries.has(entry) }
}

test "a bend with no room for its label is read from the table" with scenarios {
  with_tool(() => {
    shape = "--rect 500x300 --round 200 --height 120 --offset 350,100"
    result = run_command("out {shape} --thickness 0.8 --sheet 2500x1250")
    expect result.exit_code == 0
    expect result.stdout == """
      500x300 to Ø200, height 120, offset 350,100, 0.8 mm metal
      1 piece for a 2500x1250 sheet
        piece-1.svg  802.8x663.1, 52 bends, from A (right) to A (right, lap)
        view.svg     the finished adapter

      """
    [drawing] = saved_drawings() else panic("expected one piece")
    expect_table(drawing, (52, 5, 48), [
      "1: UP 2° · 238.6",
      "15: UP 34.77° · 601.4",
      "C1: DOWN 59.04° · 150.4",
      "T1: UP 58.56° · 13.1",
      "T48: UP 56.77° · 13.2",
    ])
    labels = Printout.read(drawing).labels.map(label => label.text)
    expect labels.has("1: UP 2° · 238.6") and labels.has("15")
  })
}

test "the table is whole for a duct that leans between two sides" with scenarios {
  with_tool(() => {
    shape = "--rect 500x350 --round 315 --height 350 --offset -60,40 --tilt -15 --toward 30"
    result = run_command("out {shape} --thickness 0.7 --sheet 2000x1000")
    expect result.exit_code == 0
    expect result.stdout == """
      500x350 to Ø315, height 350, offset -60,40, tilt -15° toward 30, 0.7 mm metal
      1 piece for a 2000x1000 sheet
        piece-1.svg  1427.3x659.3, 64 bends, from A (left) to A (left, lap)
        view.svg     the finished adapter

      """
    expect_table(saved_drawings()[0], (64, 5, 60), [])
  })
}

test "each piece numbers its own bends, from its first seam" with scenarios {
  with_tool(() => {
    result = run_command("{halved_hood} --toward 90")
    expect result.exit_code == 0
    expect result.stdout == halved_hood_summary
    [first, second] = saved_drawings() else panic("expected two pieces")
    expect_table(first, (29, 3, 27), [
      "1: UP 3.18° · 352.4",
      "C1: DOWN 2.08° · 200.4",
      "T1: UP 21.32° · 14.5",
    ])
    expect_table(second, (29, 3, 27), [
      "1: UP 4.08° · 418.1",
      "C1: UP 16.79° · 200.4",
      "T1: DOWN 39.86° · 14.9",
    ])
  })
}

test "without collars, the table has just the body's bends" with scenarios {
  with_tool(() => {
    result = run_command("{thin} --rect-collar 0 --round-collar 0")
    expect result.exit_code == 0
    expect result.stdout == """
      400x300 to Ø250, height 300, 0.8 mm metal
      1 piece for a 2000x1000 sheet
        piece-1.svg  1161.1x475.8, 56 bends, from A (front) to A (front, lap)
        view.svg     the finished adapter

      """
    expect_table(saved_drawings()[0], (56, 0, 0), ["1: UP 4.13° · 361.6"])
  })
}

test "a long table and the footer are both on the page" with scenarios {
  with_tool(() => {
    result = run_command("{thin} --tolerance 0.02")
    expect result.exit_code == 0
    expect result.stdout == """
      400x300 to Ø250, height 300, 0.8 mm metal
      1 piece for a 2000x1000 sheet
        piece-1.svg  1202.6x515, 300 bends, from A (front) to A (front, lap)
        view.svg     the finished adapter

      """
    expect_table(saved_drawings()[0], (300, 5, 296), [
      "1: UP 0.73° · 361.64",
      "T296: DOWN 5.17° · 2.67",
    ])
    job = Job { ..thin_job(), tolerance: 0.02 }
    inspect(job, saved_drawings(), split(job).pieces)
  })
}

test "corners of 90° get six tabs each, however loose the tolerance" with scenarios {
  with_tool(() => {
    result = run_command("{thin} --tolerance 3")
    expect result.exit_code == 0
    expect result.stdout == """
      400x300 to Ø250, height 300, 0.8 mm metal
      1 piece for a 2000x1000 sheet
        piece-1.svg  1201.2x515.3, 28 bends, from A (front) to A (front, lap)
        view.svg     the finished adapter

      """
    expect_table(saved_drawings()[0], (28, 5, 24), [])
  })
}

test "equal tabs are marked a digit apart, so that their figures add up" with scenarios {
  with_tool(() => {
    result =
      run_command("out --rect 650x550 --round 800 --height 300 --thickness 1 --sheet 3000x1500")
    expect result.exit_code == 0
    expect result.stdout == """
      650x550 to Ø800, height 300, 1 mm metal
      1 piece for a 3000x1500 sheet
        piece-1.svg  2513.7x465.9, 96 bends, from A (right) to A (right, lap)
        view.svg     the finished adapter

      """
    tabs = read_table(saved_drawings()[0]).filter(entry => entry.text.starts_with("T"))
    figures = tabs.map(tab => between(tab.text, "· ", "<"))
    expect figures[..3] == ["27.3", "27.4", "27.3"]
    expect figures.size == 92
    expect figures.count(figure => figure == "27.4") == 43
    expect figures.count(figure => figure == "27.3") == 49
  })
}

test "deep tabs aren't cut back to save a split" with scenarios {
  with_tool(() => {
    shape = "--rect 400x300 --round 80 --height 150"
    result = run_command("out {shape} --thickness 0.8 --sheet 2500x1250 --round-collar 50")
    expect result.exit_code == 0
    expect result.stdout == """
      400x300 to Ø80, height 150, 0.8 mm metal
      2 pieces for a 2500x1250 sheet
        piece-1.svg  491.1x299.5, 18 bends, from A (front) to B (back, lap)
        piece-2.svg  491.1x299.5, 18 bends, from B (back) to A (front, lap)
        view.svg     the finished adapter
      note: no sheet would allow fewer pieces, since one would overlap itself
      note: a tab of the round collar has room for only 47.01 of its 50 mm, and comes to a point

      """
    expect saved_drawings().size == 2
    for drawing in saved_drawings() {
      expect_table(drawing, (18, 3, 16), ["T1: DOWN 40.72° · 7.9"])
    }
  })
}
