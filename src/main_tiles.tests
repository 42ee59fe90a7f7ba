// Runs main with --paper, and checks the tiles that it saves or refuses.
import server/scenarios { run_command }
import ./commands {
  all_in_folder, halved_hood, halved_hood_summary, large, numbers, saved_drawings, saved_files,
  saved_svgs, saved_tiles, thin,
}
import ./main { with_tool }
import ./page_inspection {
  check_length, elements, guide_entries, inspect_pages, is_tile, read_pages, texts_in, tile_group,
}

// Returns the names of the saved tiles, in order, without their pieces' guides.
fn tile_names() -> List<Text> {
  read_pages(saved_tiles()).filter(page => is_tile(page)).flat_map(page => texts_in(page, "name"))
}

fn check_lengths() -> List<Text> {
  fronts = read_pages(saved_tiles()).filter(page => page.contains(", page 1 of "))
  fronts.map(page => check_length(page))
}

fn tiles_of_piece(number: Int) -> Int {
  tile_names().count(name => name.starts_with("piece {number},"))
}

test "paper adds tiles and a line about them, and changes nothing else" with scenarios {
  with_tool(() => {
    without = run_command(thin)
    drawings = saved_svgs()
    result = run_command("{thin} --paper 1300x600")
    expect result.stdout == without.stdout + "  tiles.html   1 tile on 600x1300 paper, landscape\n"
    expect saved_svgs() == drawings
    inspect_pages(saved_tiles(), saved_drawings(), 600.0, 1300.0)

    expect run_command(thin) == without
    expect all_in_folder() == ["out/piece-1.svg", "out/view.svg"]
  })
}

test "only cells with metal get tiles, even for a sliver" with scenarios {
  with_tool(() => {
    result = run_command("{thin} --paper A4")
    expect result.exit_code == 0
    expect result.stdout == """
      400x300 to Ø250, height 300, 0.8 mm metal
      1 piece for a 2000x1000 sheet
        piece-1.svg  1202.3x515.1, 56 bends, from A (front) to A (front, lap)
        view.svg     the finished adapter
        tiles.html   17 tiles on A4 paper, portrait

      """
    expect tile_names()
      == numbers("piece 1, row 1, column ", 7)
        + numbers("piece 1, row 2, column ", 8)
        + ["piece 1, row 3, column 2", "piece 1, row 3, column 6"]
    expect check_lengths() == ["1202.2"]
    inspect_pages(saved_tiles(), saved_drawings(), 210.0, 297.0)
  })
}

test "each piece has its own guide and tiles, and the next job removes them" with scenarios {
  with_tool(() => {
    result = run_command("{halved_hood} --paper a3")
    expect result.exit_code == 0
    expect result.stdout == halved_hood_summary + "  tiles.html   8 tiles on A3 paper, landscape\n"
    expect tiles_of_piece(1) == 4 and tiles_of_piece(2) == 4
    expect check_lengths() == ["702.4", "620.3"]
    inspect_pages(saved_tiles(), saved_drawings(), 297.0, 420.0)

    next =
      run_command("out --rect 100x100 --round 80 --height 60 --thickness 0.6 --sheet 2000x1000")
    expect next.exit_code == 0
    expect next.stdout == """
      100x100 to Ø80, height 60, 0.6 mm metal
      1 piece for a 2000x1000 sheet
        piece-1.svg  356.8x161.3, 36 bends, from A (front) to A (front, lap)
        view.svg     the finished adapter

      """
    expect all_in_folder() == ["out/piece-1.svg", "out/view.svg"]
  })
}

test "metal with no line on it gets a tile" with scenarios {
  with_tool(() => {
    shape = "--rect 1200x900 --round 400 --height 700"
    result = run_command("out {shape} --thickness 1 --sheet 2500x1250 --paper letter")
    expect result.exit_code == 0
    expect result.stdout == """
      1200x900 to Ø400, height 700, 1 mm metal
      2 pieces for a 2500x1250 sheet
        piece-1.svg  1313.7x1209.6, 36 bends, from A (front) to B (back, lap)
        piece-2.svg  1313.7x1209.6, 36 bends, from B (back) to A (front, lap)
        view.svg     the finished adapter
        tiles.html   72 tiles on letter paper, landscape

      """
    expect tiles_of_piece(1) == 36 and tiles_of_piece(2) == 36
    [bare] = read_pages(saved_tiles()).filter(page => page.contains(">piece 1, row 3, column 3<"))
      else panic("expected one such tile")
    expect ["cut", "bend-up", "bend-down", "marks"].all(id => tile_group(bare, id).1 == [])
    inspect_pages(saved_tiles(), saved_drawings(), 215.9, 279.4)
  })
}

test "a piece on one tile has no trim lines or crosses" with scenarios {
  with_tool(() => {
    shape = "--rect 400x300 --round 80 --height 150"
    result =
      run_command("out {shape} --thickness 0.8 --sheet 2500x1250 --round-collar 50 --paper 914x610")
    expect result.exit_code == 0
    expect result.stdout == """
      400x300 to Ø80, height 150, 0.8 mm metal
      2 pieces for a 2500x1250 sheet
        piece-1.svg  491.1x299.5, 18 bends, from A (front) to B (back, lap)
        piece-2.svg  491.1x299.5, 18 bends, from B (back) to A (front, lap)
        view.svg     the finished adapter
        tiles.html   2 tiles on 610x914 paper, portrait
      note: no sheet would allow fewer pieces, since one would overlap itself
      note: a tab of the round collar has room for only 47.01 of its 50 mm, and comes to a point

      """
    for tile in read_pages(saved_tiles()).filter(page => is_tile(page)) {
      expect elements(tile, "trim") == [] and elements(tile, "crosses") == []
    }

    inspect_pages(saved_tiles(), saved_drawings(), 610.0, 914.0)
  })
}

test "a long table goes on over pages, and a job with too many tiles leaves it alone"
    with scenarios {
  with_tool(() => {
    result = run_command("{thin} --tolerance 0.02 --paper A4")
    expect result.exit_code == 0
    expect result.stdout == """
      400x300 to Ø250, height 300, 0.8 mm metal
      1 piece for a 2000x1000 sheet
        piece-1.svg  1202.6x515, 300 bends, from A (front) to A (front, lap)
        view.svg     the finished adapter
        tiles.html   17 tiles on A4 paper, portrait

      """
    expect guide_entries(read_pages(saved_tiles()).filter(page => not is_tile(page))).size == 601
    inspect_pages(saved_tiles(), saved_drawings(), 210.0, 297.0)

    before = saved_files()
    shape = "--rect 2000x1500 --round 1000 --height 1200"
    refused = run_command("out {shape} --thickness 1 --sheet 3000x2000 --paper 200x200")
    expect refused.exit_code == 1 and refused.stdout == ""
    expect refused.stderr.contains("328 tiles") and refused.stderr.contains("use larger paper")
    expect saved_files() == before
  })
}

test "four pieces get six tiles each, and refused jobs leave them alone" with scenarios {
  with_tool(() => {
    shape = "--rect 600x400 --round 315 --height 400"
    result = run_command("out {shape} --thickness 0.8 --sheet 600x550 --paper A4")
    expect result.exit_code == 0
    expect result.stdout == """
      600x400 to Ø315, height 400, 0.8 mm metal
      4 pieces for a 600x550 sheet
        piece-1.svg  511.3x481.9, 16 bends, from A (front) to B (right, lap)
        piece-2.svg  511.3x493.8, 16 bends, from B (right) to C (back, lap)
        piece-3.svg  511.3x481.9, 16 bends, from C (back) to D (left, lap)
        piece-4.svg  511.3x493.8, 16 bends, from D (left) to A (front, lap)
        view.svg     the finished adapter
        tiles.html   24 tiles on A4 paper, landscape

      """
    for number in 1..=4 { expect tiles_of_piece(number) == 6 }
    inspect_pages(saved_tiles(), saved_drawings(), 210.0, 297.0)

    before = saved_files()
    for (command, words) in [
      ("{thin} --rect 800x400 --tilt 45", "leans"),
      ("{large} --paper 205x205 --seam front", "301 tiles"),
    ] {
      refused = run_command(command)
      expect refused.exit_code == 1 and refused.stdout == "" and refused.stderr.contains(words)
      expect saved_files() == before
    }
  })
}

test "paper that's too small is refused, and nothing is saved" with scenarios {
  with_tool(() => {
    result = run_command("{thin} --paper 199x297")
    expect result.exit_code == 2 and result.stdout == "" and result.stderr.contains("--paper")
    expect all_in_folder() == []
  })
}
