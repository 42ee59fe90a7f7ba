// Runs main, and checks what it leaves in the folder, however that's spelled and whatever fails.
import server/scenarios {
  check_concurrent, power_loss, read_file, run_command, set_disk_fault, write_file,
}
import ./commands { all_in_folder, piece_titles, saved_files, thin, thin_options }
import ./main { with_tool }

test "a job replaces all of the last one's pieces, and nothing else" with scenarios {
  with_tool(() => {
    expect run_command("{thin} --sheet 500x450").exit_code == 0
    expect piece_titles().size == 4
    write_file("out/notes.txt", "keep")
    expect run_command("{thin} --round 200").exit_code == 0
    expect piece_titles() == ["400x300 to Ø200, height 300, 0.8 mm metal: piece 1 of 1"]
    expect (read_file("out/view.svg") else "").contains("Ø200")
    expect read_file("out/notes.txt") == "keep"
  })
}

test "a job that's refused leaves the folder alone" with scenarios {
  with_tool(() => {
    expect run_command(thin).exit_code == 0
    before = piece_titles()
    result = run_command("{thin} --round 200 --sheet 100x100")
    expect result.exit_code == 1 and result.stderr.contains("the sheet is too small")
    expect piece_titles() == before
  })
}

test "a job removes the hidden drawing that a killed run left" with scenarios {
  leftover = "out/.piece-3.svg.e4ba57b247a8c8d9.saving~"
  with_tool(() => {
    write_file(leftover, "<svg>piece 3 of 4</svg>")
    write_file("out/.piece-3.svg.swp", "keep")
    expect run_command(thin).exit_code == 0
    expect read_file(leftover) is none
    expect read_file("out/.piece-3.svg.swp") == "keep"
  })
}

test "a failing disk never leaves pieces of two jobs" with scenarios {
  operations = each(0..45)
  paper = each("", "--paper A3")
  with_tool(() => {
    expect run_command("{thin} --sheet 500x450 --paper A3").exit_code == 0
    set_disk_fault(:error_after(operations), optional: true)
    result = run_command("{thin} --round 200 --sheet 1000x500 {paper}")
    set_disk_fault(:ok)
    new_pieces = piece_titles().count(title => title.contains("Ø200"))
    expect new_pieces == 0 or new_pieces == piece_titles().size
    others = ["out/view.svg", "out/tiles.html"].filter_map(path => read_file(path))
    for other in others { expect other.contains("Ø200") == (new_pieces > 0) }
    expect result.exit_code == 3 or result.exit_code == 0 and new_pieces == 2
    if result.exit_code == 0 {
      expect others.size == if paper == "" { 1 } else { 2 }
    }
  })
}

test "a kill or a power cut leaves whole drawings of just one job" with scenarios {
  small = "{thin} --round 200 --sheet 1000x500 --tolerance 9 {each("", "--paper A3")}"
  with_tool(() => {
    expect run_command(small).exit_code == 0
    wanted = saved_files()
    expect run_command("{thin} --sheet 500x450 --tolerance 9 --paper A3").exit_code == 0
    earlier = saved_files()

    exit_code = simulate(() => run_command(small).exit_code)
    power_loss()
    left = saved_files()
    expect [earlier, wanted].any(
      files => [0, 1, 2, 3, 4, 5].all(i => left[i] is none or left[i] == files[i])
    )
    if exit_code == 0 { expect left == wanted }

    expect run_command(small).exit_code == 0
    expect saved_files() == wanted
  })
}

test "however a run ends, the next leaves only its own files" with scenarios {
  with_tool(() => {
    _ = simulate(() => run_command("{thin} --sheet 500x450 --tolerance 9 --paper A3").exit_code)
    expect run_command("{thin} --round 200 --tolerance 9").exit_code == 0
    power_loss()
    expect all_in_folder() == ["out/piece-1.svg", "out/view.svg"]
  })
}

test "two jobs at once in one folder act as if one ran after the other" with scenarios {
  paper = each("", "--paper A3")
  with_tool(() => check_concurrent("{thin} --sheet 1000x500 {paper}", "{thin} --round 200"))
}

test "a folder that ends in /. is made, and gets the drawings" with scenarios {
  options = "{thin_options} --sheet 3000x1500"
  with_tool(() => {
    result = run_command("out/. {options}")
    expect result.exit_code == 0
    expect result.stdout == """
      400x300 to Ø250, height 300, 0.8 mm metal
      1 piece for a 3000x1500 sheet
        piece-1.svg  1202.3x515.1, 56 bends, from A (front) to A (front, lap)
        view.svg     the finished adapter

      """
    expect all_in_folder() == ["out/piece-1.svg", "out/view.svg"]
    files = saved_files()
    expect run_command("out {options}") == result
    expect saved_files() == files
  })
}

test "a folder gets the drawings however it's spelled" with scenarios {
  (start, folder) = each(("out", "out/"), ("./out", "out/"), ("a/./b.", "a/b./"), (".", ""))
  ending = each("", "/", "/.", "/./", "//.", "/./.", "/.//.", "/././.")
  with_tool(() => {
    expect run_command("{start}{ending} {thin_options} --tolerance 9").exit_code == 0
    expect read_file("{folder}piece-1.svg") is not none
      and read_file("{folder}view.svg") is not none
  })
}

test "the root may end in /. too" with scenarios {
  folder = each("/.", "//.", "/./.")
  with_tool(() => {
    result = run_command("{folder} {thin_options}")
    expect result.exit_code == 0 and read_file("/view.svg") is not none
    expect run_command("/ {thin_options}") == result
  })
}

test "a file that has the folder's name is left alone" with scenarios {
  with_tool(() => {
    write_file("out", "keep")
    result = run_command(thin)
    expect result.exit_code == 3 and result.stdout == "" and result.stderr.contains("folder")
    expect read_file("out") == "keep"
  })
}

test "a folder that can't be made is refused in the same words with /. after it" with scenarios {
  (folder, ending) = (each("taken", "taken/below"), each("/.", "/./."))
  with_tool(() => {
    write_file("taken", "keep")
    refused = run_command("{folder} {thin_options}")
    expect refused.exit_code == 3 and refused.stderr.contains(folder)
    expect run_command("{folder}{ending} {thin_options}") == refused
  })
}

test "two jobs take turns in a folder that they spell differently" with scenarios {
  (first, second) = each(("out/.", "out"), ("out", "out/./."))
  with_tool(() => {
    check_concurrent(
      "{first} {thin_options} --sheet 1000x500",
      "{second} {thin_options} --round 200",
    )

    // Runs that were refused would pass that too.
    for folder in [first, second] { expect run_command("{folder} {thin_options}").exit_code == 0 }
  })
}
