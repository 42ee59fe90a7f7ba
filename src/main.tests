// These tests run the real main on a simulated machine.
import server/scenarios { CommandResult, run_command }

const plain = "out --rect 400x300 --round 250 --height 300 --thickness 0.8 --sheet 2000x1000"

fn with_tool(scene: fn()) { scenarios.run(main, autostart: false, scene) }

test "the job is read from the command line" with scenarios {
  with_tool(() => {
    expect run_command("{plain} --offset -50,20 --tilt 15 --toward back").stdout.starts_with(
      "400x300 to Ø250, height 300, offset -50,20, tilt 15° toward back, 0.8 mm metal\n"
    )
  })
}

test "a wrong measurement is refused by name" with scenarios {
  (option, value) = each(
    ("--rect", "400"),
    ("--round", "0"),
    ("--height", "nan"),
    ("--offset", "1"),
    ("--tilt", "91"),
    ("--toward", "up"),
    ("--thickness", "-1"),
    ("--sheet", "0x0"),
    ("--rect-collar", "-1"),
    ("--round-collar", "1e-9"),
    ("--lap", "0"),
    ("--tolerance", "0"),
  )
  with_tool(() => {
    result = run_command("{plain} {option} {value}")
    expect result.exit_code == 2 and result.stdout == "" and result.stderr.contains(option)
  })
}

test "openings that run into each other are refused" with scenarios {
  with_tool(() => {
    low = run_command("{plain} --height 60 --tilt 30")
    expect low.exit_code == 1 and low.stderr.contains("comes down to the rectangle's level")
    leaning = run_command("{plain} --height 100 --tilt 30")
    expect leaning.exit_code == 1 and leaning.stderr.contains("leans into the rectangle")
  })
}
