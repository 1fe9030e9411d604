import server/scenarios { run_command }

fn with_tool(scene: fn()) { scenarios.run(main, autostart: false, scene) }

test "a small hunt in Life finds the glider" with scenarios {
  set_time_limit(120s)
  with_tool(() => {
    result = run_command("b3s23 --worlds 8 --generations 80 --seed 2 --max-period 4")
    expect result.exit_code == 0 and result.stderr == ""
    expect result.stdout.starts_with("A FIELD GUIDE TO B3/S23\n")
    expect result.stdout.contains(
      "8 worlds of 128 by 128 cells, from seed 2.\nWithin 80 generations"
    )
    expect result.stdout.contains("periods up to 4.\nWe found 1 species.")
    expect result.stdout.contains("c/4 diagonal")
    expect result.stdout.contains("Sightings  5 in 2 worlds")
  })
}

test "a rule with birth on 0 is explained, and not hunted" with scenarios {
  with_tool(() => {
    result = run_command("B03/S23")
    expect result.exit_code == 0 and result.stdout.contains("explodes everywhere at once")
  })
}

test "a bad command line is refused, with the reason" with scenarios {
  (arguments, reason) = each(
    ("", "RULE"),
    ("life", "as in B3/S23"),
    ("B39/S23", "from 0 to 8"),
    ("B3/S23 --worlds 0", "at least 1"),
    ("B3/S23 --generations 0", "at least 1"),
    ("B3/S23 --max-period 0", "at least 1"),
    ("B3/S23 --seed x", "--seed"),
  )

  with_tool(() => {
    result = run_command(arguments)
    expect result.exit_code == 2 and result.stdout == ""
    expect result.stderr.contains(reason)
  })
}
