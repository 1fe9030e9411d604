import sim
import server/scenarios {
  CommandResult, check_all_or_nothing, read_file, run_command, start_command, write_file,
}

fn with_tool(scene: fn()) { scenarios.run(main, autostart: false, scene) }

test "a small hunt in Life finds the glider" with scenarios {
  set_time_limit(120s)
  with_tool(() => {
    result = run_command("b3s23 --worlds 8 --generations 80 --seed 2 --max-period 4")
    expect result.exit_code == 0 and result.stderr == ""
    expect result.stdout.starts_with("A FIELD GUIDE TO B3/S23\n")
    expect result.stdout.contains(
      "8 worlds of 128 by 128 cells, from seed 2.\nWithin 80 generations"
    )
    expect result.stdout.contains("periods up to 4.\nWe found 1 species.")
    expect result.stdout.contains("c/4 diagonal")
    expect result.stdout.contains("Sightings  5 in 2 worlds")
  })
}

test "a rule with birth on 0 is explained, and not hunted" with scenarios {
  with_tool(() => {
    result = run_command("B03/S23")
    expect result.exit_code == 0 and result.stdout.contains("explodes everywhere at once")
  })
}

test "a bad command line is refused, with the reason" with scenarios {
  (arguments, reason) = each(
    ("", "RULE"),
    ("life", "as in B3/S23"),
    ("B39/S23", "from 0 to 8"),
    ("B3/S23 --worlds 0", "at least 1"),
    ("B3/S23 --generations 0", "at least 1"),
    ("B3/S23 --max-period 0", "at least 1"),
    ("B3/S23 --seed x", "--seed"),
    ("B3/S23 --seed=", "--seed has an empty item"),
    ("B3/S23 -s 1,,2", "--seed has an empty item"),
    ("B3/S23 -s 1,9-7", "--seed has a range that runs backward"),
    ("B03/S23 -s 1,9-7", "--seed has a range that runs backward"),
    ("B3/S23 -s -1", "--seed takes whole numbers"),
    ("B3/S23 -s -,1", "--seed"),
  )

  with_tool(() => {
    result = run_command(arguments)
    expect result.exit_code == 2 and result.stdout == ""
    expect result.stderr.contains(reason)
  })
}

test "an option that's given twice is refused, by its long name" with scenarios {
  (short, long, value, other) = each(
    ("-w", "--worlds", "1", "2"),
    ("-g", "--generations", "1", "2"),
    ("-s", "--seed", "1", "2"),
    ("-p", "--max-period", "1", "2"),
    ("-c", "--collection", "a.rle", "b.rle"),
  )

  // Birth on 0 isn't hunted, so only the command line can be refused.
  first = each("{short} {value}", "{long} {value}")
  with_tool(() => {
    for again in ["{short} {value}", "{short}{other}", "{long} {other}", "{long}={value}"] {
      result = run_command("{first} B03/S23 {again}")
      expect result.exit_code == 2 and result.stdout == ""
      expect result.stderr.contains("{long} was given twice")
    }
  })
}

// Birth on 0 lets the largest hunts be accepted without being run.
test "there may be as many worlds in all as --worlds accepts, and no more" with scenarios {
  (most, too_many) = each(
    ("-w 1 -s 1-9223372036854775807", "-w 1 -s 0-9223372036854775807"),
    ("-w 1317624576693539401 -s 1-7", "-w 1317624576693539402 -s 1-7"),
    ("-w 9223372036854775807 -s 5,5", "-w 9223372036854775807 -s 5,6"),
    ("-w 1 -s 9223372036854775809-18446744073709551615", "-w 1 -s 0-18446744073709551615"),
    ("-w 9223372036854775807", "-w 9223372036854775807 -s 0-18446744073709551615"),
  )

  with_tool(() => {
    expect run_command("B03/S23 {most}") == run_command("B03/S23")
    for rule in ["B03/S23", "B3/S23"] {
      result = run_command("{rule} {too_many}")
      expect result.exit_code == 2 and result.stdout == ""
      expect result.stderr.contains("--seed and --worlds come to more than 9223372036854775807 ")
    }
  })
}

test "the order of a list, or a repeat in it, changes only the line that quotes it" with scenarios {
  set_time_limit(120s)
  (plain, label, list) = each(
    ("2-4", "seeds 2-4", "4,02,3"),
    ("2-4", "seeds 2-4", "3-4,2-3,4"),
    ("003", "seed 3", "3-3"),
    ("3", "seed 3", "3,3"),
  )

  with_tool(() => {
    guide_text = run_command("B3/S23 -w 2 -g 40 -p 4 -s {plain}").stdout
    expect guide_text.contains("Sightings") and guide_text.contains("from {label}.\n")
    stdout = guide_text.replace("from {label}.\n", "from seeds {list}.\n")
    expect run_command("B3/S23 -w 2 -g 40 -p 4 -s {list}") == CommandResult { stdout }
  })
}

// This hunt finds the glider, and nothing else.
const small_hunt = "B3/S23 -w 1 -g 40 -s 3 -p 4"
const glider_lines = "#N Micronympha magnirostris\nx = 3, y = 3, rule = B3/S23\nobo$b2o$bo!\n"
const block_lines = "x = 2, y = 2\n2o$2o!"

test "a collection keeps what it had and gains what's new, just once" with scenarios {
  (had, line_end, line) = each(
    ("", "", 2),
    (block_lines, "\n", 4),
    ("{block_lines}\r\n\n", "", 5),
    ("#C no patterns\r", "\n", 3),
  )

  with_tool(() => {
    write_file("zoo", had)
    first = run_command("{small_hunt} -c zoo")
    expect first.exit_code == 0 and first.stdout.contains("Collected  just now\n")
    expect read_file("zoo") == had + line_end + glider_lines

    again = run_command("{small_hunt} --collection zoo")
    expect again.exit_code == 0 and again.stdout.contains("Collected  at line {line}\n")
    expect read_file("zoo") == had + line_end + glider_lines
  })
}

test "a collection doesn't gain a creature that it has in another pose or a flock" with scenarios {
  had = "x = 0, y = 0\n" + each("3o$o$bo!", "bo9bo$2bo9bo$3o7b3o!")
  with_tool(() => {
    write_file("zoo", had)
    expect run_command("{small_hunt} -c zoo").stdout.contains("and gains 0.")
    expect read_file("zoo") == had
  })
}

test "a collection doesn't gain what it has on lines that end in carriage returns" with scenarios {
  had = "#N Block\rx = 2, y = 2\r2o$2o!\r\n\r#N Glider\rx = 3, y = 3\robo$b2o$\rbo!\r"
  with_tool(() => {
    write_file("zoo", had)
    guide_text = run_command("{small_hunt} -c zoo").stdout
    expect guide_text.contains("We tried 2 patterns") and guide_text.contains("at line 6\n")
    expect read_file("zoo") == had
  })
}

test "if two collections are given, neither is written" with scenarios {
  with_tool(() => {
    result = run_command("{small_hunt} -c a.rle --collection b.rle")
    expect result.exit_code == 2 and result.stdout == ""
    expect read_file("a.rle") is none and read_file("b.rle") is none
  })
}

test "a missing collection is only created if it gains something" with scenarios {
  with_tool(() => {
    result = run_command("B3/S23 -w 1 -g 1 -p 1 -c zoo")
    expect result.exit_code == 0 and read_file("zoo") is none
    expect result.stdout.ends_with(
      "\n\nWe tried 0 patterns from the collection, and 0 traveled.\n"
        + "It adds 0 species to this guide, and gains 0.\n"
    )

    expect run_command("{small_hunt} -c zoo").exit_code == 0
    expect read_file("zoo") == glider_lines
  })
}

test "a malformed collection is refused with its line, under any rule that's hunted"
    with scenarios {
  had = each(
    "#N Glider\nx = 3, y = 3\nobo$b2o$\nbA!\n",
    "{block_lines}\n\nx = 3, y = 3\nobo$b2o$\nbo\n",
  )
  with_tool(() => {
    write_file("bad.rle", had)
    for rule in ["B3/S23", "B1/S"] {
      result = run_command("{rule} -c bad.rle")
      expect result.exit_code == 2 and result.stdout == "" and result.stderr.contains("line 4:")
    }

    expect run_command("B03/S23 -c bad.rle") == run_command("B03/S23")
    expect read_file("bad.rle") == had
  })
}

test "a collection that can't be read is refused" with scenarios {
  with_tool(() => {
    write_file("folder/zoo", "")
    result = run_command("{small_hunt} -c folder")
    expect result.exit_code == 2 and result.stdout == "" and result.stderr.contains("can't read")
  })
}

test "if the collection can't be written, the guide is still printed" with scenarios {
  with_tool(() => {
    result = run_command("{small_hunt} -c nowhere/zoo")
    expect result.exit_code == 1 and result.stderr.contains("can't write the collection")
    expect result.stdout == run_command("{small_hunt} -c zoo").stdout
  })
}

test "the finds are kept even if nobody reads the guide" with scenarios {
  with_tool(() => {
    process = start_command("{small_hunt} -c zoo")
    process.close_output()
    expect process.wait_for_exit(1m) == 141
    expect read_file("zoo") == glider_lines
  })
}

// The first of these finds one species, and the second finds that one and another.
const seeds_hunt = "B2/S -w 1 -g 5 -p 1 -s 3 -c zoo"
const luckier_hunt = "B2/S -w 1 -g 5 -p 1 -s 6 -c zoo"

fn collected_names() -> List<Text> {
  contents = read_file("zoo") else panic("the collection exists")
  contents.lines().filter_map(line => line.strip_prefix("#N ")).map(name => copy name).sorted()
}

// Runs `meanwhile` just before each of a command's file operations in turn. If it has to wait for
// the command's lock, the command goes on after 5 s, before that operation would time out.
fn interrupted(command: Str, meanwhile: concurrent fn()) -> CommandResult {
  operation = each(1..=30)
  (result, other) =
    sim.pause_at_file_operation(operation, 5s, () => run_command(command), _ => meanwhile())
  if operation == 30 { expect other is none }  // So no operation was left out.
  if other is none { meanwhile() }
  result
}

test "hunts at once all keep their finds, without doubles" with scenarios {
  set_time_limit(120s)
  with_tool(() => {
    if each(false, true) { write_file("zoo", block_lines) }
    result = interrupted(luckier_hunt, () => {
      others = [start_command(seeds_hunt), start_command("{small_hunt} -c zoo")]
      for other in others { expect other.wait_for_exit(5m) == 0 }
    })

    expect result.exit_code == 0
    expect collected_names()
      == ["Leptocephala crassipes", "Leptocephala hirtipennis", "Micronympha magnirostris"]
  })
}

test "a kill, a power cut or a failing disk leaves the old file or the new one" with scenarios {
  set_time_limit(120s)
  with_tool(() => {
    if each(false, true) { write_file("zoo", block_lines) }

    // A second run that has nothing to gain leaves the file alone, so it doesn't sync what an
    // interrupted one left. A power cut may then bring back the old file.
    check_all_or_nothing(luckier_hunt, second_run_lasts: false)
  })
}

test "a collection that's spoiled during the hunt isn't added to" with scenarios {
  with_tool(() => {
    (result, _) = sim.pause_at_file_operation(
      2,
      1m,
      () => run_command("{small_hunt} -c zoo"),
      _ => write_file("zoo", "x = 3, y = 3\nbo$"),
    )

    expect result.exit_code == 1 and result.stdout.contains("Collected  just now")
    expect result.stderr.contains("can't write the collection: line 1:")
    expect read_file("zoo") == "x = 3, y = 3\nbo$"
  })
}
