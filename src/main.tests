// These tests run the real main on a simulated machine.
import file_details
import vectors { vec2 }
import server/scenarios { CommandResult, run_command }
import ./viewer

const unlucky = "swing\nwait 116\nswing\n"

fn with_tool(scene: fn()) {
  scenarios.run(main, autostart: false, files: [("unlucky.round", unlucky)], scene)
}

test "a finished round reports its closest shave" with scenarios {
  with_tool(() => {
    run = run_command("", input: "swing\nwait 114\nswing")
    expect run.exit_code == 0
    expect run.stderr == """
      2 misses in 3:56.00, and one putt to go.
      Closest shave: 31.101 mm at 1:56.00, by ball 1, the driver from line 1.

      """
    expect run_command("", input: "swing").stderr
      == "1 miss in 2:01.00, and one putt to go.\nNothing came near her.\n"
  })
}

const lily = """
  call it "Lily"
  papers garden
  Take the 4 iron. Hook it 120, give it 470.
  6 times:
    wait for a gap, and swing
    club down, give it 40 less
  That's it.
  """

test "README.md's first round prints the scorecard that it shows" with scenarios {
  with_tool(() => {
    scenarios.write_file("lily.round", lily)
    expect run_command("lily.round -o lily.svg") == CommandResult {
      exit_code: 0,
      stderr: "6 misses in 6:06.00, and one putt to go.\n"
        + "Closest shave: 32.309 mm at 0:01.00, by ball 1, the 4 iron from line 5.\n",
    }
  })
}

test "a hit names the line that launched the ball" with scenarios {
  with_tool(() => {
    run = run_command("unlucky.round")
    expect run.exit_code == 1
    expect run.stderr == """
      Fore! She was hit by ball 1, the driver from line 1.
      Frozen at 1:57.61 after 1 miss, in the swing on line 3.

      """
  })
}

test "a ball that reaches her as her second is up is a hit" with scenarios {
  with_tool(() => {
    run = run_command("", input: "swing, wait 115.61, swing\n")
    expect run.exit_code == 1 and run.stderr.contains("Frozen at 1:57.61 after 1 miss,")

    sooner = run_command("", input: "swing, wait 115.6, swing\n")
    expect sooner.exit_code == 0 and sooner.stderr.contains("0.173 mm at 1:57.60")
  })
}

test "the caddie waits for a ball that would reach her as her second is up" with scenarios {
  with_tool(() => {
    run = run_command("", input: "swing, wait 115.61, wait for a gap, swing\n")
    expect run.exit_code == 0 and run.stderr.starts_with("2 misses in 4:00.61")
  })
}

const whole_bag = """
  hook it 120, give it 480
  10 times: wait for a gap, swing, club down, give it 30 less, aim right 7, that's it
  """

const tied_shaves = """
  take the 4 iron, aim at 90, swing
  take the wedge, wait 5.8, aim at 0, swing
  wait 115.6, swing
  aim at 138, swing
  """

const nested_routines = """
  remember the shot: swing, that's it
  remember the pair: play the shot, wait 116, play the shot, that's it
  play the pair
  club up, swing
  """

test "a round that's saved still prints its scorecard, and nothing else" with scenarios {
  (source, exit_code, says) = each(
    (whole_bag, 0, "10 misses in 6:10.00"),
    ("hook it 90, swing a ring of 12, hook it 91, wait for a gap, swing, putt out", 0, "4:08.00"),
    (tied_shaves, 0, "by ball 2, the wedge from line 2."),
    (nested_routines, 1, "from line 1 (by way of 2, 3)."),
  )
  with_tool(() => {
    scenarios.write_file("a.round", source)
    run = run_command("a.round -o a.svg")
    expect run.exit_code == exit_code and run.stdout == "" and run.stderr.contains(says)
  })
}

test "a round that can't be read or played exits with 2" with scenarios {
  with_tool(() => {
    expect run_command("x")
      == CommandResult { exit_code: 2, stderr: "missing: \"x\": no such file or folder\n" }
    expect run_command("", input: "swing\nputt") == CommandResult {
      exit_code: 2,
      stderr: "missing: line 2: I don't know what \"putt\" means\n",
    }

    scenarios.write_file("latin", [u8(0xe9)])
    expect run_command("latin")
      == CommandResult { exit_code: 2, stderr: "missing: the round isn't UTF-8 text\n" }
  })
}

test "a round whose lines end in carriage returns is played" with scenarios {
  with_tool(() => {
    run = run_command("", input: "-- a flower\rhook it 108\rswing\r")
    expect run.exit_code == 0 and run.stderr.starts_with("1 miss in 5:01.00")
  })
}

test "a round from a word processor is played" with scenarios {
  with_tool(() => {
    run = run_command("", input: "call it “Lily, and \"Rose\"”\nHook it\u{a0}120… swing\n")
    expect run.exit_code == 0 and run.stderr.starts_with("1 miss in 6:01.00")
    expect run.stdout.contains("<title>Lily, and &quot;Rose&quot;</title>")
  })
}

test "a shot that's asked for seven petals takes seven minutes to close" with scenarios {
  with_tool(() => {
    run = run_command("", input: "hook it for 7 petals, swing\n")
    expect run.exit_code == 0 and run.stderr.starts_with("1 miss in 7:01.00")

    three = run_command("", input: """
      hook it 77 for 7 petals, swing
      wait 115, hook it 30 more, wait for a gap, swing
      hook it 120, wait for a gap, swing
      """)
    expect three.exit_code == 0 and three.stderr.starts_with("3 misses in 8:57.00")
  })
}

test "a routine's name may be followed by a comma and a joining word" with scenarios {
  with_tool(() => {
    run = run_command("", input: """
      remember the turn, and aim right 30, then wait for a gap and swing. That's it.
      remember the pair: play the turn and play the turn. That's it.
      Play the pair and wait for a gap and swing.
      """)
    expect run.exit_code == 0 and run.stderr.starts_with("3 misses in 2:05.00")
  })
}

const staggered = """
  hook it 90, swing a ring of 12
  aim between the petals, club down, give it 300
  aim between the petals, wait 181, swing
  """

const collar = """
  remember the collar:
  swing a ring of 21
  that's it
  hook it for 7 petals, give it 200, play the collar
  wait 175, swing
  """

const sky_that_takes_years = """
  give it 480
  hook it for 7 petals, swing a ring of 1
  hook it for 11 petals, swing a ring of 1
  hook it for 13 petals, swing a ring of 1
  hook it for 17 petals, swing a ring of 1
  hook it for 19 petals, swing a ring of 1
  hook it for 23 petals, swing a ring of 1
  give it 130, 100 times:
  keep it straight, swing a ring of 1, aim left 11
  slice it 180, swing a ring of 1, aim left 11
  that's it
  """

test "a ring is finished, blamed or refused as its swings would be" with scenarios {
  set_time_limit(120s)

  (source, exit_code, says) = each(
    ("hook it 90, swing a ring of 12\n", 0, "3 misses in 4:08.00"),
    (staggered, 1, "Frozen at 3:09.62"),
    (collar, 1, "from line 2 (by way of 4).\nFrozen at 3:03.65"),
    ("hook it 77\nswing a ring of 29\n", 2, "line 2: a round may have 10,000 petals"),
    (
      "swing\n0 times: swing a ring of 361, that's it\n",
      2,
      "line 2: a count is a whole number from 1 to 360",
    ),
    (
      sky_that_takes_years,
      2,
      "line 10: the sky's full: no gap comes for this shot in under six hours",
    ),
  )
  with_tool(() => {
    run = run_command("", input: source)
    expect run.exit_code == exit_code and run.stderr.contains(says)
  })
}

const closed_long_ago = """
  swing, wait 300.25 seconds
  Now just putt it out, nice and easy. -- and that's the round

  -- The figure closed long ago.
  """

const two_fans = """
  take the 3 iron, hook it 91, give it 470, swing
  take the 6 iron, aim right 45, give it 330, wait for a gap, swing
  wait 1200
  putt out
  """

test "putting out finishes the round with the clock as it stands" with scenarios {
  (source, score) = each(
    ("Hook it 91, swing, wait 1200 seconds, and putt out.\n", "1 miss in 20:01.00"),
    ("hook it 90, swing, putt out\n", "1 miss in 0:01.00"),
    (closed_long_ago, "1 miss in 5:01.25"),
    (two_fans, "2 misses in 20:02.00"),
    ("wait 12.5, putt out\n", "0 misses in 0:12.50"),
    ("putt out", "0 misses in 0:00.00"),
  )
  with_tool(() => {
    run = run_command("", input: source)
    expect run.exit_code == 0 and run.stderr.starts_with("{score}, and one putt to go.\n")
  })
}

test "a hit before she putts out freezes the same picture" with scenarios {
  with_tool(() => {
    run = run_command("", input: "swing, wait 115.61, swing\nwait 10, putt out\n")
    expect run.exit_code == 1 and run.stderr.contains("Frozen at 1:57.61")
    expect run == run_command("", input: "swing, wait 115.61, swing\n")
  })
}

test "a putt out that isn't last is refused, even after a hit" with scenarios {
  source = each(
    "swing\nputt out\nswing\n",
    "remember the finish:\n  putt out\nThat's it.\nswing\n",
    "swing, wait 115.61, swing\nputt out\nswing\n",
  )
  with_tool(() => {
    expect run_command("", input: source) == CommandResult {
      exit_code: 2,
      stderr: "missing: line 2: \"putt out\" must be the round's last phrase, "
        + "outside any routine or repeat\n",
    }
  })
}

// Its figures come to 27 × 360 + 2 × 120 + 40 petals.
const ten_thousand_petals = """
  hook it 77
  27 times: wait for a gap, swing, aim right 13, that's it
  hook it 3
  2 times: wait for a gap, swing, that's it
  hook it 9, wait for a gap, swing
  """

test "a round of 10,001 petals is refused, and leaves no picture" with scenarios {
  with_tool(() => {
    source = "{ten_thousand_petals}\nslice it 180, wait for a gap\nswing\n"
    expect run_command("-o out.svg", input: source) == CommandResult {
      exit_code: 2,
      stderr: "missing: line 7: a round may have 10,000 petals, "
        + "and this shot's bend makes 1 petal, which comes to 10,001\n",
    }

    expect scenarios.read_file("out.svg") is none
  })
}

test "the picture is printed or saved, and is the same each time" with scenarios {
  with_tool(() => {
    printed = run_command("unlucky.round").stdout
    expect printed.starts_with("<svg ") and printed.ends_with("</svg>\n")
    expect run_command("unlucky.round -o out.svg").stdout == ""
    expect scenarios.read_file("out.svg") == printed
  })
}

test "the picture has the round's own title, papers and scorecard" with scenarios {
  with_tool(() => {
    run = run_command("", input: "call it \"Lily\", papers #123456 #abcdef\n{unlucky}")
    expect run.stdout.contains("<title>Lily</title>")
    expect viewer.view(run.stdout).colour_at(vec2(400.0, 400.0)) == "#123456"
    expect run.stderr.contains("from line 2.")
    expect run.stderr.lines().all(line => run.stdout.contains(">{line}</text>"))
  })
}

test "no file is lost to a picture that can't be drawn" with scenarios {
  with_tool(() => {
    expect run_command("unlucky.round -o unlucky.round")
      == CommandResult { exit_code: 2, stderr: "missing: the picture would overwrite the round\n" }
    expect run_command("-o unlucky.round", input: "putt").exit_code == 2
    expect scenarios.read_file("unlucky.round") == unlucky
    expect run_command("unlucky.round -o nowhere/out.svg").exit_code == 3
  })
}

test "no file is written or changed when the round or the picture is refused" with scenarios {
  (command, source, exit_code, says) = each(
    ("-o a.round", "hook it 120, swing\n", 2, "the picture would overwrite the round"),
    ("a.round -o a.round", "", 2, "the picture would overwrite the round"),
    ("a.round -o nowhere/a.svg", "swing\n", 3, "the picture wasn't written"),
    ("a.round -o a.svg", "hook it 170\nhook it 10 more\nwait 5\nswing\n", 2, "line 2"),
  )
  with_tool(() => {
    scenarios.write_file("a.round", source)
    run = run_command(command, input: source)
    expect run.exit_code == exit_code and run.stdout == "" and run.stderr.contains(says)
    expect scenarios.read_file("a.round") == source
    expect scenarios.read_file("a.svg") is none and scenarios.read_file("nowhere/a.svg") is none
  })
}

test "a round on standard input isn't overwritten by its picture" with scenarios {
  with_tool(() => {
    expect run_command("-o unlucky.round", input: unlucky)
      == CommandResult { exit_code: 2, stderr: "missing: the picture would overwrite the round\n" }
    expect scenarios.read_file("unlucky.round") == unlucky
  })
}

test "a round isn't overwritten by the picture of a changed one, or of another" with scenarios {
  round = each("", "other.round")
  with_tool(() => {
    scenarios.write_file("other.round", "hook it 91, swing\n")
    run = run_command("{round} -o unlucky.round", input: "{unlucky}wait 90, putt out\n")
    expect scenarios.read_file("unlucky.round") == unlucky
    expect run.exit_code == 2 and run.stderr.contains("overwrite")
  })
}

// How a file may begin. The first two begin a picture, and the rest are near misses and rounds.
const openings: List<Text> = [
  "<svg",
  "<?xml",
  "",
  "<sv",
  "<?xm",
  "<SVG",
  " <svg",
  "\u{feff}<svg",
  "-- <svg",
  "swing\n",
]

test "a file is replaced if it's empty or begins as a picture, and is otherwise untouched" (
  rest: List<u8>,
) with scenarios {
  (opening, round) = (each(openings), each("", "unlucky.round"))
  held = concat([opening, rest])
  with_tool(() => {
    scenarios.write_file("out", held)
    run = run_command("{round} -o out", input: "putt out")
    if held.is_empty() or held.starts_with("<svg") or held.starts_with("<?xml") {
      expect run.exit_code < 2
      expect scenarios.read_file("out") == run_command(round, input: "putt out").stdout
    } else {
      expect scenarios.read_file_bytes("out") == held
      expect run.exit_code == 2 and run.stderr.contains("overwrite") and run.stdout == ""
    }
  })
}

test "a file that can't be read isn't taken for a picture" with scenarios {
  with_tool(() => {
    scenarios.main_host().edit_disk(disk => {
      with Fs, Disk, FileInfo, FileControl = edit disk {
        file_details.chmod("unlucky.round", 0o200)
      }
    })

    run = run_command("-o unlucky.round", input: "swing")
    expect run.exit_code == 2 and run.stderr.contains("overwrite")
  })
}

test "a picture that's out of reach exits with 3" with scenarios {
  with_tool(() => {
    expect run_command("unlucky.round -o {"a".repeat(300)}").exit_code == 3
  })
}

test "whatever stops the picture from being written, the round isn't blamed" with scenarios {
  round = each("unlucky.round", "")
  out = each("nowhere/out.svg", "unlucky.round/out.svg", "folder", "locked/out.svg", "full.svg")
  with_tool(() => {
    scenarios.main_host().edit_disk(disk => {
      disk.write_file("folder/other", "")
      disk.write_file("locked/out.svg", "")
      disk.denied = ["locked", "locked/out.svg"]
      if out == "full.svg" { disk.free_bytes = 0 }
    })

    run = run_command("{round} -o {out}", input: unlucky)
    expect run.exit_code == 3 and run.stderr.starts_with("missing: the picture wasn't written: ")
  })
}
