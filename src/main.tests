// These tests run the real main on a simulated machine.
import server/scenarios { CommandResult, run_command, start_command, write_file }
import ./samples

const wrong_pair = "bad:1:1: wrong: 12 miles (25 km)\n  it doesn't agree: suggest 19 km\n"

fn with_tool(scene: fn()) {
  scenarios.run(main, autostart: false, () => {
    write_file("units", samples.table_text)
    write_file("good", "1,000 miles (1,600 km)\n")
    write_file("bad", "\u{feff}12 miles (25 km)\n")
    scene()
  })
}

test "it exits with 1 only if a pair is wrong" with scenarios {
  with_tool(() => {
    expect run_command("--units units good")
      == CommandResult { stderr: "1 pair: 1 ok, 0 wrong, 0 unclear, 0 not checked\n" }
    expect run_command("-u units good bad") == CommandResult {
      exit_code: 1,
      stdout: wrong_pair,
      stderr: "2 pairs: 1 ok, 1 wrong, 0 unclear, 0 not checked\n",
    }

    doubtful = run_command("-u units", input: "10 °C (18 °F) and 1 pint (470 g)")
    expect doubtful.exit_code == 0
    expect doubtful.stdout.starts_with("stdin:1:1: unclear: 10 °C (18 °F)\n")
    expect doubtful.stderr == "2 pairs: 0 ok, 0 wrong, 1 unclear, 1 not checked\n"
  })
}

test "the options" with scenarios {
  with_tool(() => {
    expect run_command("-u units --all good").stdout
      == "good:1:1: ok: 1,000 miles (1,600 km)\n  it agrees: converts to 1,600 km\n"
    expect run_command("-u units --strict-zeros good").exit_code == 1
    expect run_command("--help").stdout.contains("--units TABLE")
    expect run_command("good").exit_code == 2
  })
}

test "--fives covers each unit that it names, under all of its names" with scenarios {
  with_tool(() => {
    recipe = "8 oz (227 g)\n\n4 oz (225 grams)\n\n¾ cup (125 mL)\n\n12½ inches (215 mm)\n"
    for names in ["g,ml", "g --fives ml", "millilitres,Gram,g,fl-oz"] {
      expect run_command("-u units --all --fives {names}", input: recipe) == CommandResult {
        exit_code: 1,
        stdout: """
          stdin:1:1: ok: 8 oz (227 g)
            it agrees: converts to 227 g
          stdin:3:1: wrong: 4 oz (225 grams)
            it doesn't agree: suggest 115 grams
          stdin:5:1: wrong: ¾ cup (125 mL)
            it doesn't agree: suggest 175 mL
          stdin:7:1: wrong: 12½ inches (215 mm)
            it doesn't agree: suggest 318 mm

          """,
        stderr: "4 pairs: 1 ok, 3 wrong, 0 unclear, 0 not checked\n",
      }
    }
  })
}

test "an unknown or empty name after --fives stops the run" with scenarios {
  with_tool(() => {
    for (names, unknown) in [("g,mugs", "mugs"), ("G", "G"), ("g;ml", "g;ml"), ("5", "5")] {
      expect run_command("-u units --fives {names} bad") == CommandResult {
        exit_code: 2,
        stderr: "convcheck: --fives: the table has no unit named \"{unknown}\"\n",
      }
    }

    for names in ["g,", ",g", "g,,ml", ""] {
      expect run_command("-u units --fives={names} bad")
        == CommandResult { exit_code: 2, stderr: "convcheck: --fives: a unit's name is empty\n" }
    }
  })
}

test "a later fraction leaves a temperature unclear, with or without --fives" with scenarios {
  with_tool(() => {
    input = "The temperature was 2 °C (3.6 °F) to 2½ °C (4.5 °F) warmer.\n"
    for command in ["-u units", "-u units --fives °F"] {
      expect run_command(command, input: input) == CommandResult {
        stdout: """
          stdin:1:21: unclear: 2 °C (3.6 °F)
            the words around it don't settle whether it's a reading or a change
            as a reading, it doesn't agree: suggest 35.6 °F
            as a change, it agrees: converts to 3.6 °F

          """,
        stderr: "2 pairs: 1 ok, 0 wrong, 1 unclear, 0 not checked\n",
      }
    }
  })
}

test "the user's table decides" with scenarios {
  with_tool(() => {
    write_file("irish", "length | 2.048 | 0 | miles\nlength | 1 | 0 | km\n")
    expect run_command("-u irish bad").exit_code == 0
  })
}

test "a bad table stops the run" with scenarios {
  with_tool(() => {
    write_file("zero", "\nlength | 0 | 0 | m\n")
    write_file("empty", "# nothing\n")
    expect run_command("-u zero bad")
      == CommandResult { exit_code: 2, stderr: "convcheck: zero:2: the factor must be above 0\n" }
    expect run_command("-u empty bad")
      == CommandResult { exit_code: 2, stderr: "convcheck: empty: the table has no units\n" }
    write_file("twice", "length | 1609.344 | 0 | miles\nlength | 1852 | 0 | miles\n")
    expect run_command("-u twice bad") == CommandResult {
      exit_code: 2,
      stderr: "convcheck: twice:2: \"miles\" is already a name on line 1\n",
    }
  })
}

test "a manuscript that can't be read doesn't stop the others" with scenarios {
  with_tool(() => {
    write_file("latin1", concat(["Title\n10 ", [0xb0], "C"]))
    expect run_command("-u units missing latin1 bad") == CommandResult {
      exit_code: 2,
      stdout: wrong_pair,
      stderr: """
        convcheck: missing: no such file or folder
        convcheck: latin1:2: this isn't UTF-8 text
        1 pair: 0 ok, 1 wrong, 0 unclear, 0 not checked

        """,
    }
  })
}

test "a reader that goes away ends the tool with 141" with scenarios {
  with_tool(() => {
    process = start_command("-u units bad")
    process.close_output()
    expect process.wait_for_exit(1m) == 141
  })
}

test "a manuscript whose lines end with CR alone has its lines counted" with scenarios {
  with_tool(() => {
    write_file("old-mac", "Chapter 1\r\r12 miles (25 km)\r")
    expect run_command("-u units old-mac").stdout.starts_with("old-mac:3:1: wrong")
  })
}

test "UTF-16 without a byte-order mark isn't passed as having no pairs" with scenarios {
  with_tool(() => {
    write_file("wide", "12 miles (25 km)".bytes.flat_map(byte => [byte, 0]))
    result = run_command("-u units wide")
    expect result.exit_code == 2
    expect result.stderr.starts_with("convcheck: wide:1: this isn't UTF-8 text\n")
  })
}

test "the report is the same however the files' lines end" (gaps: [Bool; 4]) with scenarios {
  with_tool(() => {
    text =
      gaps.map(is_blank => "Part 1\n{if is_blank { "\n" } else { "" }}12 miles (25 km)\n").join("")
    write_file("ms", text)
    expected = run_command("-u units --all ms")
    for line_end in ["\r\n", "\r"] {
      write_file("ms", text.replace("\n", line_end))
      write_file("units", samples.table_text.replace("\n", line_end))
      expect run_command("-u units --all ms") == expected
    }
  })
}

test "a manuscript in a wider encoding is refused" (is_big_endian: Bool, is_32_bit: Bool)
    with scenarios {
  with_tool(() => {
    padding = List.filled(if is_32_bit { 3 } else { 1 }, u8(0))
    wide = "12 miles (25 km)\n".bytes.flat_map(byte => if is_big_endian {
      concat([padding, [byte]])
    } else {
      concat([[byte], padding])
    })

    write_file("wide", wide)
    expect run_command("-u units wide").exit_code == 2
  })
}
