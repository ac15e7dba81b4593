// These tests run the real main on a simulated machine.
import server/scenarios {
  CommandResult, check_concurrent, main_host, read_file, run_command, write_file,
}
import ./helpers { sample_text }

const cree = "ᑮᐢᐱᐣ x:  # ᑮᐢᐱᐣ\r\n\tmasinaha('ᑖᐻ', namôya  kîkway)"
const python = "if x:  # ᑮᐢᐱᐣ\r\n\tprint('ᑖᐻ', None)"

fn with_tool(scene: fn()) {
  scenarios.run(main, autostart: false, files: [("words", sample_text), ("lesson", cree)], scene)
}

test "a program is printed, or saved" with scenarios {
  with_tool(() => {
    expect run_command("to-python lesson -g words") == CommandResult { stdout: python }
    expect run_command("to-python lesson -g words -o out") == CommandResult {}
    expect read_file("out") == python
    expect run_command("check lesson -g words") == CommandResult {}
  })
}

test "an error is shown in the student's text, and nothing is written" with scenarios {
  with_tool(() => {
    write_file("lesson", "x = 1\nᑮᐢᐱᐣ x\n")
    stderr = "lesson:2:7: error: expected ':'\n  ᑮᐢᐱᐣ x\n        ^\n"
    expect run_command("check lesson -g words") == CommandResult { exit_code: 1, stderr }
    expect run_command("to-python lesson -g words -o out") == CommandResult { exit_code: 1, stderr }
    expect read_file("out") is none
  })
}

test "check and to-python give a hint after a syntax error, and to-cree doesn't" with scenarios {
  with_tool(() => {
    write_file("lesson", "x = 1\nkispin x > 0:\n    masinaha(x)\n")
    error = "lesson:2:8: error: invalid syntax\n  kispin x > 0:\n         ^\n"
    stderr = error + "lesson:2:1: note: did you mean `kîspin`?\n  kispin x > 0:\n  ^\n"
    expect run_command("check lesson -g words") == CommandResult { exit_code: 1, stderr }
    expect run_command("to-python lesson -g words") == CommandResult { exit_code: 1, stderr }
    expect run_command("to-cree lesson -g words") == CommandResult { exit_code: 1, stderr: error }
  })
}

test "a word that's near an entry is converted as it's written, with no hint" with scenarios {
  with_tool(() => {
    write_file("lesson", "kispin = tapwe\n")
    expect run_command("to-python lesson -g words") == CommandResult { stdout: "kispin = tapwe\n" }
  })
}

test "an ambiguous glossary is refused" with scenarios {
  with_tool(() => {
    expect run_command("check -g words") == CommandResult {}
    write_file("words", "aa = if\naa = or\n")
    stderr = "words:2:1: error: `aa` already stands for `if`, on line 1\n  aa = or\n  ^\n"
    expect run_command("check -g words") == CommandResult { exit_code: 1, stderr }
    expect run_command("to-python lesson -g words") == CommandResult { exit_code: 1, stderr }
  })
}

test "a file that's missing, or isn't UTF-8, is reported" with scenarios {
  with_tool(() => {
    expect run_command("check x -g words")
      == CommandResult { exit_code: 2, stderr: "cree-bridge: \"x\": no such file or folder\n" }
    write_file("x", concat(["ᐊ = k", [0xee], "spin"]))
    result = run_command("check x -g words")
    expect result.exit_code == 1 and result.stderr.starts_with("x:1:6: error: this isn't UTF-8")
  })
}

test "an input is never written over" with scenarios {
  with_tool(() => {
    for name in ["lesson", "./lesson", "words"] {
      result = run_command("to-python lesson -g words -o {name}")
      expect result.exit_code == 2 and result.stderr.contains("would replace")
    }

    expect read_file("lesson") == cree and read_file("words") == sample_text
  })
}

const save = "to-python lesson -g words -o out --save-map map"

test "a saved map restores the exact text, until the file is edited" with scenarios {
  with_tool(() => {
    expect run_command(save) == CommandResult {}
    expect run_command("restore out map") == CommandResult { stdout: cree }
    expect run_command("restore out words")
      == CommandResult { exit_code: 1, stderr: "cree-bridge: that isn't a map, or it's damaged\n" }

    write_file("out", python + "\n")
    stderr = "cree-bridge: the file has been edited, or that's another file's map\n"
    expect run_command("restore out map") == CommandResult { exit_code: 1, stderr }
  })
}

test "a map never replaces another file of the same run, nor is it replaced" with scenarios {
  command = each(
    "to-python lesson -g words --save-map lesson",
    "to-python lesson -g words --save-map words",
    "to-python lesson -g words -o new --save-map ./new",
    "restore out map -o map",
    "restore out map -o out",
  )
  with_tool(() => {
    expect run_command(save) == CommandResult {}
    result = run_command(command)
    expect result.exit_code == 2 and result.stderr.contains("would replace")
  })
}

test "a conversion into a missing folder leaves the last one's map" with scenarios {
  with_tool(() => {
    expect run_command(save) == CommandResult {}
    write_file("other", "masinaha(1)\n")
    stderr = "cree-bridge: \"missing/out\": no such file or folder\n"
    expect run_command("to-python other -g words -o missing/out --save-map map")
      == CommandResult { exit_code: 2, stderr }
    expect run_command("restore out map") == CommandResult { stdout: cree }
  })
}

// Converts a second program over the first one's files, once `set_up` has put a fault in the way.
// Returns whether that failed.
fn check_both_or_neither(options: Str, set_up: fn()) -> Bool {
  expect run_command(save) == CommandResult {}
  write_file("other", "masinaha(1)\n".repeat(20))
  earlier = (read_file("out"), read_file("map"))
  set_up()
  result = run_command("to-python other -g words {options}")
  main_host().edit_disk(disk => { disk.failing_calls = [] })
  if result.exit_code == 0 {
    expect run_command("restore out map").stdout == read_file("other")
    return false
  }

  expect result.exit_code == 2 and result.stdout == ""
  expect (read_file("out"), read_file("map")) == earlier
  true
}

test "if either file can't be opened, both are left as they were" with scenarios {
  options = each("-o BAD --save-map map", "-o out --save-map BAD", "--save-map BAD")
  bad = each("missing/x", "folder", "lesson/x", "locked")
  with_tool(() => {
    expect check_both_or_neither(options.replace("BAD", bad), () => {
      write_file("folder/x", "")
      write_file("locked", "")
      main_host().edit_disk(disk => { disk.denied = ["locked"] })
    })
  })
}

test "both files are saved or neither is, whichever call to the disk fails" with scenarios {
  call = each(0..=max_calls)
  with_tool(() => {
    has_failed = check_both_or_neither("-o out --save-map map", () => {
      main_host().edit_disk(disk => { disk.failing_calls = [call] })
    })

    expect not has_failed or call < max_calls
  })
}

const max_calls = 100

test "both files are saved or neither is, wherever the disk fills" with scenarios {
  room = each(0..15) * 100
  with_tool(() => {
    has_failed = check_both_or_neither("-o out --save-map map", () => {
      main_host().edit_disk(disk => { disk.free_bytes = room })
    })

    expect has_failed or room > 500
  })
}

test "two conversions of one program can run at once" with scenarios {
  with_tool(() => check_concurrent(save, save, reads: ["restore out map"]))
}

test "a conversion that fails doesn't undo one that runs beside it" with scenarios {
  options = each("-o missing/out --save-map map", "-o out --save-map missing/map")
  with_tool(() => {
    expect run_command(save) == CommandResult {}
    write_file("lesson", "masinaha(1)\n")
    check_concurrent("to-python lesson -g words {options}", save, reads: ["restore out map"])
  })
}

test "Python goes to Cree and back, with a note for a renamed name" with scenarios {
  with_tool(() => {
    write_file("in", "kotak = None\n")
    result = run_command("to-cree in -g words --script syllabics -o out --save-map map")
    expect result.exit_code == 0 and result.stderr.starts_with("in:1:1: note: your name `kotak`")
    expect read_file("out") == "kotak_1 = ᓇᒨᔭ ᑮᑿᕀ\n"
    expect run_command("restore out map") == CommandResult { stdout: "kotak = None\n" }
    expect run_command("to-python out -g words") == CommandResult { stdout: "kotak_1 = None\n" }
  })
}
