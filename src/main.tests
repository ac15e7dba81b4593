// These tests run the real main on a simulated machine.
import server/scenarios {
  CommandResult, check_concurrent, main_host, read_file, run_command, write_file,
}
import ./helpers { sample_text }

const cree = "ᑮᐢᐱᐣ x:  # ᑮᐢᐱᐣ\r\n\tmasinaha('ᑖᐻ', namôya  kîkway)"
const python = "if x:  # ᑮᐢᐱᐣ\r\n\tprint('ᑖᐻ', None)"

fn with_tool(scene: fn()) {
  scenarios.run(main, autostart: false, files: [("words", sample_text), ("lesson", cree)], scene)
}

test "a program is printed, or saved" with scenarios {
  with_tool(() => {
    expect run_command("to-python lesson -g words") == CommandResult { stdout: python }
    expect run_command("to-python lesson -g words -o out") == CommandResult {}
    expect read_file("out") == python
    expect run_command("check lesson -g words") == CommandResult {}
  })
}

test "an error is shown in the student's text, and nothing is written" with scenarios {
  with_tool(() => {
    write_file("lesson", "x = 1\nᑮᐢᐱᐣ x\n")
    stderr = "lesson:2:7: error: expected ':'\n  ᑮᐢᐱᐣ x\n        ^\n"
    expect run_command("check lesson -g words") == CommandResult { exit_code: 1, stderr }
    expect run_command("to-python lesson -g words -o out") == CommandResult { exit_code: 1, stderr }
    expect read_file("out") is none
  })
}

test "check and to-python give a hint after a syntax error, and to-cree doesn't" with scenarios {
  with_tool(() => {
    write_file("lesson", "x = 1\nkispin x > 0:\n    masinaha(x)\n")
    error = "lesson:2:8: error: invalid syntax\n  kispin x > 0:\n         ^\n"
    stderr = error + "lesson:2:1: note: did you mean `kîspin`?\n  kispin x > 0:\n  ^\n"
    expect run_command("check lesson -g words") == CommandResult { exit_code: 1, stderr }
    expect run_command("to-python lesson -g words") == CommandResult { exit_code: 1, stderr }
    expect run_command("to-cree lesson -g words") == CommandResult { exit_code: 1, stderr: error }
  })
}

test "a word that's near an entry is converted as it's written, with no hint" with scenarios {
  with_tool(() => {
    write_file("lesson", "kispin = tapwe\n")
    expect run_command("to-python lesson -g words") == CommandResult { stdout: "kispin = tapwe\n" }
  })
}

test "an ambiguous glossary is refused" with scenarios {
  with_tool(() => {
    expect run_command("check -g words") == CommandResult {}
    write_file("words", "aa = if\naa = or\n")
    stderr = "words:2:1: error: `aa` already stands for `if`, on line 1\n  aa = or\n  ^\n"
    expect run_command("check -g words") == CommandResult { exit_code: 1, stderr }
    expect run_command("to-python lesson -g words") == CommandResult { exit_code: 1, stderr }
  })
}

test "a file that's missing, or isn't UTF-8, is reported" with scenarios {
  with_tool(() => {
    expect run_command("check x -g words")
      == CommandResult { exit_code: 2, stderr: "cree-bridge: \"x\": no such file or folder\n" }
    write_file("x", concat(["ᐊ = k", [0xee], "spin"]))
    result = run_command("check x -g words")
    expect result.exit_code == 1 and result.stderr.starts_with("x:1:6: error: this isn't UTF-8")
  })
}

test "an input is never written over" with scenarios {
  with_tool(() => {
    for name in ["lesson", "./lesson", "words"] {
      result = run_command("to-python lesson -g words -o {name}")
      expect result.exit_code == 2 and result.stderr.contains("would replace")
    }

    expect read_file("lesson") == cree and read_file("words") == sample_text
  })
}

const save = "to-python lesson -g words -o out --save-map map"

test "a saved map restores the exact text, until the file is edited" with scenarios {
  with_tool(() => {
    expect run_command(save) == CommandResult {}
    expect run_command("restore out map") == CommandResult { stdout: cree }
    expect run_command("restore out words")
      == CommandResult { exit_code: 1, stderr: "cree-bridge: that isn't a map, or it's damaged\n" }

    write_file("out", python + "\n")
    stderr = "cree-bridge: the file has been edited, or that's another file's map\n"
    expect run_command("restore out map") == CommandResult { exit_code: 1, stderr }
  })
}

test "a map never replaces another file of the same run, nor is it replaced" with scenarios {
  command = each(
    "to-python lesson -g words --save-map lesson",
    "to-python lesson -g words --save-map words",
    "to-python lesson -g words -o new --save-map ./new",
    "restore out map -o map",
    "restore out map -o out",
  )
  with_tool(() => {
    expect run_command(save) == CommandResult {}
    result = run_command(command)
    expect result.exit_code == 2 and result.stderr.contains("would replace")
  })
}

test "a conversion into a missing folder leaves the last one's map" with scenarios {
  with_tool(() => {
    expect run_command(save) == CommandResult {}
    write_file("other", "masinaha(1)\n")
    stderr = "cree-bridge: \"missing/out\": no such file or folder\n"
    expect run_command("to-python other -g words -o missing/out --save-map map")
      == CommandResult { exit_code: 2, stderr }
    expect run_command("restore out map") == CommandResult { stdout: cree }
  })
}

// Converts a second program over the first one's files, once `set_up` has put a fault in the way.
// Returns whether that failed.
fn check_both_or_neither(options: Str, set_up: fn()) -> Bool {
  expect run_command(save) == CommandResult {}
  write_file("other", "masinaha(1)\n".repeat(20))
  earlier = (read_file("out"), read_file("map"))
  set_up()
  result = run_command("to-python other -g words {options}")
  main_host().edit_disk(disk => { disk.failing_calls = [] })
  if result.exit_code == 0 {
    expect run_command("restore out map").stdout == read_file("other")
    return false
  }

  expect result.exit_code == 2 and result.stdout == ""
  expect (read_file("out"), read_file("map")) == earlier
  true
}

test "if either file can't be opened, both are left as they were" with scenarios {
  options = each("-o BAD --save-map map", "-o out --save-map BAD", "--save-map BAD")
  bad = each("missing/x", "folder", "lesson/x", "locked")
  with_tool(() => {
    expect check_both_or_neither(options.replace("BAD", bad), () => {
      write_file("folder/x", "")
      write_file("locked", "")
      main_host().edit_disk(disk => { disk.denied = ["locked"] })
    })
  })
}

test "both files are saved or neither is, whichever call to the disk fails" with scenarios {
  call = each(0..=max_calls)
  with_tool(() => {
    has_failed = check_both_or_neither("-o out --save-map map", () => {
      main_host().edit_disk(disk => { disk.failing_calls = [call] })
    })

    expect not has_failed or call < max_calls
  })
}

const max_calls = 100

test "both files are saved or neither is, wherever the disk fills" with scenarios {
  room = each(0..15) * 100
  with_tool(() => {
    has_failed = check_both_or_neither("-o out --save-map map", () => {
      main_host().edit_disk(disk => { disk.free_bytes = room })
    })

    expect has_failed or room > 500
  })
}

test "two conversions of one program can run at once" with scenarios {
  with_tool(() => check_concurrent(save, save, reads: ["restore out map"]))
}

test "a conversion that fails doesn't undo one that runs beside it" with scenarios {
  options = each("-o missing/out --save-map map", "-o out --save-map missing/map")
  with_tool(() => {
    expect run_command(save) == CommandResult {}
    write_file("lesson", "masinaha(1)\n")
    check_concurrent("to-python lesson -g words {options}", save, reads: ["restore out map"])
  })
}

test "Python goes to Cree and back, with a note for a renamed name" with scenarios {
  with_tool(() => {
    write_file("in", "kotak = None\n")
    result = run_command("to-cree in -g words --script syllabics -o out --save-map map")
    expect result.exit_code == 0 and result.stderr.starts_with("in:1:1: note: your name `kotak`")
    expect read_file("out") == "kotak_1 = ᓇᒨᔭ ᑮᑿᕀ\n"
    expect run_command("restore out map") == CommandResult { stdout: "kotak = None\n" }
    expect run_command("to-python out -g words") == CommandResult { stdout: "kotak_1 = None\n" }
  })
}

const class_words = """
  mâka kîspin = elif
  kîspin = if
  osîhtâ = def
  pê-kîwê = return
  tâpwê = True
  masinaha = print
  ᒪᓯᓇᐦᐊ = print
  akihta = len
  ᐊᑭᐦᑕ = len
  wîhowin = name
  takona = append
  """

const explain_run = "explain p.cree p.py report -g words"

fn with_run(program: Str, report: [u8], scene: fn()) {
  with_tool(() => {
    write_file("words", class_words)
    write_file("p.cree", program)
    write_file("report", report)
    expect run_command("to-python p.cree -g words -o p.py").exit_code == 0
    scene()
  })
}

fn check_explains(program: Str, report: Str, expected: Str) {
  with_run(program + "\n", (report + "\n").replace("\n", each("\n", "\r\n")), () => {
    expect run_command(explain_run) == CommandResult { stdout: expected + "\n" }
  })
}

const short_program = "len = akihta(xs)\nxs.takona(1)\n"
const short_report = """
  Traceback (most recent call last):
    File "class/p.py", line 2, in <module>
      xs.append(1)
  OSError: a
  b
  """

test "the conversion's notes are omitted, and what's before the traceback may be any bytes"
    with scenarios {
  with_run(short_program, concat([[0xff, 0], short_report]), () => {
    stdout = "p.cree:2:1: error: OSError: a\nb\n  xs.takona(1)\n  ^\n"
    expect run_command("explain p.cree ./p.py report -g words") == CommandResult { stdout }
  })
}

test "explain escapes a line's control characters just as check does" with scenarios {
  line = "x  # \t\u{c}\u{7}\u{85}\u{202e}\u{200d} \u{1b}[2J \u{1b}[31;1m \u{1b}["
  report = "Traceback (most recent call last):\n  File \"p.py\", line 1, in f\n    {line}\nOSError"
  with_run(line, report, () => {
    write_file("other", line.replace("x", "$"))
    shown_by_check = run_command("check other -g words").stderr.lines()[1].replace("$", "x")
    expect run_command(explain_run).stdout.lines()[1] == shown_by_check
  })
}

test "a run isn't explained once its files have changed" with scenarios {
  (file, contents, reason) = each(
    ("p.cree", short_program + "\n", "convert it again"),
    ("words", class_words.replace("takona", "takôna"), "convert it again"),
    ("p.py", "len_1 = len(xs)\r\nxs.append(1)\r\n", "convert it again"),
    ("report", "", "no traceback"),
    ("report", short_report.replace("p.py", "q.py"), "no traceback"),
    ("report", short_report.replace("append", "takôna"), "run it again"),
  )
  with_run(short_program, short_report, () => {
    write_file(file, contents)
    result = run_command(explain_run)
    expect result.exit_code == 1 and result.stdout == "" and result.stderr.contains(reason)
  })
}

test "explain refuses a program or a glossary just as check does" with scenarios {
  (file, contents) = each(("p.cree", "class = 1\nkispin class: 0"), ("words", "aa = if\naa = or"))
  with_run(short_program, short_report, () => {
    write_file(file, contents)
    result = run_command(explain_run)
    expect result.exit_code == 1 and result == run_command("check p.cree -g words")
  })
}

test "explain reports any file that it can't read" with scenarios {
  command = explain_run.replace(each("p.cree", "p.py", "report", "words"), "x")
  with_run(short_program, short_report, () => {
    expect run_command(command)
      == CommandResult { exit_code: 2, stderr: "cree-bridge: \"x\": no such file or folder\n" }
  })
}

test "a recursion is shown once, and a key isn't translated" with scenarios {
  program = """
    marks = \{"A": 1}
    osîhtâ find(n):
        kîspin n > 0:
            pê-kîwê find(n - 1)
        pê-kîwê akihta(marks) + marks["len"]

    find(6)
    """

  report = """
    Traceback (most recent call last):
      File "class/p.py", line 7, in <module>
        find(6)
      File "class/p.py", line 4, in find
        return find(n - 1)
               ^^^^^^^^^^^
      File "class/p.py", line 4, in find
        return find(n - 1)
               ^^^^^^^^^^^
      File "class/p.py", line 4, in find
        return find(n - 1)
               ^^^^^^^^^^^
      [Previous line repeated 3 more times]
      File "class/p.py", line 5, in find
        return len(marks) + marks["len"]
                            ~~~~~^^^^^^^
    KeyError: 'len'
    """

  check_explains(program, report, """
    p.cree:7:1: note: called from here
      find(6)
      ^
    p.cree:4:17: note: called from here
              pê-kîwê find(n - 1)
                      ^
    p.cree:5:29: error: KeyError: 'len'
          pê-kîwê akihta(marks) + marks["len"]
                                  ^
    """)
}

test "the student's own message isn't translated" with scenarios {
  program = """
    osîhtâ f(x):
        try:
            akihta(x)
        except TypeError:
            raise TypeError("'len' needs a list, so print() one")

    masinaha(f(1))
    """

  report = """
    Traceback (most recent call last):
      File "class/p.py", line 3, in f
        len(x)
    TypeError: object of type 'int' has no len()

    During handling of the above exception, another exception occurred:

    Traceback (most recent call last):
      File "class/p.py", line 7, in <module>
        print(f(1))
              ^^^^
      File "class/p.py", line 5, in f
        raise TypeError("'len' needs a list, so print() one")
    TypeError: 'len' needs a list, so print() one
    """

  check_explains(program, report, """
    p.cree:7:10: note: called from here
      masinaha(f(1))
               ^
    p.cree:5:9: error: TypeError: 'len' needs a list, so print() one
              raise TypeError("'len' needs a list, so print() one")
              ^
    """)
}

test "a library's steps are left out" with scenarios {
  program = """
    import statistics
    xs = []
    masinaha(akihta(xs), statistics.mean(xs))
    """

  report = """
    Traceback (most recent call last):
      File "class/p.py", line 3, in <module>
        print(len(xs), statistics.mean(xs))
                       ^^^^^^^^^^^^^^^^^^^
      File "lib/statistics.py", line 432, in mean
        raise StatisticsError('mean requires at least one data point')
    statistics.StatisticsError: mean requires at least one data point
    """

  check_explains(program, report, """
    p.cree:3:22: error: statistics.StatisticsError: mean requires at least one data point
      masinaha(akihta(xs), statistics.mean(xs))
                           ^
    """)
}

test "a name before brackets is put back as the marked part has it" with scenarios {
  program = """
    len = [1, 2]
    osîhtâ f(n):
        pê-kîwê akihta(len) + ᐊᑭᐦᑕ(n)

    ᒪᓯᓇᐦᐊ("🐻", f(3))
    """

  report = """
    Name? Traceback (most recent call last):
      File "class/p.py", line 5, in <module>
        print("🐻", f(3))
                    ^^^^
      File "class/p.py", line 3, in f
        return len(len_1) + len(n)
                            ^^^^^^
    TypeError: object of type 'int' has no len()
    """

  check_explains(program, report, """
    p.cree:5:12: note: called from here
      ᒪᓯᓇᐦᐊ("🐻", f(3))
                  ^
    p.cree:3:27: error: TypeError: object of type 'int' has no ᐊᑭᐦᑕ()
          pê-kîwê akihta(len) + ᐊᑭᐦᑕ(n)
                                ^
    """)
}

test "a name is put back in the one way that the program writes it" with scenarios {
  program = """
    osîhtâ greet(wîhowin, class):
        masinaha(wîhowin, class)

    kîspin tâpwê:
        greet()
    """

  report = """
    Traceback (most recent call last):
      File "C:\\class\\p.py", line 5, in <module>
        greet()
    TypeError: greet() missing 2 required positional arguments: 'name' and 'class_1'
    """

  check_explains(program, report, """
    p.cree:5:5: error: TypeError: greet() missing 2 required positional arguments: 'wîhowin' and 'class'
          greet()
          ^
    """)
}

test "a missing name gets a hint" with scenarios {
  program = """
    masinaha(1, Tapwe)
    """

  report = """
    Traceback (most recent call last):
      File "class/p.py", line 1, in <module>
        print(1, Tapwe)
                 ^^^^^
    NameError: name 'Tapwe' is not defined
    """

  check_explains(program, report, """
    p.cree:1:13: error: NameError: name 'Tapwe' is not defined. Did you mean: 'tâpwê'?
      masinaha(1, Tapwe)
                  ^
    """)
}

const with_circumflexes = """
  kîspin = if
  mâka kîspin = elif
  osîhtâ = def
  pê-kîwê = return
  tâpwê = True
  namôya = not
  masinaha = print
  mâmawi = sum
  """

const with_macrons = """
  kīspin = if
  māka kīspin = elif
  osīhtā = def
  pē-kīwē = return
  tāpwē = True
  namōya = not
  masinaha = print
  māmawi = sum
  Āyiman = ValueError
  """

fn check_prints(command: Str, words: Str, program: Str, stdout: Str) {
  scenarios.run(main, autostart: false, files: [("words", words), ("p", program)], () => {
    expect run_command("{command} p -g words --save-map map") == CommandResult { stdout }
    write_file("out", stdout)
    expect run_command("restore out map") == CommandResult { stdout: program }
  })
}

test "a program may have either mark or both, whichever the glossary has" with scenarios {
  (program, converted) = each(
    (
      "osīhtā f(n):\n    kīspin n > 1:\n        pē-kīwē tāpwē\n    māka kīspin namōya n:\n        pē-kīwē 0\n\nmasinaha(f(2))\n",
      "def f(n):\n    if n > 1:\n        return True\n    elif not n:\n        return 0\n\nprint(f(2))\n",
    ),
    (
      "kîspin tāpwê:\n    masinaha(1)\nmāka kîspin ta\u{304}pwe\u{304}:\n    masinaha(tâpwē)\n",
      "if True:\n    print(1)\nelif True:\n    print(True)\n",
    ),
  )
  check_prints("to-python", each(with_circumflexes, with_macrons), program, converted)
}

test "a capital may have either mark" with scenarios {
  program = "kîspin namôya tâpwê:\n    raise Âyiman(mâmawi([1, 2]))\n"
  check_prints(
    "to-python",
    with_macrons,
    program,
    "if not True:\n    raise ValueError(sum([1, 2]))\n",
  )
}

test "nothing but the mark is loosened" with scenarios {
  program = "nīso = 2  # tāpwē\nmasinaha(\"tāpwē\", tāpwē, nīso, tapwe, tápwé, Tāpwē, māsinaha)\n"
  converted = "nīso = 2  # tāpwē\nprint(\"tāpwē\", True, nīso, tapwe, tápwé, Tāpwē, māsinaha)\n"
  check_prints("to-python", with_circumflexes, program, converted)
}

test "to-cree writes each entry with the glossary's marks" with scenarios {
  words = "kīspin = if\ntâpwê = True\nmāmawi = sum\n"
  check_prints(
    "to-cree",
    words,
    "if True:\n    x = sum([1])\n",
    "kīspin tâpwê:\n    x = māmawi([1])\n",
  )
}

test "an error has the marks that were typed at its place" with scenarios {
  with_tool(() => {
    write_file("lesson", "x = tâpwê\ntāpwē = 1\n")
    stderr = "lesson:2:1: error: cannot assign to tāpwē\n  tāpwē = 1\n  ^\n"
    expect run_command("check lesson -g words") == CommandResult { exit_code: 1, stderr }
  })
}

test "an explanation has the marks that were typed at its place" with scenarios {
  report = """
    Traceback (most recent call last):
      File "class/p.py", line 2, in <module>
        print(True, sum())
                    ^^^^^
    TypeError: sum() takes at least 1 positional argument (0 given)
    """

  explained = """
    p.cree:2:17: error: TypeError: māmawi() takes at least 1 positional argument (0 given)
      masinaha(tāpwē, māmawi())
                      ^
    """

  with_tool(() => {
    write_file("words", with_circumflexes)
    write_file("p.cree", "x = mâmawi([1])\nmasinaha(tāpwē, māmawi())\n")
    write_file("p.py", "x = sum([1])\nprint(True, sum())\n")
    write_file("report", report)
    expect run_command(explain_run) == CommandResult { stdout: "{explained}\n" }
  })
}

const with_both_scripts = """
  kîspin = if
  ᑮᐢᐱᐣ = if
  masinaha = print
  ᒪᓯᓇᐦᐊ = print
  akihta = len
  mihcêt = max
  ᒥᐦᒉᐟ = max
  akihtâson = count
  wîhowin = name
  """

// With no `stdout`, the program has to be refused.
fn check_remark(command: Str, program: Str, remark: Str, stdout: Str = "") {
  with_tool(() => {
    write_file("words", with_both_scripts)
    write_file("p", program)
    result = run_command("{command} p -g words")
    expect result.exit_code == if stdout.is_empty() { 1 } else { 0 }
    expect result.stdout == stdout and result.stderr.starts_with(remark)
  })
}

test "a glossary's phrase is refused if it's also two entries, with other marks" with scenarios {
  with_tool(() => {
    write_file("words", "namôya = not\ntâpwê = True\nnamôya tāpwē = False\n")
    result = run_command("check -g words")
    expect result.exit_code == 1 and result.stdout == ""
    expect result.stderr.starts_with("words:3:1: error: `namôya tāpwē` could also be read as")
  })
}

test "to-cree renames a name that's an entry in the script that it isn't writing" with scenarios {
  check_remark(
    "to-cree --script syllabics",
    "masinaha = \"if\"  # print\nif len(masinaha):\n    print(masinaha)\n",
    "p:1:1: note: your name `masinaha` is written as `masinaha_1`",
    stdout: "masinaha_1 = \"if\"  # print\nᑮᐢᐱᐣ akihta(masinaha_1):\n    ᒪᓯᓇᐦᐊ(masinaha_1)\n",
  )
}

test "a keyword's new name avoids a comment's word, and a field keeps its label" with scenarios {
  check_remark(
    "to-python",
    "class = [1]  # class_1\nmasinaha(\"\{akihta}\".format(akihta=akihta(class)))\n",
    "p:1:1: note: your name `class` is written as `class_2`",
    stdout: "class_2 = [1]  # class_1\nprint(\"\{akihta}\".format(akihta=len(class_2)))\n",
  )
}

test "the other script still means the built-in, once a variable stays in Cree" with scenarios {
  check_remark(
    "to-python",
    "ᒥᐦᒉᐟ = 7\nmasinaha(max(ᒥᐦᒉᐟ, 1), mihcêt(2, 3))\n",
    "p:1:1: note: `ᒥᐦᒉᐟ` is read as your own name",
    stdout: "ᒥᐦᒉᐟ = 7\nprint(max(ᒥᐦᒉᐟ, 1), max(2, 3))\n",
  )
}

test "a program whose names would go wrong is refused, and nothing is printed" with scenarios {
  (program, error) = each(
    (
      "wîhowin = \"a\"\nmasinaha(f\"\{wîhowin}\")\nmasinaha(f\"\{wīhowin}\")\n",
      "p:3:10: error: Python would take `wīhowin` and `wîhowin` for two names",
    ),
    (
      "wîhowin = \"a\"\nmasinaha(f\"\{wîhowin}\")\nmasinaha(name)\n",
      "p:3:10: error: `name` would have nothing to refer to",
    ),
    (
      "class Bag(list):\n    pass\nclass Sack(Bag):\n    def count(self):\n        return 1\n"
        + "    def akihtâson(self):\n        return 2\n",
      "p:4:9: error: your member `count` clashes with the glossary, but a base class from outside "
        + "the program",
    ),
    (
      "import threading\nclass Pet:\n    def __init__(self, name):\n        wîhowin = name\n"
        + "class Dog(threading.Thread, Pet):\n    def __init__(self):\n"
        + "        super().__init__(name=\"a\")\n",
      "p:7:26: error: your parameter `name` clashes with the glossary, but `super()` could reach",
    ),
  )
  check_remark("to-python", program, error)
}
