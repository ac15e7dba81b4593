// The command line, and all of the reading and writing.
import cli
import io
import ./conversion { Conversion, Outcome }
import ./explanation
import ./glossary { Glossary, Script }
import ./glossary_file
import ./hints
import ./remarks { Refusal, Remark }
import ./saved_map
import ./to_cree
import ./to_python

// **An input is never written over.** Nothing is saved to a file until the system has said that
// it's none of those that were read.
claim before io.save_or_print(out, _) {
  if out is some(written) {
    (every io.read(input, _) returned _ { io.is_same_file(written, input) returned false })
      and every io.read_text(input, _) returned _ { io.is_same_file(written, input) returned false }
  }
}

claim never uses files except [files.read, io.save_or_print]
claim never uses io.save_or_print except [save_conversion, restore]

// Converts classroom programs between a community's Cree vocabulary and ordinary Python.
type Command =
  | to_python(program: cli.File, Convert)  // write a Cree program in Python
  | to_cree(program: cli.File, ToCree)  // write a Python program in Cree
  | restore(converted: cli.File, map: cli.File, Restore)  // undo a conversion exactly
  | check(program: cli.File?, Check)  // check the glossary, and a Cree program if one is named
  // explain a failed run
  | explain(program: cli.File, converted: cli.File, report: cli.File, Check)

data Convert {
  glossary: cli.File,   // the community's words
  out: cli.File?,       // where to write, in place of standard output
  save_map: cli.File?,  // where to save the map that `restore` needs
}

data ToCree {
  glossary: cli.File,   // the community's words
  out: cli.File?,       // where to write, in place of standard output
  save_map: cli.File?,  // where to save the map that `restore` needs
  script: Script?,      // which to write, where the glossary has a word in both
}

data Restore {
  out: cli.File?,  // where to write, in place of standard output
}

data Check {
  glossary: cli.File,  // the community's words
}

Command is cli.Cli
Convert is cli.Cli { glossary as "-g --glossary", out as "-o --out" }

ToCree is cli.Cli {
  glossary as "-g --glossary", out as "-o --out", script as "--script"
}

Restore is cli.Cli { out as "-o --out" }
Check is cli.Cli { glossary as "-g --glossary" }

// A file's contents were refused, and the reasons have been printed.
type Refused {}
type WouldOverwrite { output: Text, other: Text }

data Input { name: Text, text: Text }

fn Input.print(self, list: [Remark]) {
  lines = remarks.lines_of(@text)
  for remark in list { io.print_error(remark.show(@name, lines)) }
}

fn Input.refuse(self, refusal: Refusal) -> Refused {
  @print(refusal.remarks)
  Refused {}
}

fn read_input(file: cli.File) -> Input {
  bytes = io.read(file.path())
  input = Input { name: file.text(), text: bytes.utf8_lossy() }
  if bytes.utf8() is none {
    var at = 0
    while bytes.decode_char(at) is some((_, size)) { at += size }
    fail input.refuse(remarks.refusal(at, "this isn't UTF-8, so save the file again as UTF-8"))
  }

  input
}

fn read_glossary(file: cli.File) -> Glossary {
  input = read_input(file)
  glossary_file.read(input.text) catch refusal { fail input.refuse(refusal) }
}

// Fails if writing `output` would replace one of the others, by any name.
fn check_apart(output: cli.File?, others: [cli.File?]) {
  claim every other in others {
    if succeeds and output is some(written) and other is some(file) {
      io.is_same_file(written.path(), file.path()) returned false
    }
  }

  written = output else return
  for other in others {
    file = other else continue
    if io.is_same_file(written.path(), file.path()) or io.is_within(written.path(), file.path()) {
      fail WouldOverwrite { output: written.text(), other: file.text() }
    }
  }
}

// The hint is added here, since `to-cree` calls `to_python` too, on text that no student wrote.
fn python_of(source: Str, words: Glossary) -> Outcome {
  // **A hint never changes a conversion.**
  claim if succeeds {
    any to_python.convert(text, _) returned outcome { text == source and result == outcome }
  }

  claim if fails { (to_python.convert never returned _) }

  to_python.convert(source, words) catch refusal { fail hints.added_to(refusal, source, words) }
}

fn convert(
  program: cli.File,
  options: Convert,
  translate: fn(Str, Glossary) -> Outcome fails Refusal,
) {
  check_apart(options.out, [program, options.glossary])
  check_apart(options.save_map, [program, options.glossary, options.out])
  words = read_glossary(options.glossary)
  input = read_input(program)
  outcome = translate(input.text, words) catch refusal { fail input.refuse(refusal) }
  input.print(outcome.notes)

  save_conversion(outcome.conversion, options.out, options.save_map)
}

// Saves both files, or leaves the earlier ones. The map is begun first, so that most of its faults
// show before there's any output, and takes the earlier one's place last.
fn save_conversion(done: Conversion, out: cli.File?, map: cli.File?) {
  claim if succeeds {
    save_output(_, out, map, _) returned _ and put_back never called
  }

  // A save may fail after it has replaced its file, which then has to be put back.
  (earlier_output, earlier_map) = (contents_of(out), contents_of(map))
  var is_output_at_risk = false, is_map_at_risk = false
  (if map is some(file) and (io.stat(file.path())?.kind else :file) == :file {
    io.save_or_print(file.path(), add => {
      add(saved_map.encode(done))
      save_output(done, out, map, edit is_output_at_risk)
      is_map_at_risk = true
    })
  } else {
    // A pipe has no earlier map to lose, and its reader may wait for all of this one.
    if map is some(pipe) {
      io.save_or_print(pipe.path(), add => add(saved_map.encode(done)))
    }

    save_output(done, out, map, edit is_output_at_risk)
  }) catch failure {
    if is_map_at_risk { put_back(map, earlier_map) }
    if is_output_at_risk { put_back(out, earlier_output) }
    fail failure
  }
}

fn save_output(done: Conversion, out: cli.File?, map: cli.File?, edit is_at_risk: Bool) {
  // **One output isn't written over the other.** Two names may lead to one file only once it
  // exists, as through a link, so the system is asked after the first is saved.
  claim after io.save_or_print returned _ {
    if succeeds and out is some(output) and map is some(file) {
      io.is_same_file(output.path(), file.path()) returned false
    }
  }

  io.save_or_print(out?.path(), add => {
    add(done.converted)
    is_at_risk = true
  })

  check_apart(out, [map])
}

// Returns none unless it's a regular file, and one that may be read.
fn contents_of(file: cli.File?) -> List<u8>? {
  path = try file?.path()
  if io.stat(path)?.kind != :file { return none }
  opened = io.open(path) catch io.Error { reason: :denied, .. } { return none }
  opened.read_all()
}

fn put_back(file: cli.File?, earlier: List<u8>?) {
  if file is some(changed) and earlier is some(contents) and contents_of(file) != earlier {
    io.save_or_print(changed.path(), add => add(contents))
  }
}

fn restore(converted: cli.File, map: cli.File, options: Restore) {
  check_apart(options.out, [converted, map])
  map_text = io.read_text(map.path()) catch io.Error { reason: :not_utf8, .. } {
    fail saved_map.RestoreError.damaged
  }

  original = saved_map.restore(io.read(converted.path()), map_text)
  io.save_or_print(options.out?.path(), add => add(original))
}

fn check(program: cli.File?, options: Check) {
  words = read_glossary(options.glossary)
  input = read_input(program else return)
  outcome = python_of(input.text, words) catch refusal { fail input.refuse(refusal) }
  input.print(outcome.notes)
}

fn explain(program: cli.File, converted: cli.File, report: cli.File, options: Check) {
  claim never uses files except [files.read]

  words = read_glossary(options.glossary)
  input = read_input(program)
  outcome = python_of(input.text, words) catch refusal { fail input.refuse(refusal) }
  python = io.read(converted.path())
  printed = io.read(report.path()).utf8_lossy()
  steps = explanation.of(outcome.conversion, words, converted.text(), python, printed)

  lines = remarks.lines_of(input.text)
  io.write_stdout(steps.map(step => "{remarks.escaped(step.show(input.name, lines))}\n").join(""))
}

fn run(command: Command) {
  match command {
    :to_python(program, options) => convert(program, options, python_of)
    :to_cree(program, options) => {
      files = Convert { glossary: options.glossary, out: options.out, save_map: options.save_map }
      convert(program, files, (source, words) => to_cree.convert(source, words, options.script))
    }
    :restore(converted, map, options) => restore(converted, map, options)
    :check(program, options) => check(program, options)
    :explain(program, converted, report, options) => explain(program, converted, report, options)
  }
}

fn main() -> u8 {
  command = cli.read<Command>("cree-bridge") catch e { return cli.report(e) }
  run(command) catch failure {
    return match failure {
      Refused(_) => 1
      saved_map.RestoreError(:damaged) =>
        io.report(1, "cree-bridge: that isn't a map, or it's damaged")
      saved_map.RestoreError(:other_text) =>
        io.report(1, "cree-bridge: the file has been edited, or that's another file's map")
      explanation.Mismatch(mismatch) => io.report(1, "cree-bridge: {mismatch.reason}")
      WouldOverwrite(e) => io.report(2, "cree-bridge: {e.output} would replace {e.other}")
      io.Error(e) => io.report(2, "cree-bridge: {e}")
    }
  }

  0
}
