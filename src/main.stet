// The drillcore command. Only this module uses files, and README.md describes each subcommand.
import cli
import io
import system
import ./comparison { Reading }
import ./csv_rows
import ./drafts
import ./grades { Grouping }
import ./holes { Hole }
import ./legacy { Legacy }
import ./levels { Pit }
import ./pieces
import ./printing
import ./raw
import ./reader
import ./reports
import ./stations
import ./tables

// Holes are only ever cut, for pieces or for grades, once the reader and the check have both passed
// their log, with nothing changed in between. So a log that either one refuses yields no figure.
claim before pieces.cut(hole, _) {
  last reader.read(_) returned stored
    and last holes.check_all(given) returned checked
    and given == stored
    and checked.has(hole)
}

// The same goes for tracing a hole.
claim before stations.of_hole(hole) {
  last reader.read(_) returned stored
    and last holes.check_all(given) returned checked
    and given == stored
    and checked.has(hole)
}

// Grades are worked out from all of those holes.
claim before grades.by_level(log, _, _) {
  last holes.check_all(_) returned checked and checked == log
}

// Nothing is saved but a log in which the new reader found just the records of the draft.
claim before io.save(_, bytes, _) {
  last drafts.Draft.finish(_) returned stored
    and last reader.read(log) returned found
    and log == bytes
    and found == stored
}

// No log is saved with a hole or a survey that goes upward, unless the command line allowed it.
claim before io.save(_, bytes, _) {
  last cli.read<Command>(_, _, _, _, _) returned command
    and command is :pack(options)
    and last reader.read(log) returned found
    and log == bytes
    and (options.allow_upward or every hole in found { holes.never_rises(hole) })
}

// No log is saved until each table in the options has been read and accepted.
claim before io.save(_, _, _) {
  last cli.read<Command>(_, _, _, _, _) returned command
    and command is :pack(options)
    and read_table(options.holes, _) returned _
    and read_table(options.rocks, _) returned _
    and read_table(options.samples, _) returned _
    and if options.surveys is some(surveys) { read_table(surveys, _) returned _ }
}

// No file is replaced if it has anything in it and doesn't begin as a log does. That's judged by
// what a look at it found, through any links, with no other save since.
claim before io.save(out, _, _) {
  not io.save called
    and last io.stat(path) returned found
    and path == out
    and if found is some(stat)
        and stat.kind is not :folder | :pipe | :socket | :char_device | :block_device {
          every contents: List<u8> {
            if io.holds(out.display(), contents) {
              contents.size == 0 or contents.starts_with("DCL1") or contents.starts_with("DCL2")
            }
          }
        }
}

claim never uses files except [files.read, io.save]

// Turns copper drilling logs into grades for each level of a pit.
type Command =
  | pack(Pack)  // pack the CSV tables into a log, with the C module
  | dump(log: cli.File, Dump)  // print one of a log's tables, as it's stored
  | compare(log: cli.File)  // check that the old C reader and the new one find the same intervals
  | pieces(log: cli.File, Levels)  // list each hole's pieces, and the sample that counts in each
  | grades(log: cli.File, Grades)  // print each level's grade, and the coverage behind it
  // print each hole's elevation at its surveys, and what it would be if straight
  | trace(log: cli.File)

data Pack {
  holes: cli.File,
  rocks: cli.File,
  samples: cli.File,
  surveys: cli.File?,  // a table of dips that were measured down the holes
  out: cli.File,
  allow_upward: Bool,  // take a dip above 0 for a hole that's drilled upward
  // let a quoted cell have several lines, though stray quotes can then join rows
  allow_line_breaks: Bool,
}

data Dump { table: tables.Table = :samples }

data Levels {
  height: HeightInMeters,       // the height of each of the pit's steps
  datum: tables.Elevation = 0,  // the elevation of any one level's floor
}

data Grades {
  levels: Levels,
  by_hole: Bool,            // give each hole its own rows
  by_rock: Bool,            // give each rock type its own rows
  cutoff: reports.Cutoff?,  // mark each row as ore or waste at this percent of copper
}

type HeightInMeters = tables.Meters where 0.001 <= it <= 2_147_483.647

Command is cli.Cli

Pack is cli.Cli {
  holes as "HOLES",
  rocks as "ROCKS",
  samples as "SAMPLES",
  surveys as "--surveys FILE",
  out as "--out LOG"
}

Dump is cli.Cli { table as "--table" }
Levels is cli.Cli { height as "--height METERS", datum as "--datum METERS" }
Grades is cli.Cli { cutoff as "--cutoff PERCENT" }

fn Levels.pit(self) -> Pit { Pit { height: @height.units, datum: i32(@datum.units) } }

table Trouble  | exit_code: u8 {
  bad_input    | 1
  cannot_start | 2
  output_lost  | 3
  mismatch     | 4  // The C module and the new reader disagree.
}

type Failure { trouble: Trouble, message: Text }

fn read_file(file: cli.File) -> List<u8> {
  io.read(file.path()) catch e {
    fail Failure { trouble: :cannot_start, message: e.unquoted() }
  }
}

fn bad_input(file: cli.File, message: Str) -> Failure {
  Failure { trouble: :bad_input, message: "{file}: {message}" }
}

fn read_log(file: cli.File) -> List<raw.Hole> {
  reader.read(read_file(file)) catch raw.Damage(damage) { fail bad_input(file, damage.message) }
}

fn read_holes(file: cli.File) -> List<Hole> {
  stored = read_log(file)
  holes.check_all(stored) catch e { fail bad_input(file, "{e.place}: {e.problem.message}") }
}

fn print(text: Str) { print_with(add => add(text)) }

fn print_with(fill: fn(fn([u8]) fails io.Error) fails io.Error) {
  io.with_stdout(fill) catch e {
    fail Failure { trouble: :output_lost, message: "the output is incomplete: {e}" }
  }
}

// Each step stops at its first mistake, so their order decides which one is reported: a bad table
// comes before anything about --out, and --out as an input before --out as a file that isn't a log.
fn pack(options: Pack) {
  draft = read_tables(options)
  check_out_is_no_input(options)
  log = checked_pack(draft.finish())
  check_out_may_be_replaced(options.out)  // This is last, to leave little time for it to change.
  io.save(options.out.path(), log) catch e {
    fail Failure { trouble: :output_lost, message: e.unquoted() }
  }
}

fn read_tables(options: Pack) -> drafts.Draft {
  var draft = drafts.Draft(options.allow_upward, options.allow_line_breaks)
  read_table(options.holes, table => draft.add_holes(table))
  read_table(options.rocks, table => draft.add_rocks(table))
  read_table(options.samples, table => draft.add_samples(table))
  if options.surveys is some(surveys) { read_table(surveys, table => draft.add_surveys(table)) }
  draft
}

fn read_table(file: cli.File, add: fn(Str) fails csv_rows.BadTable) {
  text = read_file(file).into_text() else fail bad_input(file, "this isn't UTF-8 text")
  add(text) catch e { fail bad_input(file, e.message) }
}

// Nothing is proved about the C code, so what it packs is read back before it's trusted.
fn checked_pack(stored: [raw.Hole]) -> List<u8> {
  log = Legacy.pack(stored) catch e {
    fail Failure { trouble: :output_lost, message: "the log couldn't be packed: {e.message}" }
  }

  reads_back = (reader.read(log) == stored) catch raw.Damage(_) { false }
  if not reads_back {
    fail Failure {
      trouble: :mismatch,
      message: "the packed log didn't read back, so it wasn't saved",
    }
  }

  log
}

// The next two checks protect --out. A file there is replaced only if it isn't one of the run's
// tables, and is empty or begins as a log does. One that can't be checked isn't replaced.

fn check_out_is_no_input(options: Pack) {
  var inputs: List<cli.File> = [options.holes, options.rocks, options.samples]
  if options.surveys is some(surveys) { inputs.push(surveys) }
  for input in inputs {
    is_input = io.is_same_file(input.path(), options.out.path()) catch e { fail unreadable_out(e) }
    if is_input {
      fail Failure { trouble: :cannot_start, message: "--out is one of the inputs" }
    }
  }
}

fn check_out_may_be_replaced(out: cli.File) {
  is_replaceable = may_replace(out.path()) catch e { fail unreadable_out(e) }
  if not is_replaceable {
    fail Failure {
      trouble: :cannot_start,
      message: "{out}: --out names a file that isn't a log, so it wasn't replaced",
    }
  }
}

fn may_replace(out: Path) -> Bool {
  stat = io.stat(out) else return true

  // Reading one of these could block, or use up its data. `io.save` takes or refuses each.
  if stat.kind is :folder | :pipe | :socket | :char_device | :block_device { return true }

  // Only a file's first bytes count, so that a log that's damaged further on can be packed again.
  file = io.open(out)
  if file.read_exact(0, reader.magic_size) is some(start) { return reader.has_magic(start) }

  // It's too short to be a log, so it has to be empty.
  is_empty(file)
}

// This tries to read a byte, since some files, as in /proc, have contents but give their size as 0.
fn is_empty(file: io.File) -> Bool { file.read_exact(0, 1) is none }

fn unreadable_out(e: io.Error) -> Failure {
  Failure { trouble: :cannot_start, message: "--out can't be checked: {e.unquoted()}" }
}

fn compare(file: cli.File) {
  log = read_file(file)
  in_c = Reading.read(Legacy.read(log)) catch damage { Reading.refused(damage) }
  in_stet = Reading.read(reader.read(log)) catch damage { Reading.refused(damage) }
  differences = comparison.differences(in_c, in_stet)
  if not differences.is_empty() {
    print("{differences.join("\n")}\n")
    fail Failure { trouble: :mismatch, message: "{file}: the readers disagree" }
  }

  if in_stet is :refused(damage) {
    fail bad_input(file, "both readers say that {damage.message}")
  }

  print("the readers agree on {comparison.summary(in_stet)}\n")
}

fn print_pieces(file: cli.File, options: Levels) {
  log = read_holes(file)
  print_with(add => reports.write_pieces(log, options.pit(), add))
}

fn print_grades(file: cli.File, options: Grades) {
  log = read_holes(file)
  grouping = Grouping { by_hole: options.by_hole, by_rock: options.by_rock }
  print_with(add => reports.write_grades(log, options.levels.pit(), grouping, options.cutoff, add))
}

fn print_trace(file: cli.File) {
  log = read_holes(file)
  print_with(add => reports.write_trace(log, add))
}

fn run(command: Command) {
  match command {
    :pack(options) => pack(options)
    :dump(log, options) => print(printing.table_text(read_log(log), options.table))
    :compare(log) => compare(log)
    :pieces(log, options) => print_pieces(log, options)
    :grades(log, options) => print_grades(log, options)
    :trace(log) => print_trace(log)
  }
}

// Returns the name of the first option that's given a second time, or none if there's no repeat.
// The `reject_repeats` of `cli.read` won't do, since it lets a flag be repeated.
fn repeated_option() -> Text? {
  var seen = Set<Text>()
  for argument in Env.args() {
    if argument == "--" { break }  // The rest are operands.

    // cli takes no abbreviation, and no separate value that begins with --.
    name = if argument == "-h" { "--help" } else { argument.cut('=').0 }
    if name.starts_with("--") and not seen.add(name) { return name }
  }

  none
}

fn main() -> u8 {
  if repeated_option() is some(name) {
    return cli.report(cli.invalid("drillcore", "{system.unquoted_line(name)} was given twice"))
  }

  command = cli.read<Command>("drillcore") catch e { return cli.report(e) }
  run(command) catch failure {
    return io.report(
      failure.trouble.exit_code,
      "drillcore: {system.unquoted_line(failure.message)}",
    )
  }

  0
}
