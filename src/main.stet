// The command: reads the games, searches their orders, and writes what it found.
import cli
import file_details
import io
import system
import ./games { Turns }
import ./leaders { LongRun }
import ./lessons { Lesson }
import ./picture
import ./remainders { Modulus }
import ./report
import ./search { MaxLength, Search }
import ./tosses { Tosses, Unusable }

const parrondo: Str = embed "../examples/parrondo.games"
const picture_opening = "<svg"

// Saving the picture is the only way that a file is changed. `check_folder` just opens a folder.
claim never uses files except [files.read, check_folder, save_picture]

// No search is begun for a picture that has nowhere to go.
claim before search.run(_, _, _) { check_out returned _ }

// Finds the best repeating order of the betting games in FILE, and animates it beside each game
// alone. With no FILE, it plays Parrondo's games.
data Options {
  file: cli.File?,
  out: cli.File?,         // where to save the animation (chance.svg by default)
  turns: Turns = 40,      // how many turns to play
  length: MaxLength = 5,  // try every order of up to N games
  seed: Int = 1,          // chooses the sample player's luck
  duck: Text?,            // the duck's first turns, such as WWL: W wins, L loses, S stays
  exact: Bool,            // also print every fortune's exact probability after each turn
  long_run: Bool,         // also rank the orders by their gain per turn in the long run
}

Options is cli.Cli {
  file as "FILE",
  out as "-o --out",
  turns as "-t --turns",
  length as "-l --length",
  seed as "-s --seed",
  duck as "--duck RESULTS"
}

type Failure { exit_code: u8, message: Text }

fn read_lesson(file: cli.File?) -> Lesson {
  named = file else return lessons.parse(parrondo) catch _ { panic("the built-in games are valid") }
  text = io.read_text(named.path()) catch e { fail Failure { exit_code: 2, message: "{e}" } }
  lessons.parse(text) catch e {
    fail Failure { exit_code: 1, message: "{named.text()}:{e.line_number}: {e.message}" }
  }
}

fn long_run_modulus(lesson: Lesson) -> Modulus {
  remainders.modulus(lesson.games) catch refusal {
    reason = match refusal {
      :compares(game) => "game {game} compares the fortune with a number"
      :too_many_remainders =>
        "the `mod` numbers have a least common multiple over {remainders.max_modulus}"
    }

    fail Failure { exit_code: 2, message: "--long-run can't be used, since {reason}" }
  }
}

fn read_tosses(options: Options) -> Tosses {
  letters = options.duck else return Tosses { seed: options.seed }
  given = tosses.parse(letters, options.turns) catch e { fail bad_duck(e) }
  Tosses { given, seed: options.seed }
}

fn bad_duck(unusable: Unusable) -> Failure {
  Failure { exit_code: 2, message: "--duck can't be used, since {unusable.reason}" }
}

fn run(options: Options) {
  duck = read_tosses(options)
  lesson = read_lesson(options.file)
  modulus: Modulus? = if options.long_run { long_run_modulus(lesson) } else { none }
  if not search.is_short(lesson, options.length) {
    message = "that's over {search.max_orders.with_commas()} orders: choose a smaller --length"
    fail Failure { exit_code: 2, message }
  }

  out: Path = if options.out is some(named) { named.path() } else { "chance.svg" }
  check_out(out, options.file) catch io.Error(e) { fail cant_save(e) }

  found = search.run(lesson, options.turns, options.length)
  long_run = modulus.map(common => leaders.run(lesson, found, options.length, common))
  for order in leaders.compared(found, long_run) {
    duck.check(lesson, order) catch e { fail bad_duck(e) }
  }

  // This is asked first, since a save replaces the file that standard output may have open.
  shares_stdout = is_stdout(out) catch e { fail cant_save(e) }
  save_picture(picture.draw(lesson, found, long_run, options.turns, duck), out, options.file)
  with_report_stream(
    shares_stdout,
    print => print_report(lesson, found, long_run, duck, options, print),
  ) catch e {
    fail Failure { exit_code: 3, message: "the output is incomplete: {e}" }
  }
}

// Whether `out` leads to the file or pipe that standard output does. A terminal or /dev/null keeps
// no picture to spoil, so it doesn't count.
fn is_stdout(out: Path) -> Bool {
  target = io.stat(out) else return false
  target.kind != :char_device and io.is_same_file(out, "/dev/stdout")
}

// `out` is checked again, since it may have changed during the search.
fn save_picture(svg: Str, out: Path, games_file: cli.File?) {
  claim before io.save_or_print(target, _) { target == out and check_out(out, _) returned _ }

  {
    check_out(out, games_file)
    io.save_or_print(out, add => add(svg))
  } catch io.Error(e) {
    fail cant_save(e)
  }
}

// Refuses an `out` where there's no place for a file, or where the picture would destroy anything
// but another picture.
fn check_out(out: Path, games_file: cli.File?) {
  if games_file is some(input) and io.is_same_file(input.path(), out) {
    fail bad_out("the picture would overwrite the games")
  }

  target = io.stat(out) else return check_folder(out)
  if target.kind == :folder { fail io.error(out, :is_folder) }
  if target.kind != :file or target.size == 0 or is_link_to_stream(out) { return }
  opening = io.open(out).read_exact(0, picture_opening.size) catch e { fail bad_out("{e}") }
  if opening != picture_opening.bytes {
    fail bad_out("{out} isn't a picture, so it won't be replaced")
  }
}

// Fails unless the new file's folder is there. The limits only let it be opened by way of the file.
fn check_folder(out: Path) {
  file_details.with_parent(file_details.resolve_link(out), (_, _) => {})
}

// A save writes through such a link, as /dev/stdout is, and doesn't replace the stream's file.
fn is_link_to_stream(out: Path) -> Bool {
  io.stat_no_follow(out)?.kind == :link
    and (io.is_same_file(out, "/dev/stdout") or io.is_same_file(out, "/dev/stderr"))
}

fn cant_save(error: io.Error) -> Failure { Failure { exit_code: 3, message: "{error}" } }

fn bad_out(reason: Str) -> Failure {
  Failure { exit_code: 2, message: "{reason}: choose another --out" }
}

// The report goes to standard error if the picture has taken standard output.
fn with_report_stream(is_stdout_taken: Bool, fill: fn(fn([u8]) fails io.Error) fails io.Error) {
  if is_stdout_taken { fill(write_stderr) } else { io.with_stdout(fill) }
}

fn write_stderr(text: [u8]) {
  if Stderr.write(text) is :failed(reason) { fail io.Error { path: "standard error", reason } }
}

fn print_report(
  lesson: Lesson,
  found: Search,
  long_run: LongRun?,
  duck: Tosses,
  options: Options,
  print: fn([u8]) fails io.Error,
) {
  if options.exact {
    for order in leaders.compared(found, long_run) {
      report.print_turns(lesson, order, options.turns, duck, print)
    }
  }

  print(report.summary(lesson, found, options.turns, options.length))
  if long_run is some(known) {
    print("\n{report.long_run_summary(lesson, found, known, options.length, options.exact)}")
  }
}

fn main() -> u8 {
  options = cli.read<Options>("chance") catch e { return cli.report(e) }
  run(options) catch failure {
    return io.report(failure.exit_code, "chance: {system.unquoted_line(failure.message)}")
  }

  0
}
