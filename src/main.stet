// The command: reads the games, searches their orders, and writes what it found.
import cli
import io
import system
import ./failure { Failure }
import ./file_access { Output }
import ./findings { Findings }
import ./games { Turns }
import ./lessons { Lesson }
import ./picture
import ./remainders { Modulus }
import ./report
import ./search { MaxLength }
import ./tosses { Tosses, Unusable }

const parrondo: Str = embed "../examples/parrondo.games"

// Saving the picture is the only way that a file is changed. `check_folder_exists` only opens
// a folder.
claim never uses files except [files.read, file_access.check_folder_exists, Output.save]

// No search is begun for a picture that has nowhere to go.
claim before search.run(_, _, _) { Output.check returned _ }

// Finds the best repeating order of the betting games in FILE, and animates it beside each game
// alone. With no FILE, it plays Parrondo's games.
data Options {
  file: cli.File?,
  out: cli.File?,         // where to save the animation (chance.svg by default)
  turns: Turns = 40,      // how many turns to play
  length: MaxLength = 5,  // try every order of up to N games
  seed: Int = 1,          // chooses the sample player's luck
  letters: Text?,         // the duck's first turns, such as WWL: W wins, L loses, S stays
  exact: Bool,            // also print every fortune's exact probability after each turn
  long_run: Bool,         // also rank the orders by their gain per turn in the long run
}

Options is cli.Cli {
  file as "FILE",
  out as "-o --out",
  turns as "-t --turns",
  length as "-l --length",
  seed as "-s --seed",
  letters as "--duck RESULTS"
}

fn read_lesson(file: cli.File?) -> Lesson {
  named = file else return lessons.parse(parrondo) catch _ { panic("the built-in games are valid") }
  text = file_access.read_games(named)
  lessons.parse(text) catch e {
    fail Failure {
      cause: :mistake_in_games,
      message: "{named.text()}:{e.line_number}: {e.message}",
    }
  }
}

fn long_run_modulus(lesson: Lesson) -> Modulus {
  remainders.modulus(lesson.games) catch refusal {
    reason = match refusal {
      :compares(game) => "game {game} compares the fortune with a number"
      :too_many_remainders =>
        "the `mod` numbers have a least common multiple over {remainders.max_modulus}"
    }

    fail Failure { cause: :bad_option, message: "--long-run can't be used, since {reason}" }
  }
}

fn read_tosses(options: Options) -> Tosses {
  letters = options.letters else return Tosses { seed: options.seed }
  given = tosses.parse(letters, options.turns) catch e { fail bad_letters(e) }
  Tosses { given, seed: options.seed }
}

fn bad_letters(unusable: Unusable) -> Failure {
  Failure { cause: :bad_option, message: "--duck can't be used, since {unusable.reason}" }
}

fn run(options: Options) {
  tosses = read_tosses(options)
  lesson = read_lesson(options.file)
  modulus: Modulus? = if options.long_run { long_run_modulus(lesson) } else { none }
  if not search.is_short(lesson, options.length) {
    message = "that's over {search.max_orders.with_commas()} orders: choose a smaller --length"
    fail Failure { cause: :bad_option, message }
  }

  output = Output(options.out, options.file)
  output.check()

  findings = Findings(lesson, options.turns, options.length, modulus, tosses) catch e {
    fail bad_letters(e)
  }

  // This is asked first, since a save replaces the file that standard output may have open.
  is_stdout_taken = output.would_mix_with_report()
  output.save(picture.draw(findings))
  with_report_stream(
    is_stdout_taken,
    print => report.write(findings, options.exact, print),
  ) catch e {
    fail Failure { cause: :lost_output, message: "the output is incomplete: {e}" }
  }
}

// The report goes to standard error if the picture has taken standard output.
fn with_report_stream(is_stdout_taken: Bool, fill: fn(fn([u8]) fails io.Error) fails io.Error) {
  if is_stdout_taken { fill(write_stderr) } else { io.with_stdout(fill) }
}

fn write_stderr(text: [u8]) {
  if Stderr.write(text) is :failed(reason) { fail io.Error { path: "standard error", reason } }
}

fn main() -> u8 {
  options = cli.read<Options>("chance") catch e { return cli.report(e) }
  run(options) catch failure {
    return io.report(failure.cause.exit_code, "chance: {system.unquoted_line(failure.message)}")
  }

  0
}
