// The command: reads the games, searches their orders, and writes what it found.
import cli
import io
import system
import ./games { Turns }
import ./lessons { Lesson }
import ./picture
import ./report
import ./search { MaxLength, Search }

const parrondo: Str = embed "../examples/parrondo.games"

// Finds the best repeating order of the betting games in FILE, and animates it beside each game
// alone. With no FILE, it plays Parrondo's games.
data Options {
  file: cli.File?,
  out: cli.File?,         // where to save the animation (chance.svg by default)
  turns: Turns = 40,      // how many turns to play
  length: MaxLength = 5,  // try every order of up to N games
  seed: Int = 1,          // chooses the sample player's luck
  exact: Bool,            // also print every fortune's exact probability after each turn
}

Options is cli.Cli {
  file as "FILE",
  out as "-o --out",
  turns as "-t --turns",
  length as "-l --length",
  seed as "-s --seed"
}

type Failure { exit_code: u8, message: Text }

fn read_lesson(file: cli.File?) -> Lesson {
  named = file else return lessons.parse(parrondo) catch _ { panic("the built-in games are valid") }
  text = io.read_text(named.path()) catch e { fail Failure { exit_code: 2, message: "{e}" } }
  lessons.parse(text) catch e {
    fail Failure { exit_code: 1, message: "{named.text()}:{e.line_number}: {e.message}" }
  }
}

fn run(options: Options) {
  lesson = read_lesson(options.file)
  if not search.is_short(lesson, options.length) {
    message = "that's over {search.max_orders.with_commas()} orders: choose a smaller --length"
    fail Failure { exit_code: 2, message }
  }

  found = search.run(lesson, options.turns, options.length)
  save_picture(picture.draw(lesson, found, options.turns, options.seed), options)
  print_report(lesson, found, options) catch e {
    fail Failure { exit_code: 3, message: "the output is incomplete: {e}" }
  }
}

fn save_picture(svg: Str, options: Options) {
  out: Path = if options.out is some(named) { named.path() } else { "chance.svg" }
  {
    if options.file is some(input) and io.is_same_file(input.path(), out) {
      fail Failure {
        exit_code: 2,
        message: "the picture would overwrite the games: choose another --out",
      }
    }

    io.save(out, svg)
  } catch io.Error(e) {
    fail Failure { exit_code: 3, message: "{e}" }
  }
}

fn print_report(lesson: Lesson, found: Search, options: Options) {
  io.with_stdout(print => {
    if options.exact {
      for trial in found.compared() {
        report.print_turns(lesson, trial.order, options.turns, options.seed, print)
      }
    }

    print(report.summary(lesson, found, options.turns, options.length))
  })
}

fn main() -> u8 {
  options = cli.read<Options>("chance") catch e { return cli.report(e) }
  run(options) catch failure {
    return io.report(failure.exit_code, "chance: {system.unquoted_line(failure.message)}")
  }

  0
}
