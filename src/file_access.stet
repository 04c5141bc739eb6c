// All that touches a file: reading the games, and saving the picture where it destroys nothing.
import cli
import file_details
import io
import ./failure { Failure }

const picture_opening = "<svg"

pub fn read_games(file: cli.File) -> Text {
  io.read_text(file.path()) catch e { fail Failure { cause: :bad_option, message: "{e}" } }
}

// Where the picture goes, and the file of games that it mustn't replace.
pub type Output { path: Path, games_file: Path? }

pub fn Output.new(out: cli.File?, games_file: cli.File?) -> Output {
  path: Path = if out is some(named) { named.path() } else { "chance.svg" }
  Output { path, games_file: games_file?.path() }
}

// Fails if the picture would destroy anything but another picture, or if there's no place for it.
pub fn Output.check(self) {
  {
    if @games_file is some(games) and io.is_same_file(games, @path) {
      fail bad_out("the picture would overwrite the games")
    }

    target = io.stat(@path) else return check_folder_exists(@path)
    if target.kind == :folder { fail io.error(@path, :is_folder) }
    if target.kind == :file and target.size > 0 and not is_added_to(@path) {
      check_is_picture(@path)
    }
  } catch io.Error(e) {
    fail cant_save(e)
  }
}

fn check_is_picture(path: Path) {
  opening = io.open(path).read_exact(0, picture_opening.size) catch e { fail bad_out("{e}") }
  if opening != picture_opening.bytes {
    fail bad_out("{path} isn't a picture, so it won't be replaced")
  }
}

// Fails unless the folder for this new file is there. The limits in package.stet cover only the
// file, so the folder can't be looked up by its own name, but `with_parent` may open it on the way
// to the file. Opening it is the whole test, which leaves nothing to do with it once it's open.
fn check_folder_exists(path: Path) {
  file_details.with_parent(file_details.resolve_link(path), (_folder, _name) => {})
}

// Whether a save would add to this file, and not replace it. That takes a link to a file that a
// standard stream has open, as /dev/stdout is after `>> log`. By its own name, it's replaced.
fn is_added_to(path: Path) -> Bool {
  io.stat_no_follow(path)?.kind == :link
    and (io.is_same_file(path, "/dev/stdout") or io.is_same_file(path, "/dev/stderr"))
}

// The output is checked again, since it may have changed during the search.
pub fn Output.save(self, svg: Str) {
  claim before io.save_or_print(target, _) { target == @path and Output.check(self) returned _ }

  @check()
  io.save_or_print(@path, add => add(svg)) catch e { fail cant_save(e) }
}

// Whether a report on standard output would end up in the picture's file or pipe, and spoil it. A
// terminal or /dev/null keeps no picture to spoil.
pub fn Output.would_mix_with_report(self) -> Bool {
  {
    target = io.stat(@path) else return false
    target.kind != :char_device and io.is_same_file(@path, "/dev/stdout")
  } catch e {
    fail cant_save(e)
  }
}

fn cant_save(error: io.Error) -> Failure { Failure { cause: :lost_output, message: "{error}" } }

fn bad_out(reason: Str) -> Failure {
  Failure { cause: :bad_option, message: "{reason}: choose another --out" }
}
