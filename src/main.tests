// Helpers for the tests in end_to_end/, which run the real main on a simulated machine.
import server/scenarios { CommandResult, read_file, run_command }

pub const parity = """
  game A: pays on even fortunes
    if fortune mod 2 = 0: win 1 at 3/4, else stay
    otherwise: lose 2
  game B: pays on odd fortunes
    if fortune mod 2 = 1: win 1
    otherwise: lose 2
  """

pub fn with_files(files: [(Str, [u8])], scene: fn()) {
  scenarios.run(main, autostart: false, files: files, scene)
}

pub fn with_tool(scene: fn()) {
  files: List<(Str, [u8])> = [("parity", parity), ("broken", "game A\nalways: win 1 at 1/2")]
  with_files(files, scene)
}

pub fn saved(path: Str) -> Text { read_file(path) else panic("{path} wasn't saved") }

// Runs the command on a file of these games. It saves a picture just if it succeeds.
pub fn check_games(text: Str, options: Str, expected: CommandResult) {
  with_tool(() => {
    scenarios.write_file("games", text)
    expect run_command("games {options}") == expected
    expect (read_file("chance.svg") is not none) == (expected.exit_code == 0)
  })
}
