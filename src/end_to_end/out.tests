// Which files --out may replace, and when it's refused. test/outputs.py has the cases that need
// real links, pipes and streams.
import server/scenarios { CommandResult, read_file, run_command }
import ../main { check_games, parity, saved, with_files, with_tool }

const parrondo: Str = embed "../../examples/parrondo.games"

test "the picture never replaces the games, and a failed save is reported" with scenarios {
  with_tool(() => {
    expect run_command("parity -t 2 --out ./parity").exit_code == 2
    expect saved("parity") == parity
    expect run_command("parity -t 2 --out missing/a.svg").exit_code == 3
  })
}

test "--out doesn't replace another lesson, but does replace a picture" with scenarios {
  lesson = "start 5\ngame B\n  always: win 2 at 1/4, else lose 1\n"
  stdout = """
    Expected fortune after 4 turns, starting from 5

    Each game alone:
      B  4.0000  loses

    Best of 1 order, up to length 1:
      B  4.0000  loses

    No order that was tried wins. The best is B, which loses.

    """
  with_tool(() => {
    scenarios.write_file("a.games", "game A\n  always: win 1 at 49.5%, else lose 1\n")
    scenarios.write_file("b.games", lesson)
    scenarios.write_file("old.pic", "<svg xmlns=\"http://www.w3.org/2000/svg\"/>\n")
    expect run_command("a.games --out b.games") == CommandResult {
      exit_code: 2,
      stderr: "chance: b.games isn't a picture, so it won't be replaced: choose another --out\n",
    }

    expect saved("b.games") == lesson
    expect run_command("b.games --turns 4 --length 1 --out old.pic") == CommandResult { stdout }
    expect saved("old.pic").contains(">B alone<")
  })
}

test "a chance.svg that isn't a picture is kept, even with no --out" with scenarios {
  stderr = "chance: chance.svg isn't a picture, so it won't be replaced: choose another --out\n"
  with_tool(() => {
    scenarios.write_file("chance.svg", "my notes\n")
    expect run_command("--turns 2") == CommandResult { exit_code: 2, stderr }
    expect run_command("broken").exit_code == 1
    expect saved("chance.svg") == "my notes\n"
  })
}

test "no file loses its contents, unless it's a picture" (rest: List<u8>) with scenarios {
  contents = concat([each("", "<sv", " <svg", "<SVG", "<?xml?><svg", "<svg"), rest])
  (name, options) =
    each(("chance.svg", ""), ("notes.svg", "--out notes.svg"), ("notes", "-o notes"))
  with_tool(() => {
    scenarios.write_file(name, contents)
    result = run_command("parity -t 1 -l 1 {options}")
    if contents.is_empty() or contents.starts_with("<svg") {
      expect result.exit_code == 0 and saved(name).contains(">A alone<")
    } else {
      expect result.exit_code == 2 and result.stdout == "" and result.stderr.contains("--out")
      expect scenarios.read_file_bytes(name) == contents
    }

    expect name == "chance.svg" or read_file("chance.svg") is none
  })
}

test "a refused file leaves the last picture alone" with scenarios {
  earlier = "<svg>an earlier picture</svg>"
  with_tool(() => {
    scenarios.write_file("chance.svg", earlier)
    expect run_command("broken").exit_code == 1
    expect saved("chance.svg") == earlier

    // It does count as a picture, since good games replace it.
    expect run_command("parity -t 1 -l 1").exit_code == 0
    expect saved("chance.svg").contains(">A alone<")
  })
}

// These games would take minutes to search.
test "a missing folder is reported without a search" with scenarios {
  text = """
    start 10
    game A
      if fortune <= 0: stay
      otherwise: win 1 at 49.5%, else lose 1
    game B
      if fortune <= 0: stay
      otherwise: win 3 at 1/5, else lose 1
    """
  stderr = "chance: \"missing/x.svg\": no such file or folder\n"
  check_games(text, "--length 18 --out missing/x.svg", CommandResult { exit_code: 3, stderr })
}

test "a search that's too long is refused before a missing folder is" with scenarios {
  stderr = "chance: that's over 1,000,000 orders: choose a smaller --length\n"
  with_tool(() => {
    expect run_command("--length 19 --out missing/x.svg") == CommandResult { exit_code: 2, stderr }
  })
}

// Parrondo's games never stay, and only the search can tell that `--duck S` has no chance.
test "a bad --out is refused after the other early refusals, and before the search" with scenarios {
  (out, exit_code, message) = each(
    ("missing/x.svg", 3, "\"missing/x.svg\": no such file or folder"),
    ("folder/missing/x.svg", 3, "\"folder/missing/x.svg\": no such file or folder"),
    ("missing/", 3, "\"missing/\": no such file or folder"),
    ("games/x.svg", 3, "\"games/x.svg\": it isn't a folder"),
    ("folder", 3, "\"folder\": it's a folder"),
    ("folder/", 3, "\"folder/\": it's a folder"),
    ("./games", 2, "the picture would overwrite the games: choose another --out"),
    ("parity", 2, "parity isn't a picture, so it won't be replaced: choose another --out"),
  )
  files: List<(Str, [u8])> = [("games", parrondo), ("parity", parity), ("folder/notes", "")]
  with_files(files, () => {
    expect run_command("games -t 2 -l 2 --duck S --out {out}")
      == CommandResult { exit_code, stderr: "chance: {message}\n" }

    scenarios.write_file("broken", "game A")
    scenarios.write_file("ruin", "game A\nif fortune = 0: stay\notherwise: lose 1")
    for earlier in ["games --duck X", "absent", "broken", "ruin --long-run", "games -l 19"] {
      expect run_command("{earlier} --out {out}") == run_command(earlier)
    }

    expect saved("games") == parrondo and saved("parity") == parity
  })
}
