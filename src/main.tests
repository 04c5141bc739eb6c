// These tests run the real main on a simulated machine.
import server/scenarios { CommandResult, read_file, run_command }

const parity = """
  game A: pays on even fortunes
    if fortune mod 2 = 0: win 1 at 3/4, else stay
    otherwise: lose 2
  game B: pays on odd fortunes
    if fortune mod 2 = 1: win 1
    otherwise: lose 2
  """

fn with_tool(scene: fn()) {
  files: List<(Str, [u8])> = [("parity", parity), ("broken", "game A\nalways: win 1 at 1/2")]
  scenarios.run(main, autostart: false, files: files, scene)
}

// These were worked out by hand. AB ends on 2 with chance 3/4, and otherwise on -2.
const parity_summary = """
  Expected fortune after 2 turns, starting from 0

  Each game alone:
    A  -0.5625  loses
    B  -4.0000  loses

  Best of 6 orders, up to length 2:
    AB   1.0000  wins
    A   -0.5625  loses
    BA  -1.2500  loses
    B   -4.0000  loses

  Every game loses by itself, yet repeating AB wins.

  """

test "the summary ranks the orders" with scenarios {
  with_tool(() => {
    expect run_command("parity --turns 2 --length 2") == CommandResult { stdout: parity_summary }
  })
}

test "--exact prints every turn of each game alone, and of the best order" with scenarios {
  turns = """
    Order A, turn 1, game A: expected fortune 3/4
      0  1/4
      1  3/4  <- the player

    Order A, turn 2, game A: expected fortune -9/16
      -1  3/4   <- the player
       0  1/16
       1  3/16

    Order B, turn 1, game B: expected fortune -2
      -2  1  <- the player

    Order B, turn 2, game B: expected fortune -4
      -4  1  <- the player

    Order AB, turn 1, game A: expected fortune 3/4
      0  1/4
      1  3/4  <- the player

    Order AB, turn 2, game B: expected fortune 1
      -2  1/4
       2  3/4  <- the player


    """
  with_tool(() => {
    expect run_command("parity -t 2 -l 2 --exact")
      == CommandResult { stdout: turns + parity_summary }
  })
}

test "with no file, it plays Parrondo's games" with scenarios {
  with_tool(() => {
    expect run_command("").stdout.contains("Every game loses by itself, yet repeating ABABB wins.")
  })
}

test "bad input is refused" with scenarios {
  with_tool(() => {
    expect run_command("broken") == CommandResult {
      exit_code: 1,
      stderr: "chance: broken:2: the chances add up to 1/2, and not to 1\n",
    }

    expect run_command("x")
      == CommandResult { exit_code: 2, stderr: "chance: \"x\": no such file or folder\n" }
    expect run_command("--turns 0").exit_code == 2
    expect run_command("--length 0").exit_code == 2
    expect run_command("--length 19").stderr
      == "chance: that's over 1,000,000 orders: choose a smaller --length\n"
  })
}

fn saved(path: Str) -> Text { read_file(path) else panic("{path} wasn't saved") }

test "the picture compares the best order with each game alone" with scenarios {
  with_tool(() => {
    expect run_command("parity -t 2 -l 2").exit_code == 0
    expect saved("chance.svg").contains(
      each(
        ">A alone<",
        ">B alone<",
        ">Best order<",
        ">Best of 6 orders<",
        "expected</tspan> 1.0000",
      )
    )
  })
}

test "a refused file leaves the last picture alone" with scenarios {
  with_tool(() => {
    scenarios.write_file("chance.svg", "an earlier picture")
    expect run_command("broken").exit_code == 1
    expect saved("chance.svg") == "an earlier picture"
  })
}

test "a description can't break the picture" with scenarios {
  with_tool(() => {
    scenarios.write_file("odd", "game A: <b> & \u{1}\nalways: stay")
    expect run_command("odd --out odd.svg").exit_code == 0
    expect saved("odd.svg").contains("&lt;b&gt; &amp; \u{fffd}")
  })
}

test "the picture never replaces the games, and a failed save is reported" with scenarios {
  with_tool(() => {
    expect run_command("parity -t 2 --out ./parity").exit_code == 2
    expect saved("parity") == parity
    expect run_command("parity -t 2 --out missing/a.svg").exit_code == 3
  })
}

test "the seed alone decides the picture" with scenarios {
  with_tool(() => {
    for arguments in ["-s 5 -o first", "-s 5 -o again", "-s -6 -o other"] {
      expect run_command("-t 9 -l 2 {arguments}").exit_code == 0
    }

    expect saved("first") == saved("again")
    expect saved("first").replace("seed 5", "seed -6") != saved("other")
  })
}
