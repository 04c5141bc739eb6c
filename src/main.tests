// These tests run the real main on a simulated machine.
import server/scenarios { CommandResult, read_file, run_command }

const parity = """
  game A: pays on even fortunes
    if fortune mod 2 = 0: win 1 at 3/4, else stay
    otherwise: lose 2
  game B: pays on odd fortunes
    if fortune mod 2 = 1: win 1
    otherwise: lose 2
  """

fn with_tool(scene: fn()) {
  files: List<(Str, [u8])> = [("parity", parity), ("broken", "game A\nalways: win 1 at 1/2")]
  scenarios.run(main, autostart: false, files: files, scene)
}

// These were worked out by hand. AB ends on 2 with chance 3/4, and otherwise on -2.
const parity_summary = """
  Expected fortune after 2 turns, starting from 0

  Each game alone:
    A  -0.5625  loses
    B  -4.0000  loses

  Best of 6 orders, up to length 2:
    AB   1.0000  wins
    A   -0.5625  loses
    BA  -1.2500  loses
    B   -4.0000  loses

  Every game loses by itself, yet repeating AB wins.

  """

test "the summary ranks the orders" with scenarios {
  with_tool(() => {
    expect run_command("parity --turns 2 --length 2") == CommandResult { stdout: parity_summary }
  })
}

test "--exact prints every turn of each game alone, and of the best order" with scenarios {
  turns = """
    Order A, turn 1, game A: expected fortune 3/4
      0  1/4
      1  3/4  <- the player

    Order A, turn 2, game A: expected fortune -9/16
      -1  3/4   <- the player
       0  1/16
       1  3/16

    Order B, turn 1, game B: expected fortune -2
      -2  1  <- the player

    Order B, turn 2, game B: expected fortune -4
      -4  1  <- the player

    Order AB, turn 1, game A: expected fortune 3/4
      0  1/4
      1  3/4  <- the player

    Order AB, turn 2, game B: expected fortune 1
      -2  1/4
       2  3/4  <- the player


    """
  with_tool(() => {
    expect run_command("parity -t 2 -l 2 --exact")
      == CommandResult { stdout: turns + parity_summary }
  })
}

test "with no file, it plays Parrondo's games" with scenarios {
  with_tool(() => {
    expect run_command("").stdout.contains("Every game loses by itself, yet repeating ABABB wins.")
  })
}

test "bad input is refused" with scenarios {
  with_tool(() => {
    expect run_command("broken") == CommandResult {
      exit_code: 1,
      stderr: "chance: broken:2: the chances add up to 1/2, and not to 1\n",
    }

    expect run_command("x")
      == CommandResult { exit_code: 2, stderr: "chance: \"x\": no such file or folder\n" }
    expect run_command("--turns 0").exit_code == 2
    expect run_command("--length 0").exit_code == 2
    expect run_command("--length 19").stderr
      == "chance: that's over 1,000,000 orders: choose a smaller --length\n"
  })
}

fn saved(path: Str) -> Text { read_file(path) else panic("{path} wasn't saved") }

test "the picture compares the best order with each game alone" with scenarios {
  with_tool(() => {
    expect run_command("parity -t 2 -l 2").exit_code == 0
    expect saved("chance.svg").contains(
      each(
        ">A alone<",
        ">B alone<",
        ">Best order<",
        ">Best of 6 orders<",
        "expected</tspan> 1.0000",
      )
    )
  })
}

test "a refused file leaves the last picture alone" with scenarios {
  earlier = "<svg>an earlier picture</svg>"
  with_tool(() => {
    scenarios.write_file("chance.svg", earlier)
    expect run_command("broken").exit_code == 1
    expect saved("chance.svg") == earlier

    // It does count as a picture, since good games replace it.
    expect run_command("parity -t 1 -l 1").exit_code == 0
    expect saved("chance.svg").contains(">A alone<")
  })
}

test "a description can't break the picture" with scenarios {
  with_tool(() => {
    scenarios.write_file("odd", "game A: <b> & \u{1}\nalways: stay")
    expect run_command("odd --out odd.svg").exit_code == 0
    expect saved("odd.svg").contains("&lt;b&gt; &amp; \u{fffd}")
  })
}

test "the picture never replaces the games, and a failed save is reported" with scenarios {
  with_tool(() => {
    expect run_command("parity -t 2 --out ./parity").exit_code == 2
    expect saved("parity") == parity
    expect run_command("parity -t 2 --out missing/a.svg").exit_code == 3
  })
}

test "the seed alone decides the picture" with scenarios {
  with_tool(() => {
    for arguments in ["-s 5 -o first", "-s 5 -o again", "-s -6 -o other"] {
      expect run_command("-t 9 -l 2 {arguments}").exit_code == 0
    }

    expect saved("first") == saved("again")
    expect saved("first").replace("seed 5", "seed -6") != saved("other")
  })
}

// Runs the command on a file of these games. It saves a picture just if it succeeds.
fn check_games(text: Str, options: Str, expected: CommandResult) {
  with_tool(() => {
    scenarios.write_file("games", text)
    expect run_command("games {options}") == expected
    expect (read_file("chance.svg") is not none) == (expected.exit_code == 0)
  })
}

test "an order that wins after the last turn can lose in the long run" with scenarios {
  stdout = """
    Expected fortune after 40 turns, starting from 0

    Each game alone:
      A  -0.4000  loses
      B  -0.8694  loses

    Best of 6 orders, up to length 2:
      AB   0.5235  wins
      A   -0.4000  loses
      B   -0.8694  loses
      BA  -1.3203  loses

    Every game loses by itself, yet repeating AB wins.

    Long-run gain per turn

    Each game alone:
      A  -0.0100  loses
      B  -0.0087  loses

    Leaders of 6 orders, up to length 2:
      AB  -0.0067  loses
      B   -0.0087  loses
      A   -0.0100  loses

    Share of turns under each rule:
      A: A1 1.0000
      B: B1 0.3836, B2 0.6164
      AB: A1 0.5000, B1 0.1898, B2 0.3102

    In the long run the leader is AB, which loses.

    """
  check_games(parrondo, "--length 2 --long-run", CommandResult { stdout })
}

test "the leader can overtake the best order" with scenarios {
  stdout = """
    Expected fortune after 4 turns, starting from 0

    Each game alone:
      A  -0.0400  loses
      B  -0.3930  loses

    Best of 62 orders, up to length 5:
      AB     0.6382  wins
      ABABA  0.6382  wins
      ABABB  0.6382  wins
      ABA    0.4600  wins
      ABAA   0.4600  wins

    Every game loses by itself, yet repeating AB wins.

    Long-run gain per turn

    Each game alone:
      A  -0.0100  loses
      B  -0.0087  loses

    Leaders of 62 orders, up to length 5:
      ABABB   0.0652  wins
      ABB     0.0574  wins
      ABBBB   0.0296  wins
      ABABA   0.0233  wins
      ABBAA   0.0201  wins
      AB     -0.0067  loses

    Share of turns under each rule:
      A: A1 1.0000
      B: B1 0.3836, B2 0.6164
      AB: A1 0.5000, B1 0.1898, B2 0.3102
      ABABB: A1 0.4000, B1 0.1729, B2 0.4271

    In the long run the leader is ABABB, which wins. It overtakes AB, which loses.

    """
  check_games(parrondo, "--turns 4 --long-run", CommandResult { stdout })
}

test "--exact gives the long run in fractions, and prints the leader's turns too" with scenarios {
  text = """
    game A
      always: win 1 at 1/2, else lose 1
    game B
      if fortune mod 3 = 0: win 1 at 1/10, else lose 1
      otherwise: win 1 at 3/4, else lose 1
    """
  stdout = """
    Order A, turn 1, game A: expected fortune 0
      -1  1/2  <- the player
       1  1/2

    Order B, turn 1, game B: expected fortune -4/5
      -1  9/10  <- the player
       1  1/10

    Order ABB, turn 1, game A: expected fortune 0
      -1  1/2  <- the player
       1  1/2

    Expected fortune after 1 turn, starting from 0

    Each game alone:
      A   0.0000  breaks even
      B  -0.8000  loses

    Best of 14 orders, up to length 3:
      A    0.0000  breaks even
      AB   0.0000  breaks even
      AAB  0.0000  breaks even
      ABA  0.0000  breaks even
      ABB  0.0000  breaks even

    No order that was tried wins. The best is A, which breaks even.

    Long-run gain per turn

    Each game alone:
      A  0  breaks even
      B  0  breaks even

    Leaders of 14 orders, up to length 3:
      ABB  2416/35601  wins
      AAB     32/1609  wins
      A             0  breaks even
      AB            0  breaks even
      B             0  breaks even

    Share of turns under each rule:
      A: A1 1
      B: B1 5/13, B2 8/13
      ABB: A1 1/3, B1 7270/35601, B2 5488/11867

    In the long run the leader is ABB, which wins. It overtakes A, which breaks even.

    """
  check_games(text, "--turns 1 --length 3 --exact --long-run", CommandResult { stdout })
}

test "the long run allows for ruts and cycles" with scenarios {
  text = """
    game R: two ruts
      if fortune mod 3 = 0: win 1 at 1/4, else lose 1
      if fortune mod 3 = 1: win 3
      otherwise: lose 3
    game C: a cycle
      if just won: lose 1
      if just lost: stay
      otherwise: win 3
    """
  stdout = """
    Order R, turn 1, game R: expected fortune -1/2
      -1  3/4  <- the player
       1  1/4

    Order C, turn 1, game C: expected fortune 3
      3  1  <- the player

    Expected fortune after 1 turn, starting from 0

    Each game alone:
      R  -0.5000  loses
      C   3.0000  wins

    Best of 2 orders, up to length 1:
      C   3.0000  wins
      R  -0.5000  loses

    Game C wins by itself, and no order that was tried beats it.

    Long-run gain per turn

    Each game alone:
      R  -3/2  loses
      C   2/3  wins

    Leaders of 2 orders, up to length 1:
      C   2/3  wins
      R  -3/2  loses

    Share of turns under each rule:
      R: R1 0, R2 1/4, R3 3/4
      C: C1 1/3, C2 1/3, C3 1/3

    In the long run the leader is C, which wins.

    """
  check_games(text, "--turns 1 --length 1 --exact --long-run", CommandResult { stdout })
}

test "a rotation with another long-run gain is listed" with scenarios {
  text = """
    start -3
    game E
      if fortune mod 2 = 0: win 1 at 3/4, else lose 1
      otherwise: win 1 at 1/10, else lose 1
    game O
      if fortune mod 2 = 1: win 1 at 3/4, else lose 1
      otherwise: win 1 at 1/10, else lose 1
    """
  stdout = """
    Expected fortune after 10 turns, starting from -3

    Each game alone:
      E  -4.5000  loses
      O  -4.5000  loses

    Best of 6 orders, up to length 2:
      OE    2.0000  wins
      E    -4.5000  loses
      O    -4.5000  loses
      EO  -11.0000  loses

    Every game loses by itself, yet repeating OE wins.

    Long-run gain per turn

    Each game alone:
      E  -0.1500  loses
      O  -0.1500  loses

    Leaders of 6 orders, up to length 2:
      OE   0.5000  wins
      E   -0.1500  loses
      O   -0.1500  loses
      EO  -0.8000  loses

    Share of turns under each rule:
      E: E1 0.5000, E2 0.5000
      O: O1 0.5000, O2 0.5000
      OE: E1 0.5000, E2 0.0000, O1 0.5000, O2 0.0000

    In the long run the leader is OE, which wins.

    """
  check_games(text, "--turns 10 --length 2 --long-run", CommandResult { stdout })
}

test "the long run can have 60 remainders, and a tiny loss still loses" with scenarios {
  text = """
    game A
      if fortune mod 4 = 0 and just lost: win 2 at 2/5, stay at 1/5, else lose 1
      if fortune mod 15 = 7: lose 2
      otherwise: win 1 at 1/2, else lose 1
    game B
      always: win 1 at 0.49999, else lose 1
    """
  stdout = """
    Expected fortune after 10 turns, starting from 0

    Each game alone:
      A   0.3167  wins
      B  -0.0002  loses

    Best of 2 orders, up to length 1:
      A   0.3167  wins
      B  -0.0002  loses

    Game A wins by itself, and no order that was tried beats it.

    Long-run gain per turn

    Each game alone:
      A  -0.0467  loses
      B  -0.0000  loses

    Leaders of 2 orders, up to length 1:
      B  -0.0000  loses
      A  -0.0467  loses

    Share of turns under each rule:
      A: A1 0.1136, A2 0.0461, A3 0.8403
      B: B1 1.0000

    In the long run the leader is B, which loses. It overtakes A, which loses.

    """
  check_games(text, "--turns 10 --length 1 --long-run", CommandResult { stdout })
}

test "--long-run refuses games that compare the fortune" with scenarios {
  text = """
    game A
      always: win 1 at 1/2, else lose 1
    game B
      if fortune mod 61 = 0: lose 1
      if just lost and fortune <= 0: stay
      otherwise: win 1 at 1/2, else lose 1
    game C
      if fortune = 5: stay
      otherwise: win 1
    """
  stderr = "chance: --long-run can't be used, since game B compares the fortune with a number\n"
  check_games(text, "--long-run", CommandResult { exit_code: 2, stderr })
}

test "--long-run refuses over 60 remainders" with scenarios {
  text = """
    game A
      if fortune mod 7 = 0: lose 1
      otherwise: win 1 at 3/5, else lose 1
    game B
      if fortune mod 9 = 0: lose 1
      otherwise: win 1 at 3/5, else lose 1
    """
  stderr = "chance: --long-run can't be used, since the `mod` numbers have a least common multiple over 60\n"
  check_games(text, "--long-run", CommandResult { exit_code: 2, stderr })
}

test "the leader gets a tank only if it has none, and is marked either way" with scenarios {
  (options, tanks, verdict) = each(
    ("-t 4", 4, "is ABABB, which wins. It overtakes AB, which loses.<"),
    ("-t 4 -l 2", 3, "is AB, which loses.<"),
    ("-t 4 -l 1", 2, "is B, which loses. It overtakes A, which loses.<"),
  )
  with_tool(() => {
    expect run_command("--long-run {options}").exit_code == 0
    picture = saved("chance.svg")
    expect picture.count("<clipPath id=\"tank") == tanks
    expect picture.count(">long-run gain<") == tanks
    expect picture.count(">Long-run leader<") == 1
    expect picture.contains(">In the long run the leader {verdict}")
  })
}

test "--long-run's refusal comes before a search's, and only with that option" with scenarios {
  with_tool(() => {
    scenarios.write_file(
      "games",
      "game A\nif fortune > 0: stay\notherwise: win 1\ngame B\nalways: stay",
    )
    expect run_command("games --length 20 --long-run").stderr.contains("game A compares")
    expect run_command("games --length 2").exit_code == 0
  })
}

test "every duck follows the letters" with scenarios {
  stdout = """
    Order A, turn 1, game A: expected fortune -1/100
      -1  101/200
       1  99/200   <- the player

    Order A, turn 2, game A: expected fortune -1/50
      -2  10201/40000
       0  9999/20000
       2  9801/40000   <- the player

    Order A, turn 3, game A: expected fortune -3/100
      -3  1030301/8000000
      -1  3029697/8000000
       1  2969703/8000000  <- the player
       3  970299/8000000

    Order B, turn 1, game B: expected fortune -81/100
      -1  181/200
       1  19/200   <- the player

    Order B, turn 2, game B: expected fortune -8/25
      -2  9231/40000
       0  13969/20000
       2  2831/40000   <- the player

    Order B, turn 3, game B: expected fortune -147597/200000
      -3  470781/8000000
      -1  6432197/8000000
       1  675203/8000000   <- the player
       3  421819/8000000

    Order AB, turn 1, game A: expected fortune -1/100
      -1  101/200
       1  99/200   <- the player

    Order AB, turn 2, game B: expected fortune 12/25
      -2  5151/40000
       0  10049/20000
       2  14751/40000  <- the player

    Order AB, turn 3, game A: expected fortune 47/100
      -3  520251/8000000
      -1  2539847/8000000
       1  3479553/8000000  <- the player
       3  1460349/8000000

    Expected fortune after 3 turns, starting from 0

    Each game alone:
      A  -0.0300  loses
      B  -0.7380  loses

    Best of 6 orders, up to length 2:
      AB   0.4700  wins
      A   -0.0300  loses
      B   -0.7380  loses
      BA  -0.9747  loses

    Every game loses by itself, yet repeating AB wins.

    """
  check_games(parrondo, "--turns 3 --length 2 --exact --duck WWL", CommandResult { stdout })
}

test "the duck takes the smallest amount, and can stay" with scenarios {
  text = """
    start 10
    game A
      if just won: lose 4 at 1/4, lose 3 at 1/4, else stay
      otherwise: win 5 at 1/4, win 2 at 1/4, lose 6 at 1/4, else lose 1
    """
  stdout = """
    Order A, turn 1, game A: expected fortune 10
       4  1/4
       9  1/4
      12  1/4  <- the player
      15  1/4

    Order A, turn 2, game A: expected fortune 73/8
      -2  1/16
       3  1/8
       6  1/16
       8  1/8
       9  1/8
      11  1/8
      12  3/16  <- the player
      14  1/16
      15  1/8

    Order A, turn 3, game A: expected fortune 139/16
      -8  1/64
      -3  3/64
       0  1/64
       2  5/64
       3  3/64
       5  1/16
       6  3/32
       7  3/64
       8  1/16
       9  1/16
      10  1/16
      11  7/64  <- the player
      13  3/64
      14  1/8
      16  1/64
      17  5/64
      20  1/32

    Expected fortune after 3 turns, starting from 10

    Each game alone:
      A  8.6875  loses

    Best of 1 order, up to length 1:
      A  8.6875  loses

    No order that was tried wins. The best is A, which loses.

    """
  check_games(text, "--turns 3 --length 1 --exact --duck WSL", CommandResult { stdout })
}

test "each duck is paid by its own rule" with scenarios {
  text = """
    game A
      if fortune mod 2 = 0: win 1 at 1/2, else lose 1
      otherwise: win 3 at 1/4, else lose 2
    game B
      always: win 2 at 1/3, else lose 2
    """
  stdout = """
    Order A, turn 1, game A: expected fortune 0
      -1  1/2
       1  1/2  <- the player

    Order A, turn 2, game A: expected fortune -3/4
      -3  3/8
      -1  3/8
       2  1/8
       4  1/8  <- the player

    Order B, turn 1, game B: expected fortune -2/3
      -2  2/3
       2  1/3  <- the player

    Order B, turn 2, game B: expected fortune -4/3
      -4  4/9
       0  4/9
       4  1/9  <- the player

    Expected fortune after 2 turns, starting from 0

    Each game alone:
      A  -0.7500  loses
      B  -1.3333  loses

    Best of 2 orders, up to length 1:
      A  -0.7500  loses
      B  -1.3333  loses

    No order that was tried wins. The best is A, which loses.

    """
  check_games(text, "--turns 2 --length 1 --exact --duck WW", CommandResult { stdout })
}

test "the duck plays on from a rare result" with scenarios {
  text = """
    game A
      if just won: win 2
      if just lost: lose 3
      otherwise: win 1 at 1/1000, else lose 1
    """
  stdout = """
    Order A, turn 1, game A: expected fortune -499/500
      -1  999/1000
       1  1/1000    <- the player

    Order A, turn 2, game A: expected fortune -3993/1000
      -4  999/1000
       3  1/1000    <- the player

    Order A, turn 3, game A: expected fortune -1747/250
      -7  999/1000
       5  1/1000    <- the player

    Expected fortune after 3 turns, starting from 0

    Each game alone:
      A  -6.9880  loses

    Best of 1 order, up to length 1:
      A  -6.9880  loses

    No order that was tried wins. The best is A, which loses.

    """
  check_games(text, "--turns 3 --length 1 --exact --seed 7 --duck W", CommandResult { stdout })
}

test "the leader's duck follows the letters too" with scenarios {
  stdout = """
    Order A, turn 1, game A: expected fortune -1/100
      -1  101/200  <- the player
       1  99/200

    Order A, turn 2, game A: expected fortune -1/50
      -2  10201/40000
       0  9999/20000   <- the player
       2  9801/40000

    Order B, turn 1, game B: expected fortune -81/100
      -1  181/200  <- the player
       1  19/200

    Order B, turn 2, game B: expected fortune -8/25
      -2  9231/40000
       0  13969/20000  <- the player
       2  2831/40000

    Order AB, turn 1, game A: expected fortune -1/100
      -1  101/200  <- the player
       1  99/200

    Order AB, turn 2, game B: expected fortune 12/25
      -2  5151/40000
       0  10049/20000  <- the player
       2  14751/40000

    Order ABB, turn 1, game A: expected fortune -1/100
      -1  101/200  <- the player
       1  99/200

    Order ABB, turn 2, game B: expected fortune 12/25
      -2  5151/40000
       0  10049/20000  <- the player
       2  14751/40000

    Expected fortune after 2 turns, starting from 0

    Each game alone:
      A  -0.0200  loses
      B  -0.3200  loses

    Best of 14 orders, up to length 3:
      AB    0.4800  wins
      ABA   0.4800  wins
      ABB   0.4800  wins
      A    -0.0200  loses
      AAB  -0.0200  loses

    Every game loses by itself, yet repeating AB wins.

    Long-run gain per turn

    Each game alone:
      A          -1/100  loses
      B  -73443/8446300  loses

    Leaders of 14 orders, up to length 3:
      ABB  511782408119413/8911284344510700  wins
      ABA   73962051012893/8049616782016700  wins
      AB               -14568381/2162265100  loses
      B                      -73443/8446300  loses
      A                              -1/100  loses

    Share of turns under each rule:
      A: A1 1
      B: B1 32401/84463, B2 52062/84463
      AB: A1 1/2, B1 8207877/43245302, B2 6707387/21622651
      ABB: A1 1/3, B1 6075725290442/29704281148369, B2 41181386425412/89112843445107

    In the long run the leader is ABB, which wins. It overtakes AB, which loses.

    """
  check_games(parrondo, "--turns 2 --length 3 --exact --long-run --duck LW", CommandResult {
    stdout,
  })
}

test "the letters leave the summary alone" with scenarios {
  stdout = """
    Expected fortune after 40 turns, starting from 0

    Each game alone:
      A  -0.4000  loses
      B  -0.8694  loses

    Best of 62 orders, up to length 5:
      ABABB  2.9306  wins
      ABBAB  2.6444  wins
      ABB    2.3663  wins
      BBABA  2.2236  wins
      BBA    1.8837  wins

    Every game loses by itself, yet repeating ABABB wins.

    """
  check_games(parrondo, "--turns 40 --length 5 --duck LLWLWWWL", CommandResult { stdout })
}

fn duck_refusal(reason: Str) -> CommandResult {
  CommandResult { exit_code: 2, stderr: "chance: --duck can't be used, since {reason}\n" }
}

test "letters that can't be read are a bad option" with scenarios {
  (options, reason) = each(
    ("--duck WXL", "letter 2 is `X`, and not a capital W, L or S"),
    ("--turns 2 --duck WLW", "it has 3 letters, for only 2 turns"),
    ("--duck=", "it has no letters: give W, L or S for each turn"),
  )
  check_games(parrondo, options, duck_refusal(reason))
}

test "a letter that has no chance is a bad option" with scenarios {
  reason =
    "the duck would have to stay on turn 4 of order A, and game A gives that no chance at fortune 1"
  check_games(parrondo, "--exact --duck WWLSW", duck_refusal(reason))
}

// Either game alone can win and then lose, but B can't lose after A's prize. The best order is
// A after two turns, but AB after 40, and AB is the long run's leader.
const clashing = """
  game A
    if fortune mod 4 = 1: win 10 at 9/10, else lose 2
    if fortune mod 4 = 3: lose 4
    otherwise: win 1 at 9/10, else lose 1
  game B
    if fortune mod 2 = 1: win 3
    otherwise: win 2 at 1/2, else lose 2
  """

test "a letter needs a chance in each order that has a tank, and in no other" with scenarios {
  refusal = duck_refusal(
    "the duck would have to lose on turn 2 of order AB, and game B gives that no chance at fortune 1"
  )
  with_tool(() => {
    scenarios.write_file("games", clashing)
    expect run_command("games --length 2 --turns 2 --duck WL").exit_code == 0
    picture = saved("chance.svg")
    expect run_command("games --length 2 --turns 2 --duck WL --long-run") == refusal
    expect run_command("games --length 2 --turns 40 --duck WL") == refusal
    expect saved("chance.svg") == picture
  })
}

test "the footnote counts the given turns, and names the seed only if it was used" with scenarios {
  (options, luck) = each(
    ("-t 3", "seed 7"),
    ("-t 3 --duck W", "1 turn given and the rest from seed 7"),
    ("-t 3 --duck WL", "2 turns given and the rest from seed 7"),
    ("-t 3 --duck WLL", "3 turns given"),
    ("-t 1 --duck L", "1 turn given"),
  )
  with_tool(() => {
    expect run_command("--seed 7 {options}").exit_code == 0
    expect saved("chance.svg").contains("the duck is one player, with {luck}.<")
    expect saved("chance.svg").contains("seed") == luck.contains("seed")
  })
}

test "a rule on a game's first line is refused" with scenarios {
  (text, line_number) = each(
    (
      """
        game A
          always: win 1 at 49.5%, else lose 1
        game B: if fortune mod 3 = 0: win 1 at 0.095, else lose 1
          otherwise: win 1 at 74.5%, else lose 1
        """,
      3,
    ),
    ("game A: always: win 1 at 1/2, else lose 1\n  always: lose 1\n", 1),
  )
  stderr =
    "chance: games:{line_number}: this description reads as a rule, which needs a line of its own\n"
  check_games(text, "", CommandResult { exit_code: 1, stderr })
}

test "a description may begin like a rule, or have a colon" with scenarios {
  text = """
    game A: always a loser
      always: win 1 at 18/38, else lose 1
    game B: odds: 2 to 1
      always: win 2 at 12/38, else lose 1
    game C: iffy: a corner
      always: win 8 at 4/38, else lose 1
    game D: if you dare
      always: win 35 at 1/38, else lose 1
    """
  stdout = """
    Expected fortune after 40 turns, starting from 0

    Each game alone:
      A  -2.1053  loses
      B  -2.1053  loses
      C  -2.1053  loses
      D  -2.1053  loses

    Best of 4 orders, up to length 1:
      A  -2.1053  loses
      B  -2.1053  loses
      C  -2.1053  loses
      D  -2.1053  loses

    No order that was tried wins. The best is A, which loses.

    """
  check_games(text, "--length 1", CommandResult { stdout })
}

test "--out doesn't replace another lesson, but does replace a picture" with scenarios {
  lesson = "start 5\ngame B\n  always: win 2 at 1/4, else lose 1\n"
  stdout = """
    Expected fortune after 4 turns, starting from 5

    Each game alone:
      B  4.0000  loses

    Best of 1 order, up to length 1:
      B  4.0000  loses

    No order that was tried wins. The best is B, which loses.

    """
  with_tool(() => {
    scenarios.write_file("a.games", "game A\n  always: win 1 at 49.5%, else lose 1\n")
    scenarios.write_file("b.games", lesson)
    scenarios.write_file("old.pic", "<svg xmlns=\"http://www.w3.org/2000/svg\"/>\n")
    expect run_command("a.games --out b.games") == CommandResult {
      exit_code: 2,
      stderr: "chance: b.games isn't a picture, so it won't be replaced: choose another --out\n",
    }

    expect saved("b.games") == lesson
    expect run_command("b.games --turns 4 --length 1 --out old.pic") == CommandResult { stdout }
    expect saved("old.pic").contains(">B alone<")
  })
}

test "no file loses its contents, unless it's a picture" (rest: List<u8>) with scenarios {
  contents = concat([each("", "<sv", " <svg", "<SVG", "<?xml?><svg", "<svg"), rest])
  (name, options) =
    each(("chance.svg", ""), ("notes.svg", "--out notes.svg"), ("notes", "-o notes"))
  with_tool(() => {
    scenarios.write_file(name, contents)
    result = run_command("parity -t 1 -l 1 {options}")
    if contents.is_empty() or contents.starts_with("<svg") {
      expect result.exit_code == 0 and saved(name).contains(">A alone<")
    } else {
      expect result.exit_code == 2 and result.stdout == "" and result.stderr.contains("--out")
      expect scenarios.read_file_bytes(name) == contents
    }

    expect name == "chance.svg" or read_file("chance.svg") is none
  })
}

// These games would take minutes to search.
test "a missing folder is reported without a search" with scenarios {
  text = """
    start 10
    game A
      if fortune <= 0: stay
      otherwise: win 1 at 49.5%, else lose 1
    game B
      if fortune <= 0: stay
      otherwise: win 3 at 1/5, else lose 1
    """
  stderr = "chance: \"missing/x.svg\": no such file or folder\n"
  check_games(text, "--length 18 --out missing/x.svg", CommandResult { exit_code: 3, stderr })
}

// Parrondo's games never stay, and only the search can tell that `--duck S` has no chance.
test "a bad --out is refused after the other early refusals, and before the search" with scenarios {
  (out, exit_code, message) = each(
    ("missing/x.svg", 3, "\"missing/x.svg\": no such file or folder"),
    ("folder/missing/x.svg", 3, "\"folder/missing/x.svg\": no such file or folder"),
    ("missing/", 3, "\"missing/\": no such file or folder"),
    ("games/x.svg", 3, "\"games/x.svg\": it isn't a folder"),
    ("folder", 3, "\"folder\": it's a folder"),
    ("folder/", 3, "\"folder/\": it's a folder"),
    ("./games", 2, "the picture would overwrite the games: choose another --out"),
    ("parity", 2, "parity isn't a picture, so it won't be replaced: choose another --out"),
  )
  files: List<(Str, [u8])> = [("games", parrondo), ("parity", parity), ("folder/notes", "")]
  scenarios.run(main, autostart: false, files: files, () => {
    expect run_command("games -t 2 -l 2 --duck S --out {out}")
      == CommandResult { exit_code, stderr: "chance: {message}\n" }

    scenarios.write_file("broken", "game A")
    scenarios.write_file("ruin", "game A\nif fortune = 0: stay\notherwise: lose 1")
    for earlier in ["games --duck X", "absent", "broken", "ruin --long-run", "games -l 19"] {
      expect run_command("{earlier} --out {out}") == run_command(earlier)
    }

    expect saved("games") == parrondo and saved("parity") == parity
  })
}

test "three small lotteries are searched in good time" with scenarios {
  text = """
    game A
      always: win 4 at 1/10, win 19 at 1/100, win 499 at 1/2000, else lose 1
    game B
      always: win 2 at 1/8, win 49 at 1/200, win 9999 at 1/100000, else lose 1
    game C
      always: win 35 at 1/38, else lose 1
    """
  stdout = """
    Expected fortune after 40 turns, starting from 0

    Each game alone:
      A   -2.0000  loses
      B  -11.0000  loses
      C   -2.1053  loses

    Best of 363 orders, up to length 5:
      A      -2.0000  loses
      AAAAC  -2.0211  loses
      AAACA  -2.0211  loses
      AACAA  -2.0211  loses
      ACAAA  -2.0211  loses

    No order that was tried wins. The best is A, which loses.

    """
  check_games(text, "", CommandResult { stdout })
}

test "so are lotteries that see the remainder and the last result" with scenarios {
  text = """
    start -7
    game A: a scratch card with a second chance
      if just lost: win 4 at 1/8, win 19 at 1/100, win 499 at 1/2000, else lose 1
      otherwise: win 4 at 1/20, else lose 1
    game B: a raffle that favors even fortunes
      if fortune mod 2 = 0: win 2 at 1/4, win 49 at 1/200, win 9999 at 1/100000, else lose 1
      otherwise: win 2 at 1/100, else lose 1
    game C: one number at roulette
      always: win 35 at 1/38, else lose 1
    """
  stdout = """
    Expected fortune after 40 turns, starting from -7

    Each game alone:
      A   -8.7844  loses
      B  -21.7982  loses
      C   -9.1053  loses

    Best of 363 orders, up to length 5:
      CA     -6.9868  wins
      CAACA  -7.2689  loses
      CACAA  -7.2689  loses
      CACAC  -7.4105  loses
      CACCA  -7.4105  loses

    Every game loses by itself, yet repeating CA wins.

    """
  check_games(text, "", CommandResult { stdout })
}

test "games may stop at a fortune" with scenarios {
  text = """
    # The player stops when ruined, or on reaching 8.
    start 3
    game T: timid play
      if fortune <= 0: stay
      if fortune >= 8: stay
      otherwise: win 1 at 18/38, else lose 1
    game B: bold play
      if fortune < 1: stay
      if fortune > 7: stay
      if fortune = 1: win 1 at 18/38, else lose 1
      otherwise: win 2 at 18/38, else lose 2
    """
  stdout = """
    Expected fortune after 12 turns, starting from 3

    Each game alone:
      T  2.5345  loses
      B  2.5551  loses

    Best of 14 orders, up to length 3:
      BBT  2.5767  loses
      BTB  2.5750  loses
      BT   2.5724  loses
      TBB  2.5622  loses
      TBT  2.5622  loses

    No order that was tried wins. The best is BBT, which loses.

    """
  check_games(text, "--turns 12 --length 3", CommandResult { stdout })
}

test "games may have over 60 remainders, unless there's --long-run" with scenarios {
  text = """
    start -8
    game A
      if fortune mod 7 = 6: win 2 at 3/4, else lose 1
      otherwise: win 1 at 2/5, else lose 1
    game B
      if fortune mod 9 = 3 and just won: win 5 at 1/2, else stay
      otherwise: win 1 at 2/5, else lose 1
    """
  stdout = """
    Expected fortune after 10 turns, starting from -8

    Each game alone:
      A  -7.0066  wins
      B  -8.9714  loses

    Best of 14 orders, up to length 3:
      AB   -3.7421  wins
      ABA  -4.2730  wins
      ABB  -5.2332  wins
      AAB  -6.5325  wins
      BAA  -6.8937  wins

    Repeating AB wins, and beats every game by itself.

    """
  check_games(text, "--turns 10 --length 3", CommandResult { stdout })
}

test "the last result carries from one game to the next, and a stay clears it" with scenarios {
  text = """
    game A
      if just lost: win 3 at 1/2, else stay
      otherwise: win 1 at 1/4, else lose 1
    game B
      if just won: win 4 at 1/2, else lose 1
      otherwise: lose 1
    """
  stdout = """
    Expected fortune after 6 turns, starting from 0

    Each game alone:
      A   1.7402  wins
      B  -6.0000  loses

    Best of 6 orders, up to length 2:
      BA   2.9063  wins
      A    1.7402  wins
      AB   1.6816  wins
      B   -6.0000  loses

    Repeating BA wins, and beats every game by itself.

    """
  check_games(text, "--turns 6 --length 2", CommandResult { stdout })
}

test "the duck passes over a smaller amount that has no chance" with scenarios {
  text = "game A\n  always: win 1 at 0, win 4 at 1/2, lose 5 at 1/2, else lose 1\n"
  stdout = """
    Order A, turn 1, game A: expected fortune -1/2
      -5  1/2
       4  1/2  <- the player

    Order A, turn 2, game A: expected fortune -1
      -10  1/4
       -1  1/2  <- the player
        8  1/4

    Expected fortune after 2 turns, starting from 0

    Each game alone:
      A  -1.0000  loses

    Best of 1 order, up to length 1:
      A  -1.0000  loses

    No order that was tried wins. The best is A, which loses.

    """
  check_games(text, "--turns 2 --length 1 --exact --duck WL", CommandResult { stdout })
}

test "chances that fall short of one are refused" with scenarios {
  stderr = "chance: games:2: the chances add up to 5/6, and not to 1\n"
  text = "game A\n  always: win 1 at 1/2, lose 1 at 1/3\n"
  check_games(text, "", CommandResult { exit_code: 1, stderr })
}

test "a chance.svg that isn't a picture is kept, even with no --out" with scenarios {
  stderr = "chance: chance.svg isn't a picture, so it won't be replaced: choose another --out\n"
  with_tool(() => {
    scenarios.write_file("chance.svg", "my notes\n")
    expect run_command("--turns 2") == CommandResult { exit_code: 2, stderr }
    expect run_command("broken").exit_code == 1
    expect saved("chance.svg") == "my notes\n"
  })
}

test "a search that's too long is refused before a missing folder is" with scenarios {
  stderr = "chance: that's over 1,000,000 orders: choose a smaller --length\n"
  with_tool(() => {
    expect run_command("--length 19 --out missing/x.svg") == CommandResult { exit_code: 2, stderr }
  })
}
