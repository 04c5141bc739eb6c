// How the duck follows the letters of --duck, and which letters are refused.
import server/scenarios { CommandResult, run_command }
import ../main { check_games, saved, with_tool }

const parrondo: Str = embed "../../examples/parrondo.games"

test "every duck follows the letters" with scenarios {
  stdout = """
    Order A, turn 1, game A: expected fortune -1/100
      -1  101/200
       1  99/200   <- the player

    Order A, turn 2, game A: expected fortune -1/50
      -2  10201/40000
       0  9999/20000
       2  9801/40000   <- the player

    Order A, turn 3, game A: expected fortune -3/100
      -3  1030301/8000000
      -1  3029697/8000000
       1  2969703/8000000  <- the player
       3  970299/8000000

    Order B, turn 1, game B: expected fortune -81/100
      -1  181/200
       1  19/200   <- the player

    Order B, turn 2, game B: expected fortune -8/25
      -2  9231/40000
       0  13969/20000
       2  2831/40000   <- the player

    Order B, turn 3, game B: expected fortune -147597/200000
      -3  470781/8000000
      -1  6432197/8000000
       1  675203/8000000   <- the player
       3  421819/8000000

    Order AB, turn 1, game A: expected fortune -1/100
      -1  101/200
       1  99/200   <- the player

    Order AB, turn 2, game B: expected fortune 12/25
      -2  5151/40000
       0  10049/20000
       2  14751/40000  <- the player

    Order AB, turn 3, game A: expected fortune 47/100
      -3  520251/8000000
      -1  2539847/8000000
       1  3479553/8000000  <- the player
       3  1460349/8000000

    Expected fortune after 3 turns, starting from 0

    Each game alone:
      A  -0.0300  loses
      B  -0.7380  loses

    Best of 6 orders, up to length 2:
      AB   0.4700  wins
      A   -0.0300  loses
      B   -0.7380  loses
      BA  -0.9747  loses

    Every game loses by itself, yet repeating AB wins.

    """
  check_games(parrondo, "--turns 3 --length 2 --exact --duck WWL", CommandResult { stdout })
}

test "the duck takes the smallest amount, and can stay" with scenarios {
  text = """
    start 10
    game A
      if just won: lose 4 at 1/4, lose 3 at 1/4, else stay
      otherwise: win 5 at 1/4, win 2 at 1/4, lose 6 at 1/4, else lose 1
    """
  stdout = """
    Order A, turn 1, game A: expected fortune 10
       4  1/4
       9  1/4
      12  1/4  <- the player
      15  1/4

    Order A, turn 2, game A: expected fortune 73/8
      -2  1/16
       3  1/8
       6  1/16
       8  1/8
       9  1/8
      11  1/8
      12  3/16  <- the player
      14  1/16
      15  1/8

    Order A, turn 3, game A: expected fortune 139/16
      -8  1/64
      -3  3/64
       0  1/64
       2  5/64
       3  3/64
       5  1/16
       6  3/32
       7  3/64
       8  1/16
       9  1/16
      10  1/16
      11  7/64  <- the player
      13  3/64
      14  1/8
      16  1/64
      17  5/64
      20  1/32

    Expected fortune after 3 turns, starting from 10

    Each game alone:
      A  8.6875  loses

    Best of 1 order, up to length 1:
      A  8.6875  loses

    No order that was tried wins. The best is A, which loses.

    """
  check_games(text, "--turns 3 --length 1 --exact --duck WSL", CommandResult { stdout })
}

test "the duck passes over a smaller amount that has no chance" with scenarios {
  text = "game A\n  always: win 1 at 0, win 4 at 1/2, lose 5 at 1/2, else lose 1\n"
  stdout = """
    Order A, turn 1, game A: expected fortune -1/2
      -5  1/2
       4  1/2  <- the player

    Order A, turn 2, game A: expected fortune -1
      -10  1/4
       -1  1/2  <- the player
        8  1/4

    Expected fortune after 2 turns, starting from 0

    Each game alone:
      A  -1.0000  loses

    Best of 1 order, up to length 1:
      A  -1.0000  loses

    No order that was tried wins. The best is A, which loses.

    """
  check_games(text, "--turns 2 --length 1 --exact --duck WL", CommandResult { stdout })
}

test "each duck is paid by its own rule" with scenarios {
  text = """
    game A
      if fortune mod 2 = 0: win 1 at 1/2, else lose 1
      otherwise: win 3 at 1/4, else lose 2
    game B
      always: win 2 at 1/3, else lose 2
    """
  stdout = """
    Order A, turn 1, game A: expected fortune 0
      -1  1/2
       1  1/2  <- the player

    Order A, turn 2, game A: expected fortune -3/4
      -3  3/8
      -1  3/8
       2  1/8
       4  1/8  <- the player

    Order B, turn 1, game B: expected fortune -2/3
      -2  2/3
       2  1/3  <- the player

    Order B, turn 2, game B: expected fortune -4/3
      -4  4/9
       0  4/9
       4  1/9  <- the player

    Expected fortune after 2 turns, starting from 0

    Each game alone:
      A  -0.7500  loses
      B  -1.3333  loses

    Best of 2 orders, up to length 1:
      A  -0.7500  loses
      B  -1.3333  loses

    No order that was tried wins. The best is A, which loses.

    """
  check_games(text, "--turns 2 --length 1 --exact --duck WW", CommandResult { stdout })
}

test "the duck plays on from a rare result" with scenarios {
  text = """
    game A
      if just won: win 2
      if just lost: lose 3
      otherwise: win 1 at 1/1000, else lose 1
    """
  stdout = """
    Order A, turn 1, game A: expected fortune -499/500
      -1  999/1000
       1  1/1000    <- the player

    Order A, turn 2, game A: expected fortune -3993/1000
      -4  999/1000
       3  1/1000    <- the player

    Order A, turn 3, game A: expected fortune -1747/250
      -7  999/1000
       5  1/1000    <- the player

    Expected fortune after 3 turns, starting from 0

    Each game alone:
      A  -6.9880  loses

    Best of 1 order, up to length 1:
      A  -6.9880  loses

    No order that was tried wins. The best is A, which loses.

    """
  check_games(text, "--turns 3 --length 1 --exact --seed 7 --duck W", CommandResult { stdout })
}

test "the leader's duck follows the letters too" with scenarios {
  stdout = """
    Order A, turn 1, game A: expected fortune -1/100
      -1  101/200  <- the player
       1  99/200

    Order A, turn 2, game A: expected fortune -1/50
      -2  10201/40000
       0  9999/20000   <- the player
       2  9801/40000

    Order B, turn 1, game B: expected fortune -81/100
      -1  181/200  <- the player
       1  19/200

    Order B, turn 2, game B: expected fortune -8/25
      -2  9231/40000
       0  13969/20000  <- the player
       2  2831/40000

    Order AB, turn 1, game A: expected fortune -1/100
      -1  101/200  <- the player
       1  99/200

    Order AB, turn 2, game B: expected fortune 12/25
      -2  5151/40000
       0  10049/20000  <- the player
       2  14751/40000

    Order ABB, turn 1, game A: expected fortune -1/100
      -1  101/200  <- the player
       1  99/200

    Order ABB, turn 2, game B: expected fortune 12/25
      -2  5151/40000
       0  10049/20000  <- the player
       2  14751/40000

    Expected fortune after 2 turns, starting from 0

    Each game alone:
      A  -0.0200  loses
      B  -0.3200  loses

    Best of 14 orders, up to length 3:
      AB    0.4800  wins
      ABA   0.4800  wins
      ABB   0.4800  wins
      A    -0.0200  loses
      AAB  -0.0200  loses

    Every game loses by itself, yet repeating AB wins.

    Long-run gain per turn

    Each game alone:
      A          -1/100  loses
      B  -73443/8446300  loses

    Leaders of 14 orders, up to length 3:
      ABB  511782408119413/8911284344510700  wins
      ABA   73962051012893/8049616782016700  wins
      AB               -14568381/2162265100  loses
      B                      -73443/8446300  loses
      A                              -1/100  loses

    Share of turns under each rule:
      A: A1 1
      B: B1 32401/84463, B2 52062/84463
      AB: A1 1/2, B1 8207877/43245302, B2 6707387/21622651
      ABB: A1 1/3, B1 6075725290442/29704281148369, B2 41181386425412/89112843445107

    In the long run the leader is ABB, which wins. It overtakes AB, which loses.

    """
  check_games(parrondo, "--turns 2 --length 3 --exact --long-run --duck LW", CommandResult {
    stdout,
  })
}

test "the letters leave the summary alone" with scenarios {
  stdout = """
    Expected fortune after 40 turns, starting from 0

    Each game alone:
      A  -0.4000  loses
      B  -0.8694  loses

    Best of 62 orders, up to length 5:
      ABABB  2.9306  wins
      ABBAB  2.6444  wins
      ABB    2.3663  wins
      BBABA  2.2236  wins
      BBA    1.8837  wins

    Every game loses by itself, yet repeating ABABB wins.

    """
  check_games(parrondo, "--turns 40 --length 5 --duck LLWLWWWL", CommandResult { stdout })
}

test "the footnote counts the given turns, and names the seed only if it was used" with scenarios {
  (options, luck) = each(
    ("-t 3", "seed 7"),
    ("-t 3 --duck W", "1 turn given and the rest from seed 7"),
    ("-t 3 --duck WL", "2 turns given and the rest from seed 7"),
    ("-t 3 --duck WLL", "3 turns given"),
    ("-t 1 --duck L", "1 turn given"),
  )
  with_tool(() => {
    expect run_command("--seed 7 {options}").exit_code == 0
    expect saved("chance.svg").contains("the duck is one player, with {luck}.<")
    expect saved("chance.svg").contains("seed") == luck.contains("seed")
  })
}

fn duck_refusal(reason: Str) -> CommandResult {
  CommandResult { exit_code: 2, stderr: "chance: --duck can't be used, since {reason}\n" }
}

test "letters that can't be read are a bad option" with scenarios {
  (options, reason) = each(
    ("--duck WXL", "letter 2 is `X`, and not a capital W, L or S"),
    ("--turns 2 --duck WLW", "it has 3 letters, for only 2 turns"),
    ("--duck=", "it has no letters: give W, L or S for each turn"),
  )
  check_games(parrondo, options, duck_refusal(reason))
}

test "a letter that has no chance is a bad option" with scenarios {
  reason =
    "the duck would have to stay on turn 4 of order A, and game A gives that no chance at fortune 1"
  check_games(parrondo, "--exact --duck WWLSW", duck_refusal(reason))
}

// Either game alone can win and then lose, but B can't lose after A's prize. The best order is
// A after two turns, but AB after 40, and AB is the long run's leader.
const clashing = """
  game A
    if fortune mod 4 = 1: win 10 at 9/10, else lose 2
    if fortune mod 4 = 3: lose 4
    otherwise: win 1 at 9/10, else lose 1
  game B
    if fortune mod 2 = 1: win 3
    otherwise: win 2 at 1/2, else lose 2
  """

test "a letter needs a chance in each order that has a tank, and in no other" with scenarios {
  refusal = duck_refusal(
    "the duck would have to lose on turn 2 of order AB, and game B gives that no chance at fortune 1"
  )
  with_tool(() => {
    scenarios.write_file("games", clashing)
    expect run_command("games --length 2 --turns 2 --duck WL").exit_code == 0
    picture = saved("chance.svg")
    expect run_command("games --length 2 --turns 2 --duck WL --long-run") == refusal
    expect run_command("games --length 2 --turns 40 --duck WL") == refusal
    expect saved("chance.svg") == picture
  })
}
