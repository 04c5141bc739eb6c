// The report: the ranking, the verdict and the turns that --exact prints.
import server/scenarios { CommandResult, run_command }
import ../main { check_games, with_tool }

// These were worked out by hand. AB ends on 2 with chance 3/4, and otherwise on -2.
const parity_summary = """
  Expected fortune after 2 turns, starting from 0

  Each game alone:
    A  -0.5625  loses
    B  -4.0000  loses

  Best of 6 orders, up to length 2:
    AB   1.0000  wins
    A   -0.5625  loses
    BA  -1.2500  loses
    B   -4.0000  loses

  Every game loses by itself, yet repeating AB wins.

  """

test "the summary ranks the orders" with scenarios {
  with_tool(() => {
    expect run_command("parity --turns 2 --length 2") == CommandResult { stdout: parity_summary }
  })
}

test "--exact prints every turn of each game alone, and of the best order" with scenarios {
  turns = """
    Order A, turn 1, game A: expected fortune 3/4
      0  1/4
      1  3/4  <- the player

    Order A, turn 2, game A: expected fortune -9/16
      -1  3/4   <- the player
       0  1/16
       1  3/16

    Order B, turn 1, game B: expected fortune -2
      -2  1  <- the player

    Order B, turn 2, game B: expected fortune -4
      -4  1  <- the player

    Order AB, turn 1, game A: expected fortune 3/4
      0  1/4
      1  3/4  <- the player

    Order AB, turn 2, game B: expected fortune 1
      -2  1/4
       2  3/4  <- the player


    """
  with_tool(() => {
    expect run_command("parity -t 2 -l 2 --exact")
      == CommandResult { stdout: turns + parity_summary }
  })
}

test "with no file, it plays Parrondo's games" with scenarios {
  with_tool(() => {
    expect run_command("").stdout.contains("Every game loses by itself, yet repeating ABABB wins.")
  })
}

test "three small lotteries are searched in good time" with scenarios {
  text = """
    game A
      always: win 4 at 1/10, win 19 at 1/100, win 499 at 1/2000, else lose 1
    game B
      always: win 2 at 1/8, win 49 at 1/200, win 9999 at 1/100000, else lose 1
    game C
      always: win 35 at 1/38, else lose 1
    """
  stdout = """
    Expected fortune after 40 turns, starting from 0

    Each game alone:
      A   -2.0000  loses
      B  -11.0000  loses
      C   -2.1053  loses

    Best of 363 orders, up to length 5:
      A      -2.0000  loses
      AAAAC  -2.0211  loses
      AAACA  -2.0211  loses
      AACAA  -2.0211  loses
      ACAAA  -2.0211  loses

    No order that was tried wins. The best is A, which loses.

    """
  check_games(text, "", CommandResult { stdout })
}

test "so are lotteries that see the remainder and the last result" with scenarios {
  text = """
    start -7
    game A: a scratch card with a second chance
      if just lost: win 4 at 1/8, win 19 at 1/100, win 499 at 1/2000, else lose 1
      otherwise: win 4 at 1/20, else lose 1
    game B: a raffle that favors even fortunes
      if fortune mod 2 = 0: win 2 at 1/4, win 49 at 1/200, win 9999 at 1/100000, else lose 1
      otherwise: win 2 at 1/100, else lose 1
    game C: one number at roulette
      always: win 35 at 1/38, else lose 1
    """
  stdout = """
    Expected fortune after 40 turns, starting from -7

    Each game alone:
      A   -8.7844  loses
      B  -21.7982  loses
      C   -9.1053  loses

    Best of 363 orders, up to length 5:
      CA     -6.9868  wins
      CAACA  -7.2689  loses
      CACAA  -7.2689  loses
      CACAC  -7.4105  loses
      CACCA  -7.4105  loses

    Every game loses by itself, yet repeating CA wins.

    """
  check_games(text, "", CommandResult { stdout })
}
