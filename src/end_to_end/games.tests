// The file of games, and what's refused as a mistake or a bad option.
import server/scenarios { CommandResult, run_command }
import ../main { check_games, with_tool }

test "games may stop at a fortune" with scenarios {
  text = """
    # The player stops when ruined, or on reaching 8.
    start 3
    game T: timid play
      if fortune <= 0: stay
      if fortune >= 8: stay
      otherwise: win 1 at 18/38, else lose 1
    game B: bold play
      if fortune < 1: stay
      if fortune > 7: stay
      if fortune = 1: win 1 at 18/38, else lose 1
      otherwise: win 2 at 18/38, else lose 2
    """
  stdout = """
    Expected fortune after 12 turns, starting from 3

    Each game alone:
      T  2.5345  loses
      B  2.5551  loses

    Best of 14 orders, up to length 3:
      BBT  2.5767  loses
      BTB  2.5750  loses
      BT   2.5724  loses
      TBB  2.5622  loses
      TBT  2.5622  loses

    No order that was tried wins. The best is BBT, which loses.

    """
  check_games(text, "--turns 12 --length 3", CommandResult { stdout })
}

test "games may have over 60 remainders, unless there's --long-run" with scenarios {
  text = """
    start -8
    game A
      if fortune mod 7 = 6: win 2 at 3/4, else lose 1
      otherwise: win 1 at 2/5, else lose 1
    game B
      if fortune mod 9 = 3 and just won: win 5 at 1/2, else stay
      otherwise: win 1 at 2/5, else lose 1
    """
  stdout = """
    Expected fortune after 10 turns, starting from -8

    Each game alone:
      A  -7.0066  wins
      B  -8.9714  loses

    Best of 14 orders, up to length 3:
      AB   -3.7421  wins
      ABA  -4.2730  wins
      ABB  -5.2332  wins
      AAB  -6.5325  wins
      BAA  -6.8937  wins

    Repeating AB wins, and beats every game by itself.

    """
  check_games(text, "--turns 10 --length 3", CommandResult { stdout })
}

test "the last result carries from one game to the next, and a stay clears it" with scenarios {
  text = """
    game A
      if just lost: win 3 at 1/2, else stay
      otherwise: win 1 at 1/4, else lose 1
    game B
      if just won: win 4 at 1/2, else lose 1
      otherwise: lose 1
    """
  stdout = """
    Expected fortune after 6 turns, starting from 0

    Each game alone:
      A   1.7402  wins
      B  -6.0000  loses

    Best of 6 orders, up to length 2:
      BA   2.9063  wins
      A    1.7402  wins
      AB   1.6816  wins
      B   -6.0000  loses

    Repeating BA wins, and beats every game by itself.

    """
  check_games(text, "--turns 6 --length 2", CommandResult { stdout })
}

test "a description may begin like a rule, or have a colon" with scenarios {
  text = """
    game A: always a loser
      always: win 1 at 18/38, else lose 1
    game B: odds: 2 to 1
      always: win 2 at 12/38, else lose 1
    game C: iffy: a corner
      always: win 8 at 4/38, else lose 1
    game D: if you dare
      always: win 35 at 1/38, else lose 1
    """
  stdout = """
    Expected fortune after 40 turns, starting from 0

    Each game alone:
      A  -2.1053  loses
      B  -2.1053  loses
      C  -2.1053  loses
      D  -2.1053  loses

    Best of 4 orders, up to length 1:
      A  -2.1053  loses
      B  -2.1053  loses
      C  -2.1053  loses
      D  -2.1053  loses

    No order that was tried wins. The best is A, which loses.

    """
  check_games(text, "--length 1", CommandResult { stdout })
}

test "bad input is refused" with scenarios {
  with_tool(() => {
    expect run_command("broken") == CommandResult {
      exit_code: 1,
      stderr: "chance: broken:2: the chances add up to 1/2, and not to 1\n",
    }

    expect run_command("x")
      == CommandResult { exit_code: 2, stderr: "chance: \"x\": no such file or folder\n" }
    expect run_command("--turns 0").exit_code == 2
    expect run_command("--length 0").exit_code == 2
    expect run_command("--length 19").stderr
      == "chance: that's over 1,000,000 orders: choose a smaller --length\n"
  })
}

test "chances that fall short of one are refused" with scenarios {
  stderr = "chance: games:2: the chances add up to 5/6, and not to 1\n"
  text = "game A\n  always: win 1 at 1/2, lose 1 at 1/3\n"
  check_games(text, "", CommandResult { exit_code: 1, stderr })
}

test "a rule on a game's first line is refused" with scenarios {
  (text, line_number) = each(
    (
      """
        game A
          always: win 1 at 49.5%, else lose 1
        game B: if fortune mod 3 = 0: win 1 at 0.095, else lose 1
          otherwise: win 1 at 74.5%, else lose 1
        """,
      3,
    ),
    ("game A: always: win 1 at 1/2, else lose 1\n  always: lose 1\n", 1),
  )
  stderr =
    "chance: games:{line_number}: this description reads as a rule, which needs a line of its own\n"
  check_games(text, "", CommandResult { exit_code: 1, stderr })
}
