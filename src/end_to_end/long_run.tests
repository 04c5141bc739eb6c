// What --long-run adds to the report and the picture, and which games it refuses.
import server/scenarios { CommandResult, run_command }
import ../main { check_games, saved, with_tool }

const parrondo: Str = embed "../../examples/parrondo.games"

test "an order that wins after the last turn can lose in the long run" with scenarios {
  stdout = """
    Expected fortune after 40 turns, starting from 0

    Each game alone:
      A  -0.4000  loses
      B  -0.8694  loses

    Best of 6 orders, up to length 2:
      AB   0.5235  wins
      A   -0.4000  loses
      B   -0.8694  loses
      BA  -1.3203  loses

    Every game loses by itself, yet repeating AB wins.

    Long-run gain per turn

    Each game alone:
      A  -0.0100  loses
      B  -0.0087  loses

    Leaders of 6 orders, up to length 2:
      AB  -0.0067  loses
      B   -0.0087  loses
      A   -0.0100  loses

    Share of turns under each rule:
      A: A1 1.0000
      B: B1 0.3836, B2 0.6164
      AB: A1 0.5000, B1 0.1898, B2 0.3102

    In the long run the leader is AB, which loses.

    """
  check_games(parrondo, "--length 2 --long-run", CommandResult { stdout })
}

test "the leader can overtake the best order" with scenarios {
  stdout = """
    Expected fortune after 4 turns, starting from 0

    Each game alone:
      A  -0.0400  loses
      B  -0.3930  loses

    Best of 62 orders, up to length 5:
      AB     0.6382  wins
      ABABA  0.6382  wins
      ABABB  0.6382  wins
      ABA    0.4600  wins
      ABAA   0.4600  wins

    Every game loses by itself, yet repeating AB wins.

    Long-run gain per turn

    Each game alone:
      A  -0.0100  loses
      B  -0.0087  loses

    Leaders of 62 orders, up to length 5:
      ABABB   0.0652  wins
      ABB     0.0574  wins
      ABBBB   0.0296  wins
      ABABA   0.0233  wins
      ABBAA   0.0201  wins
      AB     -0.0067  loses

    Share of turns under each rule:
      A: A1 1.0000
      B: B1 0.3836, B2 0.6164
      AB: A1 0.5000, B1 0.1898, B2 0.3102
      ABABB: A1 0.4000, B1 0.1729, B2 0.4271

    In the long run the leader is ABABB, which wins. It overtakes AB, which loses.

    """
  check_games(parrondo, "--turns 4 --long-run", CommandResult { stdout })
}

test "--exact gives the long run in fractions, and prints the leader's turns too" with scenarios {
  text = """
    game A
      always: win 1 at 1/2, else lose 1
    game B
      if fortune mod 3 = 0: win 1 at 1/10, else lose 1
      otherwise: win 1 at 3/4, else lose 1
    """
  stdout = """
    Order A, turn 1, game A: expected fortune 0
      -1  1/2  <- the player
       1  1/2

    Order B, turn 1, game B: expected fortune -4/5
      -1  9/10  <- the player
       1  1/10

    Order ABB, turn 1, game A: expected fortune 0
      -1  1/2  <- the player
       1  1/2

    Expected fortune after 1 turn, starting from 0

    Each game alone:
      A   0.0000  breaks even
      B  -0.8000  loses

    Best of 14 orders, up to length 3:
      A    0.0000  breaks even
      AB   0.0000  breaks even
      AAB  0.0000  breaks even
      ABA  0.0000  breaks even
      ABB  0.0000  breaks even

    No order that was tried wins. The best is A, which breaks even.

    Long-run gain per turn

    Each game alone:
      A  0  breaks even
      B  0  breaks even

    Leaders of 14 orders, up to length 3:
      ABB  2416/35601  wins
      AAB     32/1609  wins
      A             0  breaks even
      AB            0  breaks even
      B             0  breaks even

    Share of turns under each rule:
      A: A1 1
      B: B1 5/13, B2 8/13
      ABB: A1 1/3, B1 7270/35601, B2 5488/11867

    In the long run the leader is ABB, which wins. It overtakes A, which breaks even.

    """
  check_games(text, "--turns 1 --length 3 --exact --long-run", CommandResult { stdout })
}

test "the long run allows for ruts and cycles" with scenarios {
  text = """
    game R: two ruts
      if fortune mod 3 = 0: win 1 at 1/4, else lose 1
      if fortune mod 3 = 1: win 3
      otherwise: lose 3
    game C: a cycle
      if just won: lose 1
      if just lost: stay
      otherwise: win 3
    """
  stdout = """
    Order R, turn 1, game R: expected fortune -1/2
      -1  3/4  <- the player
       1  1/4

    Order C, turn 1, game C: expected fortune 3
      3  1  <- the player

    Expected fortune after 1 turn, starting from 0

    Each game alone:
      R  -0.5000  loses
      C   3.0000  wins

    Best of 2 orders, up to length 1:
      C   3.0000  wins
      R  -0.5000  loses

    Game C wins by itself, and no order that was tried beats it.

    Long-run gain per turn

    Each game alone:
      R  -3/2  loses
      C   2/3  wins

    Leaders of 2 orders, up to length 1:
      C   2/3  wins
      R  -3/2  loses

    Share of turns under each rule:
      R: R1 0, R2 1/4, R3 3/4
      C: C1 1/3, C2 1/3, C3 1/3

    In the long run the leader is C, which wins.

    """
  check_games(text, "--turns 1 --length 1 --exact --long-run", CommandResult { stdout })
}

test "a rotation with another long-run gain is listed" with scenarios {
  text = """
    start -3
    game E
      if fortune mod 2 = 0: win 1 at 3/4, else lose 1
      otherwise: win 1 at 1/10, else lose 1
    game O
      if fortune mod 2 = 1: win 1 at 3/4, else lose 1
      otherwise: win 1 at 1/10, else lose 1
    """
  stdout = """
    Expected fortune after 10 turns, starting from -3

    Each game alone:
      E  -4.5000  loses
      O  -4.5000  loses

    Best of 6 orders, up to length 2:
      OE    2.0000  wins
      E    -4.5000  loses
      O    -4.5000  loses
      EO  -11.0000  loses

    Every game loses by itself, yet repeating OE wins.

    Long-run gain per turn

    Each game alone:
      E  -0.1500  loses
      O  -0.1500  loses

    Leaders of 6 orders, up to length 2:
      OE   0.5000  wins
      E   -0.1500  loses
      O   -0.1500  loses
      EO  -0.8000  loses

    Share of turns under each rule:
      E: E1 0.5000, E2 0.5000
      O: O1 0.5000, O2 0.5000
      OE: E1 0.5000, E2 0.0000, O1 0.5000, O2 0.0000

    In the long run the leader is OE, which wins.

    """
  check_games(text, "--turns 10 --length 2 --long-run", CommandResult { stdout })
}

test "the long run can have 60 remainders, and a tiny loss still loses" with scenarios {
  text = """
    game A
      if fortune mod 4 = 0 and just lost: win 2 at 2/5, stay at 1/5, else lose 1
      if fortune mod 15 = 7: lose 2
      otherwise: win 1 at 1/2, else lose 1
    game B
      always: win 1 at 0.49999, else lose 1
    """
  stdout = """
    Expected fortune after 10 turns, starting from 0

    Each game alone:
      A   0.3167  wins
      B  -0.0002  loses

    Best of 2 orders, up to length 1:
      A   0.3167  wins
      B  -0.0002  loses

    Game A wins by itself, and no order that was tried beats it.

    Long-run gain per turn

    Each game alone:
      A  -0.0467  loses
      B  -0.0000  loses

    Leaders of 2 orders, up to length 1:
      B  -0.0000  loses
      A  -0.0467  loses

    Share of turns under each rule:
      A: A1 0.1136, A2 0.0461, A3 0.8403
      B: B1 1.0000

    In the long run the leader is B, which loses. It overtakes A, which loses.

    """
  check_games(text, "--turns 10 --length 1 --long-run", CommandResult { stdout })
}

test "the leader gets a tank only if it has none, and is marked either way" with scenarios {
  (options, tanks, verdict) = each(
    ("-t 4", 4, "is ABABB, which wins. It overtakes AB, which loses.<"),
    ("-t 4 -l 2", 3, "is AB, which loses.<"),
    ("-t 4 -l 1", 2, "is B, which loses. It overtakes A, which loses.<"),
  )
  with_tool(() => {
    expect run_command("--long-run {options}").exit_code == 0
    picture = saved("chance.svg")
    expect picture.count("<clipPath id=\"tank") == tanks
    expect picture.count(">long-run gain<") == tanks
    expect picture.count(">Long-run leader<") == 1
    expect picture.contains(">In the long run the leader {verdict}")
  })
}

test "--long-run refuses games that compare the fortune" with scenarios {
  text = """
    game A
      always: win 1 at 1/2, else lose 1
    game B
      if fortune mod 61 = 0: lose 1
      if just lost and fortune <= 0: stay
      otherwise: win 1 at 1/2, else lose 1
    game C
      if fortune = 5: stay
      otherwise: win 1
    """
  stderr = "chance: --long-run can't be used, since game B compares the fortune with a number\n"
  check_games(text, "--long-run", CommandResult { exit_code: 2, stderr })
}

test "--long-run refuses over 60 remainders" with scenarios {
  text = """
    game A
      if fortune mod 7 = 0: lose 1
      otherwise: win 1 at 3/5, else lose 1
    game B
      if fortune mod 9 = 0: lose 1
      otherwise: win 1 at 3/5, else lose 1
    """
  stderr = "chance: --long-run can't be used, since the `mod` numbers have a least common multiple over 60\n"
  check_games(text, "--long-run", CommandResult { exit_code: 2, stderr })
}

test "--long-run's refusal comes before a search's, and only with that option" with scenarios {
  with_tool(() => {
    scenarios.write_file(
      "games",
      "game A\nif fortune > 0: stay\notherwise: win 1\ngame B\nalways: stay",
    )
    expect run_command("games --length 20 --long-run").stderr.contains("game A compares")
    expect run_command("games --length 2").exit_code == 0
  })
}
