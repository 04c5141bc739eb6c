# Chance poured like water

Define a few betting games, and this command finds the repeating order of them with the highest
expected fortune. It then saves an animated SVG in which probability pours between fortunes turn by
turn, for that order and for each game alone. A rubber duck hops on top as one sample player.

    stet build                                   # writes tmp/main
    tmp/main                                     # Parrondo's games, saved as chance.svg
    tmp/main examples/streaks.games --out streaks.svg --turns 30 --length 6 --seed 7
    tmp/main --turns 3 --exact                   # also prints every fraction of every turn
    tmp/main --turns 4 --long-run                # also says what wins in the end
    tmp/main --duck WWLW                         # the duck acts out the class's first four turns

Open the SVG in a browser. A viewer that can't animate shows the last turn. By default there are 40
turns, and orders of up to 5 games, so the first run ends with:

    Every game loses by itself, yet repeating ABABB wins.

`--out` may name a pipe. If it leads to standard output, as `/dev/stdout` does, the report goes to
standard error. An ordinary file with something in it is replaced only if it begins with `<svg`, as
the pictures do. Any other is refused as a bad option, and that goes for chance.svg too. That
refusal comes before the search, and so does the report of a missing folder, or of an `--out` that's
itself a folder.

## Writing games

    # A line that begins with # is a comment. The start is 0 if you leave it out.
    start 0

    game A: a description, which is optional
      always: win 1 at 49.5%, else lose 1

    game B
      if fortune mod 3 = 0: win 1 at 0.095, else lose 1
      if just lost and fortune < 0: win 2 at 1/4, stay at 1/4, lose 1 at 1/2
      otherwise: win 1 at 74.5%, else lose 1

- A game's name is one capital letter. The first rule that fits is used, and the last has to be
  `otherwise` or `always`.
- A rule needs a line of its own. So a description is refused if it has a colon, and its first word
  before that is `if`, `always` or `otherwise`. `always a loser` and `odds: 2 to 1` are fine.
- A condition is `just won`, `just lost`, `fortune mod M = R`, or `fortune` compared with a number
  by `<`, `<=`, `=`, `>=` or `>`. Put spaces between the words, and join conditions with `and`.
- An outcome is `win N`, `lose N` or `stay`. A rule's chances have to add up to exactly one. `else`
  takes what's left, and a rule with one outcome needs no chance.

The command exits with 1 for a mistake in the games, 2 for a bad option, a file that can't be read
or games that `--long-run` refuses, and 3 if it can't write its output.

Exact fractions grow with every turn. Parrondo's games take well under a second by default, about
1 s with `--length 14`, 20 s with `--length 18`, and 5 s with `--turns 1000 --length 3`, whose
picture is 16 MB.

A tank keeps every possible fortune, so many different prizes cost far more. A lottery with six
outcomes can take 1 s for 20 turns, but a minute and 7 GB for the default 40. The orders that get no
tank are still quick to judge, so long as the file is one that `--long-run` would accept (see
below). Three lotteries with two to four outcomes each take half a second by default. In any other
file, every order keeps every fortune, and such lotteries take minutes.

## Tossing for the duck
Have the class play a few turns, and give the results to `--duck`, as in `--duck WWLSW`. Each
capital letter is one turn, from the first: `W` for a win, `L` for a loss and `S` for staying.

- The duck wins or loses what that turn's rule pays. Of several prizes or losses, it takes the
  smallest that has a chance. The result counts for `just won` and `just lost` like any other.
- Every tank's duck follows the same letters, and so does `<- the player` under `--exact`. After the
  last letter, it plays on from where it stands, with luck from `--seed`.
- The letters change no probability, expected fortune, ranking or long-run gain. The view widens to
  keep the duck in it, so after a rare run each column may hold more fortunes. The footnote says
  how many turns were given.

An empty list, an unknown letter or more letters than turns is a bad option. So is a letter that has
no chance in any one tank, even if the others could follow it, since the duck never makes an
impossible move. Parrondo's games never stay, for example, so they refuse an `S`. The message names
the turn, the order and the game.

## The long run
"Best" and "wins" speak of the last turn. With `--length 2`, repeating AB wins after 40 turns, yet
it loses 0.0067 a turn in the end. `--long-run` adds that to the report and the picture.

- An order's **long-run gain** is the limit of its expected gain from the start, divided by the
  number of turns. Games may cycle, or luck may trap the player in one of several ruts, and then
  each counts by its chance.
- The **leader** is the order with the highest long-run gain. The report lists the first five, and
  then the best order. It leaves out a rotation, such as BBA of ABB, that has the same gain as a
  higher one.
- A rule's **share** is the part of the turns that use it in the long run. B2 is B's second rule.

Gains and shares are exact, and `--exact` prints them as fractions, along with the leader's turns.
In the picture, the leader gets a tank and a curve, and every tank shows its long-run gain.

The games may see only the last result and the fortune's remainder. So `--long-run` refuses a file
that compares the fortune by `<`, `<=`, `=`, `>=` or `>`, or whose `mod` numbers have a least common
multiple over 60.

The time that it adds doesn't depend on `--turns`. These are for two games, on four cores:

| Games | `--length` | Time added |
|-|-|-|
| Parrondo's | 5 | under 0.1 s |
| Parrondo's | 18, the most allowed | 4 s, and 600 MB in all |
| Parrondo's with `mod 60` | 5 | 0.1 s |
| Parrondo's with `mod 60` | 14 | a minute |
| `mod 60`, `just won` and `just lost`, with stakes of 1 or 2 | 5 | 1 s |
| The same | 8 | 20 s |
| The same, with 121 rules in each game | 5 | 15 s |
| `mod 60`, `just won` and `just lost`, with five outcomes a rule and stakes up to 29 | 5 | 30 s |

At `mod 60`, each step in `--length` takes two to four times as long, so the longest searches would
take hours or days. They aren't refused. Chances with many digits take longer too.

## What's proved
The claims measure the program against two definitions that it never runs. src/notation.stet says
what a file of games means, and src/paths.stet lists every way that an order's turns could go.

- If a file is accepted, the games are the ones that it spells: the same start, the same rules in
  the same order, and exactly the conditions, stakes and chances that were written. No game's first
  line hides a rule, by going on with the word `if`, `always` or `otherwise` and then a colon.
- A turn uses the first rule that fits the player's fortune and last result.
- After every turn, the table of fortunes has each possible fortune once, in order, and no other.
  Each has exactly the probability that comes of playing the order's games in turn from the start,
  and these add up to one. The expected fortune is their exact average.
- Every order up to the chosen length is tried, and is judged by its expected fortune after the last
  turn. No order beats the one that's called best, and no shorter order ties with it.
- An order "wins" if its expected fortune ends above the start, and "loses" if it ends below.
- The duck sets out from the start, and only makes moves that have a chance above zero, whether by
  luck or by `--duck`. Its fortune is always one that's in the turn's table.
- `--duck`'s letters are read as written. If they're accepted, the duck has each letter's result,
  and takes the smallest such prize or loss that can happen.
- The letters change no table of fortunes, and no expected fortune.
- No order that's tried has a higher long-run gain than the leader, which is one of them. The next
  section says how those gains are known to be right.
- No search begins until a check of the output has passed, and the picture's file is checked again
  when it's saved. What that check refuses is only tested.

The proofs cover runs that finish, and don't rule out a crash or running out of memory. They begin
at the file's text and end at exact fractions, before those become text or the picture's floats.

## What's checked as it runs
- That each rule's chances add up to one is checked whenever a file is read.
- Reducing a fraction, and giving a game's chances one denominator, rely on the library's greatest
  common divisor, which isn't proved. Each of those divisions is checked to leave no remainder, so a
  fault there would stop the program, and wouldn't change a probability.
- Every long-run gain is checked against the games, for one turn from each remainder, last result
  and place in the order. It's proved that a gain that passes is exactly the limit: however many
  turns are played, the expected gain stays within a fixed amount of the long-run gain times the
  number of turns. One that failed would stop the program. That none fails is only tested.
- That an order's shares add up to one, and weight its rules' average winnings to its long-run gain,
  is checked whenever they're printed.

## What's only tested
- That a valid file is accepted, which mistakes are refused, the options, and reading and saving.
- That the search is quick for a file that `--long-run` would accept, whatever its prizes.
- Ties between orders of one length, and the choice of verdict.
- That the ranking runs from best to worst, and begins with the order that's called best.
- That each share is the limit for its own rule, the list of leaders and its ties, and which files
  `--long-run` refuses. test/long_run.py works out the gains and shares by another method.
- That `--duck` is refused if some tank's duck can't follow it, and not otherwise.
- That every tank's duck is given the letters, and is the player that `--exact` marks.
- That the letters leave the rankings and long-run gains alone. The code for those never sees them.
- That a seed always gives the same player, and that outcomes come up as often as they should.
- Writing the numbers out, and all of the picture. test/reference.py, which needs Python 3.10 or
  later, runs the built program on over two hundred lessons, half of them with `--long-run`, and
  compares it with a model that uses Python's fractions. It checks everything that's printed. It
  then plays the SVG, and after every turn measures the water, the jets, the duck, the wedge and the
  chart against the picture's own axes. Some of the lessons have several fortunes to a column.
  test/duck.py does the same for over a hundred runs with `--duck`, including very rare ones.
- That every game's letter in the chart is in the clear and tied to its curve, for up to 26 games,
  both during and after each turn.
- That the animation runs in a browser, with no words written over others. test/browser.py needs
  `chromium` on the PATH, and no other browser is tried.

Other motion within a turn or a zoom has only a few spot checks.
