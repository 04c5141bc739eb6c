import ./lessons

fn changes(outcomes: Str, seed: Int, turns: Size) -> List<Int> {
  game = lessons.parse("game A\nalways: {outcomes}").games[0]
  var player = Player.new(0, seed)
  List.filled_by(turns, _ => {
    before = player.state.fortune
    player.play(game)
    player.state.fortune - before
  })
}

test "an outcome with no chance never happens, wherever it's listed" (seed: Int) {
  outcomes = "win 9 at 0, win 1 at 1/2, lose 9 at 0, lose 1 at 1/2, else stay"
  expect changes(outcomes, seed, 20).all(change => change.abs() == 1)
}

test "a seed always gives the same player, and another seed gives another" {
  coin = "win 1 at 1/2, else lose 1"
  expect changes(coin, 1, 50) == changes(coin, 1, 50)
  expect changes(coin, 1, 50) != changes(coin, 2, 50)
}

// A teacher may have noted a seed, so a change to how luck is drawn shouldn't pass unnoticed.
expect changes("win 2 at 1/3, stay at 1/5, else lose 1", 1, 12)
  == [0, -1, 2, 0, 2, 2, 0, -1, 2, 2, 2, 0]

// Powers of two and their neighbors are where a wrong number of bits would show. The margin is over
// four standard deviations.
test "every ticket is drawn equally often" {
  limit = each(1, 2, 3, 4, 5, 255, 256, 257)
  var luck = random.new(3), counts = List.filled(limit, 0)
  for _ in 0..limit * 200 {
    ticket = draw_below(edit luck, Nat.from_u64(u64(limit))).to_u64() else panic("it's small")
    counts[Int(ticket)] += 1
  }

  expect counts.all(count => (count - 200).abs() < 65)
}

// The margins are over four standard deviations.
test "outcomes come up as often as their chances say" {
  third = each("1/3", "0.333333333333333333333333333333")
  seen = changes("win 1 at {third}, stay at 1/2, else lose 1", 7, 6000)
  expect (seen.count(change => change == 1) - 2000).abs() < 160
  expect (seen.count(change => change == 0) - 3000).abs() < 160
}

// Returns none if the player can't have that result.
fn given_change(outcomes: Str, given: LastResult) -> Int? {
  game = lessons.parse("game A\nalways: {outcomes}").games[0]
  Player.new(0, 1).following(game, given)?.state.fortune
}

test "a given result takes the smallest prize or loss, however unlikely" {
  outcomes =
    "win 5 at 1/4, win 2 at 1/1000, lose 6 at 1/4, lose 3 at 1/1000, stay at 1%, else win 7"
  expect LastResult.all.map(given => given_change(outcomes, given)) == [2, -3, 0]
}

test "an amount with no chance isn't the smallest" {
  outcomes = "win 1 at 0, win 4 at 1/2, lose 5 at 1/2, else lose 1"
  expect given_change(outcomes, :won) == 4 and given_change(outcomes, :lost) == -5
}

test "a result can't be given if the rule leaves it out, or gives it no chance" {
  expect given_change(each("win 1 at 1/2, else lose 1", "win 1 at 1, else stay"), :neither) is none
  expect given_change(each("lose 1", "win 1 at 0, else stay"), :won) is none
  expect given_change(each("stay", "lose 1 at 0%, else win 1"), :lost) is none
}
