import random
import ./catalog { legal_moves }
import ./computer { choose_move }

// Both sides play perfectly, so whoever opened the round wins it.
fn Series.play_out(edit self, edit rng: Rng) {
  while choose_move(:hard, @round.catalog, none, edit rng) is some(move) { expect @play(move) }
}

test "later rounds have more departments, and three wins end the match" {
  var rng = random.new(1)
  var series = Series.new(1), seen = List<(Player, Int)>()
  for number in 1..=5 {
    expect series.round_number() == number and series.champion() is none
    seen.push((series.round.to_move, series.round.catalog.size))
    series.play_out(edit rng)
    series.start_next_round(series.round.to_move)
  }

  expect seen
    == [(Player.one, 1), (Player.two, 2), (Player.one, 3), (Player.two, 3), (Player.one, 4)]
  expect series.round_number() == 5 and series.champion() == :one
  expect series.score(:one) == 3 and series.score(:two) == 2
}

test "a round can't be skipped" {
  var series = Series.new(1)
  before = series
  series.start_next_round(:two)
  expect series.round == before.round and series.round_number() == 1
}

test "the next catalog doesn't depend on how the round was played" {
  var quick = Series.new(1), slow = Series.new(1), rng = random.new(1)
  slow.play_out(edit rng)
  while legal_moves(quick.round.catalog).first() is some(move) { expect quick.play(move) }
  expect quick.round.turns != slow.round.turns

  quick.start_next_round(:one)
  slow.start_next_round(:one)
  expect quick.round == slow.round
}
