import random
import ./catalog { legal_moves }
import ./computer { choose_move }

// Both sides play perfectly, so whoever opened the round wins it.
fn Duel.play_out(edit self, edit rng: Rng) {
  while choose_move(:hard, @round.catalog, none, edit rng) is some(move) { expect @play(move) }
}

test "later rounds have more departments, and three wins end the match" {
  var rng = random.new(1)
  var duel = Duel.new(1), seen = List<(Player, Int)>()
  for number in 1..=5 {
    expect duel.round_number() == number and duel.champion() is none
    seen.push((duel.round.to_move, duel.round.catalog.size))
    duel.play_out(edit rng)
    duel.start_next_round(duel.round.to_move)
  }

  expect seen
    == [(Player.one, 1), (Player.two, 2), (Player.one, 3), (Player.two, 3), (Player.one, 4)]
  expect duel.round_number() == 5 and duel.champion() == :one
  expect duel.score(:one) == 3 and duel.score(:two) == 2
}

test "a round can't be skipped" {
  var duel = Duel.new(1)
  before = duel
  duel.start_next_round(:two)
  expect duel.round == before.round and duel.round_number() == 1
}

test "the next catalog doesn't depend on how the round was played" {
  var quick = Duel.new(1), slow = Duel.new(1), rng = random.new(1)
  slow.play_out(edit rng)
  while legal_moves(quick.round.catalog).first() is some(move) { expect quick.play(move) }
  expect quick.round.turns != slow.round.turns

  quick.start_next_round(:one)
  slow.start_next_round(:one)
  expect quick.round == slow.round
}
