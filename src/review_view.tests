import ./review { losing_turn }
import ./screens { goods_marked, listing }
import ./seat { Seat, right, up }
import ./shop { filter_name }
import ./solver { Solver }

test "after a round, b goes back to the move that lost it, and shows what would have won" {
  var seat = Seat.against(:computer(:hard))
  ending = seat.finish_round()
  round = seat.game().duel.round
  at = losing_turn(round) else panic("the opener always has a win")
  expect ending.contains("Head Buyer won the round! Move {at + 1} lost it")
  expect ending.contains("keeps 1, removes")

  mistake = seat.press("b")
  expect mistake.lines()
    .any(line => line.contains("▸ {at + 1}.  You") and line.contains("lost the round"))
  expect goods_marked(mistake, "●") == listing(0, round.turns[at + 1].before[0])

  var solver = Solver.new()
  better = solver.winning_moves(round.turns[at].before)[0]
  alternative = seat.press(right)
  expect alternative.contains("Instead, {move_name(better)} wins")
  expect alternative.contains("Kitchen, {filter_name(better.filter)}: keeps")
  expect seat.game().duel.round == round
}

test "every move of a long round can be browsed" {
  var seat = Seat.against(:friend)
  for _ in 0..2 {
    _ = seat.finish_round()
    _ = seat.press("n")
  }

  var screen = seat.finish_round()
  turns = seat.game().duel.round.turns
  expect turns.size > 4
  for at, turn in reverse turns {
    expect screen.lines()
      .any(line => line.contains("▸ {at + 1}.") and line.contains(move_name(turn.move)))
    screen = seat.press(up)
  }
}
