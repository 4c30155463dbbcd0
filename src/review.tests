import ./catalog { Catalog, legal_moves }
import ./goods { Color, Good }
import ./plain_game { mover_wins, outcomes }
import ./samples { SmallCatalog, as_catalog, hide, only, red_tin, red_wood, square, three }

fn played(catalog: Catalog, moves: [Move]) -> Round {
  var round = Round.new(catalog, :one)
  for move in moves { expect round.play(move) }
  round
}

fn verdicts(round: Round) -> List<Verdict> { Review.new(round).notes.map(note => note.verdict) }

test "the move that let a win go lost the round" {
  round = played([three], [only(0, :color(:red)), only(0, :material(:tin))])
  expect find_losing_turn(round) == 0
  expect verdicts(round) == [Verdict.lost_the_round, Verdict.kept_the_win]
}

test "no move is blamed if the loser never had a win" {
  round = played([square], [only(0, :color(:red)), only(0, :material(:tin))])
  expect find_losing_turn(round) is none
  expect verdicts(round) == [Verdict.had_no_win, Verdict.kept_the_win]
}

test "a mistake that the other player returned isn't the one that lost" {
  row = Color.all.map(color => Good { ..red_tin, color })
  round = played(
    [row + [red_wood]],
    [
      hide(0, :material(:wood)),
      hide(0, :color(:red)),
      hide(0, :color(:blue)),
      hide(0, :color(:green)),
    ],
  )
  expect verdicts(round)
    == [Verdict.missed_a_win, Verdict.missed_a_win, Verdict.lost_the_round, Verdict.kept_the_win]
}

test "browsing stops at the ends, and the alternatives come back to the move that was played" {
  var review = Review.new(played([three], [only(0, :color(:red)), only(0, :material(:tin))]))
  review.browse(1)
  expect review.browsed_at == 1
  review.browse(-5)
  expect review.browsed_at == 0 and review.alternative_move() is none

  review.cycle_alternative(1)
  expect review.alternative_move() == only(0, :color(:blue))
  review.cycle_alternative(-1)
  expect review.alternative_move() is none
  review.cycle_alternative(-1)
  expect review.alternative_move() == hide(0, :material(:tin))

  review.browse(1)
  review.go_to_losing_turn()
  expect review.browsed_at == 0 and review.alternative_move() is none
}

test "the verdicts agree with a plain search" (shelves: SmallCatalog, choices: [u8; 9]) {
  var round = Round.new(as_catalog(shelves), :one), was_won = List<Bool>()
  for choice in choices {
    moves = legal_moves(round.catalog)
    if moves.is_empty() { break }
    was_won.push(mover_wins(round.catalog))
    expect round.play(moves[choice % moves.size])
  }

  if was_won.is_empty() { return }
  was_won.push(false)
  for at, verdict in verdicts(round) {
    is_handed_over = was_won[at] and was_won[at + 1]
    is_last_mistake = every later in at + 2..was_won.size {
      not (was_won[later - 1] and was_won[later])
    }

    expect (verdict is :had_no_win) == not was_won[at]
    expect (verdict is :kept_the_win) == not was_won[at + 1]
    expect (verdict is :lost_the_round) == (is_handed_over and is_last_mistake)
  }
}

test "the counts of winning moves agree with a plain search" (
  shelves: SmallCatalog,
  choices: [u8; 9],
) {
  var round = Round.new(as_catalog(shelves), :one), counts = List<Int>()
  for choice in choices {
    moves = legal_moves(round.catalog)
    if moves.is_empty() { break }
    counts.push(outcomes(round.catalog).count(next => not mover_wins(next)))
    expect round.play(moves[choice % moves.size])
  }

  if counts.is_empty() { return }
  expect Review.new(round).notes.map(note => Int(note.winning_moves.size)) == counts
}
