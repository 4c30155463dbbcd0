import ./catalog { Catalog, after_move, legal_moves }
import ./computer { Level }
import ./plain_game { mover_wins, outcomes }
import ./round { Player }
import ./samples { SmallCatalog, as_catalog, hide, only, square, three }

const only_red = only(0, :color(:red))

fn started(opponent: Opponent, player: Player, catalog: Catalog, seed: u64 = 1) -> Practice {
  Practice.new(opponent, none, Turn { player, before: catalog, move: only_red }, seed)
}

test "a person starts with the cursor on the given move, and nothing played" {
  (opponent, player) =
    each((Opponent.friend, Player.one), (:friend, :two), (:computer(:hard), :one))
  practice = started(opponent, player, [three, square])
  expect practice.cursor == only_red and practice.is_persons_turn()
  expect practice.round == Round.new([three, square], player)
}

test "the computer picks afresh, and can't be steered" {
  level = each(Level.all)
  var picks = Set<Move>()
  for seed in 0..20 {
    var practice = started(:computer(level), :two, [three], u64(seed))
    pick = practice.cursor
    practice.steer(:switch_mode)
    expect practice.cursor == pick and after_move([three], pick)[0].size == 1
    picks.add(pick)
  }

  expect picks.size > 1
}

test "the computer opens in the lead-in's department, and then follows the person" (seed: u64) {
  first: Size = each(1, 2)
  turn = Turn { player: :two, before: [square, three, three, square], move: only_red }
  var practice = Practice.new(:computer(:easy), only(first, :scale(:small)), turn, seed)
  expect practice.cursor.department == first

  practice.play_cursor()
  practice.cursor = only(3, :color(:red))
  practice.play_cursor()
  expect practice.cursor.department == 3
}

test "the hardest opponent takes a win that it's given" (seed: u64) {
  var practice = started(:computer(:hard), :one, [square, square], seed)
  practice.play_cursor()
  expect practice.round.to_move is :two
  expect not mover_wins(after_move(practice.round.catalog, practice.cursor))
}

test "an illegal move isn't played, and the cursor stops once there's no legal one" {
  var practice = started(:friend, :one, [square])
  practice.play_cursor()
  practice.play_cursor()
  expect practice.round.turns.size == 1 and practice.round.to_move is :two

  practice.steer(:toward(:down))
  practice.steer(:switch_mode)
  practice.play_cursor()
  practice.steer(:switch_mode)
  expect practice.round.winner() == :two and practice.cursor == hide(0, :material(:wood))
}

test "the favorite agrees with a plain search" (shelves: SmallCatalog, player: Player) {
  catalog = [three] + as_catalog(shelves).first_items(2)
  var practice = started(:friend, player, catalog)
  while legal_moves(practice.round.catalog).last() is some(move) {
    mover = practice.round.to_move
    expect practice.favorite()
      == if mover_wins(practice.round.catalog) { mover } else { mover.rival() }
    practice.cursor = move
    practice.play_cursor()
  }

  expect practice.favorite() is none
}

test "the hints are just the moves that win in a plain search" (shelves: SmallCatalog) {
  catalog = [three] + as_catalog(shelves).first_items(2)
  wins = outcomes(catalog).count(next => not mover_wins(next))
  var practice = started(:friend, :one, catalog), hinted = Set<Move>()
  for _ in 0..wins {
    practice.give_hint()
    expect practice.hint == :wins(practice.cursor, wins)
    expect not mover_wins(after_move(catalog, practice.cursor))
    hinted.add(practice.cursor)
  }

  practice.give_hint()
  expect hinted.size == wins and (practice.hint == :no_win) == (wins == 0)
}

test "that no move wins is still said after an illegal move is refused" {
  var practice = started(:friend, :one, [square])
  practice.steer(:toward(:up))
  practice.give_hint()
  practice.play_cursor()
  expect practice.round.turns.is_empty() and practice.hint == :no_win
}

test "the move with which the computer opened can't be taken back" {
  var practice = started(:computer(:hard), :two, [square, square, three])
  practice.take_back()
  practice.play_cursor()
  opened = practice.round
  practice.give_hint()
  practice.take_back()
  expect practice.round == opened and opened.turns.size == 1 and practice.hint == :no_win

  practice.cursor = only_red
  for _ in 0..each(1, 2) { practice.play_cursor() }
  expect practice.round != opened
  for _ in 0..2 {
    practice.take_back()
    expect practice.round == opened and practice.cursor == only_red and practice.hint is none
  }
}
