import ./samples { blue_tin, hide, only, red_tin, red_wood, square }

test "players take turns, and whoever has no legal filter loses" {
  var round = Round.new([square], :one)
  expect round.play(only(0, :color(:red)))
  expect round.catalog == [[red_tin, red_wood]] and round.to_move == :two
  expect round.winner() is none

  expect round.play(hide(0, :material(:wood)))
  expect round.catalog == [[red_tin]] and round.winner() == :two
  expect round.turns.map(turn => turn.player) == [Player.one, Player.two]
}

test "an illegal move changes nothing" {
  var round = Round.new([square], :one)
  move = each(only(0, :color(:gold)), only(0, :scale(:small)), only(1, :color(:red)))
  expect not round.play(move)
  expect round == Round.new([square], :one)
}

test "a round goes on while any department has a legal filter" {
  var round = Round.new([[red_tin, blue_tin], [red_tin, red_wood]], :two)
  expect round.play(only(0, :color(:blue)))
  expect round.catalog == [[blue_tin], [red_tin, red_wood]] and round.winner() is none

  expect round.play(only(1, :material(:tin)))
  expect round.winner() == :one
}
