import ./plain_game { mover_wins, next_catalogs }
import ./samples {
  SmallCatalog, as_catalog, blue_tin, hide, is_solved_as_won, only, red_tin, red_wood, square,
}

test "one good is lost, two are won, and the square is lost" {
  expect not is_solved_as_won([[red_tin]])
  expect is_solved_as_won([[red_tin, blue_tin]])
  expect not is_solved_as_won([square])
}

test "two won departments can add up to a lost catalog" {
  expect not is_solved_as_won([[red_tin, blue_tin], [red_tin, red_wood]])
}

test "the winning move can be to leave a department unfinished" {
  var solver = Solver.new()
  expect solver.winning_moves([[red_tin, blue_tin], [red_tin, red_wood, blue_tin]]) == [
    only(1, :color(:red)),
    only(1, :material(:tin)),
    hide(1, :color(:blue)),
    hide(1, :material(:wood)),
  ]
}

test "the solver agrees with a plain search" (shelves: SmallCatalog) {
  catalog = as_catalog(shelves)
  var solver = Solver.new()
  expect solver.is_won(catalog) == mover_wins(catalog)
  expect Set.of(solver.winning_moves(catalog).map(move => after_move(catalog, move)))
    == Set.of(next_catalogs(catalog).filter(next => not mover_wins(next)))
}
