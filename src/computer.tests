import random
import ./deal { Stage, deal }
import ./goods { Good }
import ./plain_game { mover_wins, next_catalogs }
import ./round { Player, Round }
import ./samples { SmallCatalog, as_catalog, blue_tin, red_tin, red_wood, square }

fn catalog_after(level: Level, catalog: Catalog, seed: Int) -> Catalog? {
  var rng = random.new(seed)
  after_move(catalog, try choose_move(level, catalog, edit rng))
}

fn winner(opener: Level, second: Level, stage: Stage, seed: Int) -> Player? {
  var rng = random.new(seed)
  var round = Round.new(deal(stage, edit rng), :one)
  loop {
    level = if round.to_move is :one { opener } else { second }
    move = choose_move(level, round.catalog, edit rng) else return round.winner()
    expect round.play(move)
  }
}

test "every level plays a legal move if there is one" (
  level: Level,
  shelves: SmallCatalog,
  seed: Int,
) {
  catalog = as_catalog(shelves)
  match catalog_after(level, catalog, seed) {
    some(next) => expect next_catalogs(catalog).has(next)
    none => expect next_catalogs(catalog).is_empty()
  }
}

test "the hard level keeps a won position" (shelves: SmallCatalog, seed: Int) {
  catalog = as_catalog(shelves)
  if mover_wins(catalog) {
    expect catalog_after(:hard, catalog, seed) is some(next) and not mover_wins(next)
  }
}

test "every level ends the round when it can" {
  catalog: Catalog = [square + [Good { ..red_tin, color: :gold }]]
  expect catalog_after(each(Level.all), catalog, each(0..5)) is some([[_]])
}

test "in a lost position, the hard level doesn't hand over the last move" {
  three: List<Good> = [red_tin, red_wood, blue_tin]
  expect catalog_after(:hard, [three, three], each(0..10)) is some(next)
    and next.all(shelf => shelf.size >= 2)
}

test "the hard level wins every round that it opens" {
  expect winner(:hard, each(Level.all), each(Stage.all), 1) == :one
}

test "each level beats the one below it more often than not, even moving second" {
  (weaker, stronger) = each((Level.easy, Level.medium), (Level.medium, Level.hard))
  var wins = 0
  for seed in 0..20 {
    if winner(weaker, stronger, :second, seed) == :two { wins += 1 }
  }

  expect wins > 10
}
