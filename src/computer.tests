import random
import ./deal { Stage, deal }
import ./goods { Good }
import ./plain_game { mover_wins, next_catalogs, outcomes }
import ./round { Player, Round }
import ./samples { SmallCatalog, as_catalog, blue_tin, is_solved_as_won, red_tin, square, three }

fn catalog_after(level: Level, catalog: Catalog, seed: Int, preferred: Size? = none) -> Catalog? {
  var rng = random.new(seed)
  after_move(catalog, try choose_move(level, catalog, preferred, edit rng))
}

fn winner(opener: Level, second: Level, stage: Stage, seed: Int) -> Player? {
  var rng = random.new(seed)
  var round = Round.new(deal(stage, edit rng), :one)
  loop {
    level = if round.to_move is :one { opener } else { second }
    move = choose_move(level, round.catalog, round.last_department(), edit rng)
      else return round.winner()
    expect round.play(move)
  }
}

test "every level plays a legal move if there is one" (
  level: Level,
  shelves: SmallCatalog,
  seed: Int,
) {
  catalog = as_catalog(shelves)
  match catalog_after(level, catalog, seed) {
    some(next) => expect next_catalogs(catalog).has(next)
    none => expect next_catalogs(catalog).is_empty()
  }
}

test "the hard level keeps a won position" (shelves: SmallCatalog, seed: Int) {
  catalog = as_catalog(shelves)
  if mover_wins(catalog) {
    expect catalog_after(:hard, catalog, seed) is some(next) and not mover_wins(next)
  }
}

test "every level ends the round when it can" {
  catalog: Catalog = [square + [Good { ..red_tin, color: :gold }]]
  expect catalog_after(each(Level.all), catalog, each(0..5)) is some([[_]])
}

test "in a lost position, the hard level doesn't hand over the last move" {
  expect catalog_after(:hard, [three, three], each(0..10)) is some(next)
    and next.all(shelf => shelf.size >= 2)
}

test "when any move lets the round be ended, the hard level still leaves room for a mistake" {
  shelf: List<Good> = [
    Good { color: :red, material: :tin, scale: :medium, purpose: :work },
    Good { color: :red, material: :tin, scale: :medium, purpose: :display },
    Good { color: :green, material: :wood, scale: :medium, purpose: :work },
    Good { color: :green, material: :wood, scale: :small, purpose: :display },
    Good { color: :green, material: :tin, scale: :small, purpose: :display },
  ]

  // Every reply wins against two goods, and only half of them against three.
  expect catalog_after(:hard, [shelf], each(0..10)) is some([[_, _, _]])
}

test "the hard level wins every round that it opens" {
  expect winner(:hard, each(Level.all), each(Stage.all), 1) == :one
}

test "each level beats the one below it more often than not, even moving second" {
  (weaker, stronger) = each((Level.easy, Level.medium), (Level.medium, Level.hard))
  var wins = 0
  for seed in 0..20 {
    if winner(weaker, stronger, :second, seed) == :two { wins += 1 }
  }

  expect wins > 10
}

// The catalogs that a level may leave, from the words of README.md and NOTES.md, and by the plain
// search alone.
fn plain_choices(level: Level, catalog: Catalog, preferred: Size?) -> List<Catalog> {
  options = next_catalogs(catalog)
  endings = options.filter(next => next_catalogs(next).is_empty())
  if not endings.is_empty() { return endings }
  if level is :easy { return plain_answers(catalog, preferred, options) }

  safe = options.filter(next => next_catalogs(next).all(last => not next_catalogs(last).is_empty()))
  careful = if safe.is_empty() { options } else { safe }
  if level is :medium and catalog.sum(shelf => shelf.size) > 10 {
    return plain_answers(catalog, preferred, careful)
  }

  winning = options.filter(next => not mover_wins(next))
  if not winning.is_empty() { return plain_answers(catalog, preferred, winning) }

  answers = plain_answers(catalog, preferred, careful)
  lowest = answers.map(next => plain_share(next)).min()
  answers.filter(next => plain_share(next) == lowest)
}

// The options that narrow the preferred department's shelf, or all of them if none does.
fn plain_answers(catalog: Catalog, preferred: Size?, options: List<Catalog>) -> List<Catalog> {
  at = preferred else return options
  if options.all(next => next[at] == catalog[at]) { return options }
  options.filter(next => next[at] != catalog[at])
}

// Each department that the other player may just have played in, and none.
fn preferences(catalog: Catalog) -> List<Size?> {
  List.filled_by(catalog.size + 1, at => if at < catalog.size { Size.of(at) } else { none })
}

fn plain_share(catalog: Catalog) -> F64 {
  replies = outcomes(catalog)
  F64(replies.count(next => not mover_wins(next))) / F64(replies.size)
}

fn choices(level: Level, catalog: Catalog, preferred: Size? = none) -> Set<Catalog> {
  Set.of(candidates(level, catalog, preferred).map(move => after_move(catalog, move)))
}

fn expect_plain_choices(level: Level, catalog: Catalog) {
  for preferred in preferences(catalog) {
    expect choices(level, catalog, preferred) == Set.of(plain_choices(level, catalog, preferred))
  }
}

// Draws positions with this many goods in each department, until one is as a test wants it.
fn position_where(sizes: [Size], is_wanted: fn(Catalog) -> Bool) -> Catalog {
  var rng = random.new(1)
  stock = deal(:first, edit rng)[0]
  for _ in 0..2000 {
    catalog = sizes.map(size => rng.sample(stock, size))
    if is_wanted(catalog) { return catalog }
  }

  panic("no such position was found")
}

const shapes: List<List<Size>> = [[6], [8], [10], [11], [4, 4], [5, 5], [6, 5], [4, 3, 2]]

test "each level chooses among just the moves that its rules allow, won or lost" {
  set_time_limit(120s)
  (sizes, is_won) = (each(shapes), each(true, false))
  catalog = position_where(sizes, found => is_solved_as_won(found) == is_won)
  for level in Level.all { expect_plain_choices(level, catalog) }
}

test "each level follows its rules on odd catalogs too" (level: Level, shelves: SmallCatalog) {
  expect_plain_choices(level, as_catalog(shelves))
}

test "the medium level plays perfectly with 10 goods, and can slip with 11" {
  goods: Size = each(10, 11)
  trap = position_where([5, goods - 5], found => {
    careful = careful_moves(found)
    is_solved_as_won(found) and careful.any(move => is_solved_as_won(after_move(found, move)))
  })

  expect choices(:medium, trap).any(next => is_solved_as_won(next)) == (goods == 11)
}

test "a level plays each of the moves that it finds equally good, and no other" {
  (level, catalog) = (each(Level.all), position_where([4, 3], found => is_solved_as_won(found)))
  preferred = each(preferences(catalog))
  played =
    Set.of(List.filled_by(200, seed => catalog_after(level, catalog, seed, preferred) else catalog))
  expect played == Set.of(plain_choices(level, catalog, preferred))
}

fn departments(level: Level, catalog: Catalog, preferred: Size?) -> List<Size> {
  Set.of(candidates(level, catalog, preferred).map(move => move.department)).keys()
}

test "with one department, the preference changes no choice" (level: Level, shelves: SmallCatalog) {
  catalog = as_catalog(shelves).first_items(1).map(shelf => copy shelf)
  expect candidates(level, catalog, 0) == candidates(level, catalog, none)
}

test "every level leaves a finished department, and then chooses as if it preferred none" {
  (level, catalog): (Level, Catalog) = (each(Level.all), [[red_tin], square, each(three, square)])
  expect candidates(level, catalog, 0) == candidates(level, catalog, none)
}

test "a level that plays perfectly leaves a department to keep its win" {
  catalog: Catalog = [square, three]
  expect departments(each(Level.medium, Level.hard), catalog, 0) == [1]
  expect departments(:easy, catalog, 0) == [0]
}

test "a careful level leaves a department so as not to lose on the next move" {
  // There are too many goods here for the medium level to play perfectly.
  catalog: Catalog = [[red_tin, blue_tin], three + List.filled(8, red_tin)]
  expect departments(each(Level.medium, Level.hard), catalog, 0) == [1]
  expect departments(:easy, catalog, 0) == [0]
}

test "in a lost position, the hard level doesn't leave just to make the win harder to find" {
  catalog = position_where([5, 5], found => {
    not is_solved_as_won(found)
      and departments(:hard, found, none) == [1]
      and careful_moves(found).any(move => move.department == 0)
  })

  expect departments(:hard, catalog, 0) == [0]
}
