import random
import ./plain_game { mover_wins, next_catalogs, words_of }

fn dealt(stage: Stage, seed: Int) -> Catalog {
  var rng = random.new(seed)
  deal(stage, edit rng)
}

test "a deal has a few dozen different goods, and no department ends in one move" {
  stage = each(Stage.all)
  catalog = dealt(stage, each(0..3))
  expect catalog.size == stage.departments and 24 <= catalog.sum(shelf => shelf.size) <= 48
  expect catalog.all(shelf => Set.of(shelf).size == stage.goods_each)
  expect next_catalogs(catalog).all(next => next.all(shelf => shelf.size >= 2))
}

test "the five rounds have the sizes that the notes give" {
  expect Stage.all.map(stage => dealt(stage, 1).map(shelf => Int(shelf.size)))
    == [[24], [16, 16], [12, 12, 12], [16, 16, 16], [12, 12, 12, 12]]
}

test "in any deal, each tag is on at least two goods of every department" (
  stage: Stage,
  seed: Int,
) {
  for shelf in dealt(stage, seed) {
    words = shelf.flat_map(good => words_of(good))
    expect Set.of(words).size == 15 and words.all(word => words.count(other => other == word) >= 2)
  }
}

test "a plain search finds the opener's win in the first round" {
  expect mover_wins(dealt(:first, 1))
}

test "the seed decides the deal" {
  expect dealt(:third, 7) == dealt(:third, 7)
  expect dealt(:third, 7) != dealt(:third, 8)
}
