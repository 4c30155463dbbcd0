// A slow model of the game, written from the spec's words. It uses none of the program's functions:
// a good is a list of words, and the search tries every move in every department.
import ./goods { Good }

pub fn words_of(good: Good) -> List<Text> {
  [good.color.name, good.material.name, good.scale.name, good.purpose.name]
}

// The shelf that each legal filter leaves.
fn narrower_shelves(shelf: List<Good>) -> List<List<Good>> {
  var found = List<List<Good>>()
  for word in Set.of(shelf.flat_map(good => words_of(good))) {
    for is_wanted in [true, false] {
      left = shelf.filter(good => words_of(good).has(word) == is_wanted)
      if left.size >= 1 and shelf.size - left.size >= 1 { found.push(left) }
    }
  }

  found
}

// The catalog that each legal move leaves. Two moves can leave the same one.
pub fn outcomes(catalog: List<List<Good>>) -> List<List<List<Good>>> {
  var found = List<List<List<Good>>>()
  for department, shelf in catalog {
    for left in narrower_shelves(shelf) {
      var next = catalog
      next[department] = left
      found.push(next)
    }
  }

  found
}

// Every catalog that one legal move can leave.
pub fn next_catalogs(catalog: List<List<Good>>) -> List<List<List<Good>>> {
  Set.of(outcomes(catalog)).keys()
}

pub fn mover_wins(catalog: List<List<Good>>) -> Bool {
  next_catalogs(catalog).any(next => not mover_wins(next))
}
