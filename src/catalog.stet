// A position in the game: what's left in each department, and the moves that narrow it.
import ./goods { Filter, Good, left_by, legal_filters, narrows }

// A shelf of goods for each department.
pub type Catalog = List<List<Good>>

pub data Move { department: Size, filter: Filter }

pub spec fn allows(catalog: [[Good]], move: Move) -> Bool {
  move.department < catalog.size and narrows(move.filter, catalog[move.department])
}

// A move leaves just what its filter keeps, and doesn't touch the other departments.
pub spec fn narrowed(catalog: [[Good]], move: Move) -> [[Good]] {
  if move.department >= catalog.size { return catalog }
  catalog.with_item_at(move.department, left_by(move.filter, catalog[move.department]))
}

pub fn is_legal(catalog: Catalog, move: Move) -> Bool {
  claim result == allows(catalog, move)

  move.department < catalog.size and move.filter.refusal(catalog[move.department]) is none
}

pub fn legal_moves(catalog: Catalog) -> List<Move> {
  claim every move: Move { result.has(move) == allows(catalog, move) }
  claim result.all_distinct(move => move)

  var moves = List<Move>()
  for department, shelf in catalog {
    invariant every move: Move {
      moves.has(move) == (move.department < department and allows(catalog, move))
    }

    moves.append(legal_filters(shelf).map(filter => Move { department, filter }))
  }

  moves
}

pub fn after_move(catalog: Catalog, move: Move) -> Catalog {
  require move.department < catalog.size
  claim result == narrowed(catalog, move)

  var next = copy catalog
  next[move.department] = move.filter.preview(catalog[move.department]).kept
  next
}
