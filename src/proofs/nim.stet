// The Sprague-Grundy theorem for this game, which is why the solver may search each shelf alone.
part of solver

// Says whether some legal filter leaves a shelf with this nim value.
spec fn reaches(shelf: [Good], value: Int) -> Bool {
  decreases (shelf.size, 0)

  any filter: Filter {
    narrows(filter, shelf) and nim_value(left_by(filter, shelf)) == value
  }
}

// The search stops at the shelf's size, which no smaller shelf's value can reach.
spec fn lowest_unreached(shelf: [Good], from: Int) -> Int {
  decreases (shelf.size, 1 + max(shelf.size - from, 0))
  claim from <= result <= max(from, shelf.size)
  claim every value in from..result { reaches(shelf, value) }
  claim result >= shelf.size or not reaches(shelf, result)

  if from < shelf.size and reaches(shelf, from) { lowest_unreached(shelf, from + 1) } else { from }
}

spec fn nim_value(shelf: [Good]) -> Int {
  decreases (shelf.size, shelf.size + 2)
  claim 0 <= result <= shelf.size

  lowest_unreached(shelf, 0)
}

// No filter leaves a shelf's value as it was, and each lower value can be reached.
proof fn value_is_lowest_unreached(shelf: [Good]) {
  claim not reaches(shelf, nim_value(shelf))
  claim every value in 0..nim_value(shelf) { reaches(shelf, value) }
}

// Xor is only reasoned about in 64 bits, which any shelf in memory fits.
spec fn fits(catalog: [[Good]]) -> Bool {
  every shelf in catalog { shelf.size <= 1 << 56 }
}

spec fn heap(shelf: [Good]) -> u64 { u64(min(nim_value(shelf), 1 << 56)) }

spec fn nim_sum(catalog: [[Good]]) -> u64 {
  last = catalog.last() else return 0
  nim_sum(catalog[..catalog.size - 1]) ^ heap(last)
}

proof fn xor_regroups(rest: u64, last: u64, was: u64, now: u64) {
  claim (rest ^ was ^ now ^ last) == (rest ^ last ^ was ^ now) by bits
  claim (rest ^ now) == (rest ^ last ^ last ^ now) by bits
}

// Replacing a shelf takes its value out of the sum, and puts the new one's in.
proof fn sum_with_shelf(catalog: [[Good]], at: Int, shelf: [Good]) {
  require 0 <= at < catalog.size
  claim nim_sum(catalog.with_item_at(at, shelf))
    == nim_sum(catalog) ^ heap(catalog[at]) ^ heap(shelf)

  last = catalog.size - 1
  xor_regroups(nim_sum(catalog[..last]), heap(catalog[last]), heap(catalog[at]), heap(shelf))
  if at < last { sum_with_shelf(catalog[..last], at, shelf) }
}

// If xor with `change` lowers the sum, it lowers some shelf's value too.
proof fn some_heap_shrinks(catalog: [[Good]], change: u64) {
  require (nim_sum(catalog) ^ change) < nim_sum(catalog)
  claim any at in 0..catalog.size { (heap(catalog[at]) ^ change) < heap(catalog[at]) }

  last = catalog.size - 1
  rest = nim_sum(catalog[..last])
  if (rest ^ change) < rest { some_heap_shrinks(catalog[..last], change) }
}

proof fn swap_changes_sum(total: u64, was: u64, now: u64) {
  require was != now
  claim (total ^ was ^ now) != total by bits
}

proof fn every_move_changes_sum(catalog: [[Good]], move: Move) {
  require fits(catalog), allows(catalog, move)
  claim nim_sum(narrowed(catalog, move)) != nim_sum(catalog)

  shelf = catalog[move.department]

  // The shelf's own value has to change, so the sum does.
  value_is_lowest_unreached(shelf)
  sum_with_shelf(catalog, move.department, left_by(move.filter, shelf))
  swap_changes_sum(nim_sum(catalog), heap(shelf), heap(left_by(move.filter, shelf)))
}

proof fn filter_cancels_sum(catalog: [[Good]], at: Int, filter: Filter) {
  require fits(catalog), 0 <= at < catalog.size <= 1 << 56, narrows(filter, catalog[at])
  require heap(left_by(filter, catalog[at])) == heap(catalog[at]) ^ nim_sum(catalog)
  claim any move: Move {
    allows(catalog, move) and nim_sum(narrowed(catalog, move)) == 0
  }

  move = Move { department: at, filter }
  sum_with_shelf(catalog, at, left_by(filter, catalog[at]))
  prove allows(catalog, move) and nim_sum(narrowed(catalog, move)) == 0
}

// The winning move in Nim: lower the one heap that makes the sum 0.
proof fn some_move_cancels_sum(catalog: [[Good]]) {
  require fits(catalog), catalog.size <= 1 << 56, nim_sum(catalog) != 0
  claim any move: Move {
    allows(catalog, move) and nim_sum(narrowed(catalog, move)) == 0
  }

  total = nim_sum(catalog)
  some_heap_shrinks(catalog, total)
  if catalog.find_where(shelf => (heap(shelf) ^ total) < heap(shelf)) is some(at) {
    target = heap(catalog[at]) ^ total
    prove reaches(catalog[at], target)
    prove every filter: Filter {
      if narrows(filter, catalog[at]) and nim_value(left_by(filter, catalog[at])) == target {
        any move: Move {
          allows(catalog, move) and nim_sum(narrowed(catalog, move)) == 0
        }
      }
    } by {
      filter_cancels_sum(catalog, at, filter)
    }
  }
}

// By induction on the goods that are left: every move from a sum of 0 leaves another sum, and from
// any other sum some move leaves 0.
proof fn sprague_grundy(catalog: [[Good]]) {
  require fits(catalog), catalog.size <= 1 << 56
  decreases catalog.sum(shelf => shelf.size)
  claim can_force_win(catalog) == (nim_sum(catalog) != 0)

  prove every move: Move {
    if allows(catalog, move) {
      can_force_win(narrowed(catalog, move)) == (nim_sum(narrowed(catalog, move)) != 0)
        and nim_sum(narrowed(catalog, move)) != nim_sum(catalog)
    }
  } by {
    sprague_grundy(narrowed(catalog, move))
    every_move_changes_sum(catalog, move)
  }

  if nim_sum(catalog) != 0 { some_move_cancels_sum(catalog) }
}
