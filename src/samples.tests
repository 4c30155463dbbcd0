// Small shelves and moves, and helpers for them, that several modules' tests share.
import ./catalog { Catalog, Move }
import ./goods { Filter, Good, Tag }
import ./solver { Solver }

pub const red_tin = Good { color: :red, material: :tin, scale: :small, purpose: :work }
pub const red_wood = Good { ..red_tin, material: :wood }
pub const blue_tin = Good { ..red_tin, color: :blue }
pub const blue_wood = Good { ..red_wood, color: :blue }

// Leaving one of these wins, and leaving two loses.
pub const three: List<Good> = [red_tin, red_wood, blue_tin]

// Every legal filter leaves two of these, and the reply leaves one, so whoever moves first loses.
pub const square: List<Good> = [red_tin, red_wood, blue_tin, blue_wood]

pub fn only(department: Size, tag: Tag) -> Move {
  Move { department, filter: Filter { mode: :only, tag } }
}

pub fn hide(department: Size, tag: Tag) -> Move {
  Move { department, filter: Filter { mode: :hide, tag } }
}

// Catalogs that the plain model can search quickly.
pub type SmallShelf = List<Good> where it.size <= 4
pub type SmallCatalog = List<SmallShelf> where it.size <= 3

pub fn as_catalog(shelves: SmallCatalog) -> Catalog { shelves.map(shelf => copy shelf[..]) }

// This asks the program's own solver, where `mover_wins` asks the plain model.
pub fn is_solved_as_won(catalog: Catalog) -> Bool {
  var solver = Solver.new()
  solver.is_won(catalog)
}
