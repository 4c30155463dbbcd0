// How a player steers the cursor, which is the move being previewed.
import ./catalog { Catalog, Move }
import ./tag_grid { Direction, neighbor }

pub type Steering = toward(Direction) | switch_mode | cycle_department(Int)

pub fn steered(cursor: Move, steering: Steering, catalog: Catalog) -> Move {
  require cursor.department < catalog.size
  claim result.department < catalog.size

  var next = cursor
  match steering {
    :toward(direction) => next.filter.tag = neighbor(cursor.filter.tag, direction)
    :switch_mode => next.filter.mode = if cursor.filter.mode is :only { :hide } else { :only }
    :cycle_department(steps) =>
      next.department = (cursor.department + steps).floor_mod(catalog.size)
  }

  next
}
