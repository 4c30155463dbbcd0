// Stocks the shop for a round.
import random { Rng }
import ./catalog { Catalog }
import ./goods { Color, Good, Material, Purpose, Scale, all_tags }
import ./solver { Solver, can_force_win }

// The rounds of a match, in order.
pub table Stage | departments: Size | goods_each: Size {
  first         | 1                 | 24
  second        | 2                 | 16
  third         | 3                 | 12
  fourth        | 3                 | 16
  fifth         | 4                 | 12
}

// Deals until the player who opens has a forced win.
pub fn deal(stage: Stage, edit rng: Rng) -> Catalog {
  claim can_force_win(result)

  var solver = Solver.new()
  loop {
    catalog = List.filled_by(stage.departments, _ => deal_shelf(stage.goods_each, edit rng))
    if solver.is_won(catalog) { return catalog }
  }
}

// Deals different goods, in the order of `all_goods`. No tag is on just one of them, since asking
// for only that tag would finish the department in one move.
fn deal_shelf(count: Size, edit rng: Rng) -> List<Good> {
  loop {
    chosen = rng.sample(all_goods, count)
    if all_tags.all(tag => chosen.count(good => good.has(tag)) >= 2) {
      return all_goods.filter(good => chosen.has(good))
    }
  }
}

const all_goods = list_all_goods()

fn list_all_goods() -> List<Good> {
  var found = List<Good>()
  for color in Color.all {
    for material in Material.all {
      for scale in Scale.all {
        for purpose in Purpose.all { found.push(Good { color, material, scale, purpose }) }
      }
    }
  }

  found
}
