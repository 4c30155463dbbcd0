import random
import ./catalog { after_move }
import ./deal { deal }
import ./goods { Filter, all_tags }
import ./samples { blue_tin, hide, only, red_tin, red_wood, square }
import ./screens { goods_marked, listing }

// Draws the board in the room that it has on an 80 by 24 screen.
fn frame_of(catalog: Catalog, move: Move) -> Frame {
  var session = ui.Session.new((80, 21))
  session.render((edit provider) => with ui.View = edit provider { turn_board(catalog, move) })
}

fn drawn(catalog: Catalog, move: Move) -> Text { frame_of(catalog, move).text() }

// The style of this word on each row that has it, from the top.
fn styles_of(frame: Frame, word: Str) -> List<Style> {
  frame.runs().filter_map(row => row.first_where(run => run.text.words().has(word))?.style)
}

test "the screen shows just what each filter would leave of the largest shelf" {
  var rng = random.new(1)
  catalog = deal(:first, edit rng)
  for mode in Mode.all {
    for tag in all_tags {
      move = Move { department: 0, filter: Filter { mode, tag } }
      left = after_move(catalog, move)[0]
      screen = drawn(catalog, move)
      expect goods_marked(screen, "●") == listing(0, left)
      expect goods_marked(screen, "×") == listing(0, catalog[0].filter(good => not left.has(good)))
    }
  }
}

test "each tag's count is shown before and after the move" {
  screen = drawn([square], hide(0, :color(:red)))
  expect screen.contains("-red     2→0") and screen.contains(" blue    2 ")
  expect screen.contains(" tin     2→1") and screen.contains(" glass   0 ")
  expect screen.contains("Kitchen, hide red: keeps 2, removes 2")
}

test "an illegal filter can be previewed, and says what's wrong with it" {
  expect drawn([square], only(0, :color(:gold))).contains("only gold: keeps nothing")
  expect drawn([square], hide(0, :color(:gold))).contains("hide gold: removes nothing")
}

test "a department with no legal filter is marked as done" {
  screen = drawn([[red_tin], [red_tin, blue_tin]], only(1, :color(:red)))
  expect screen.contains("Kitchen: done") and screen.contains("Garden: 2 goods")
  expect screen.contains("● dibber   red   tin   small  work")
}

test "a color is written in its own ink, unless its good is removed and so dimmed" {
  inks: List<(Color, tui.Color)> = [
    (:red, :red),
    (:blue, :numbered(33)),
    (:green, :green),
    (:gold, :yellow),
  ]

  (color, shade) = each(inks)
  shelf: List<Good> = [Good { ..red_tin, color }, Good { ..red_wood, color }]
  [in_grid, kept, removed] = styles_of(
    frame_of([shelf], only(0, :material(:tin))),
    color.name,
  ) else {
    panic("the color should be in the grid and on both goods")
  }

  expect in_grid == Style { color: shade } and kept == Style { color: shade }
  expect removed == Style { dim: true }
}
