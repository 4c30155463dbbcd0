// A Session runs the view with no terminal.
import ./catalog { Move, legal_moves }
import ./screens { goods_marked, words_of }

const down = "\x1b[B"
const right = "\x1b[C"
const shift_tab = "\x1b[Z"

type Seat { game: Game, session: ui.Session }

fn Seat.new(seed: u64) -> Seat {
  Seat { game: Game.new(seed), session: ui.Session.new((80, 24)) }
}

// Returns the text on the screen after these keys are typed.
fn Seat.press(edit self, keys: Str) -> Text {
  @session.send_keys(keys)
  frame = @session.render((edit provider) => with ui.View = edit provider { show(edit @game) })
  frame.text()
}

// Steers the cursor to a move with the keys, and returns the screen that previews it.
fn Seat.aim_at(edit self, move: Move) -> Text {
  while @game.cursor.department != move.department { _ = @press("\t") }
  if @game.cursor.filter.mode != move.filter.mode { _ = @press(" ") }
  for step in 1..=16 {
    if @game.cursor == move { break }
    _ = @press(if step % 4 == 0 { down } else { right })
  }

  expect @game.cursor == move
  @press("")
}

// Plays the first legal move for each side until the round is over.
fn Seat.finish_round(edit self) -> Text {
  while legal_moves(@game.duel.round.catalog).first() is some(move) {
    _ = @aim_at(move)
    _ = @press("\r")
  }

  @press("")
}

test "Enter leaves just the goods that the preview showed, and passes the turn" {
  var seat = Seat.new(1)
  preview = seat.press("{down}{right} ")
  expect preview.contains("Kitchen, hide tin: keeps") and preview.contains("Player 1 to move")

  screen = seat.press("\r")
  expect goods_marked(preview, "●")
    == Set.of(seat.game.duel.round.catalog[0].map(good => words_of(good)))
  expect screen.contains("Player 2 to move")
  expect screen.contains("Player 1 played hide tin in Kitchen")
}

test "an illegal filter isn't played" {
  var seat = Seat.new(1)
  screen = seat.press("\r\r")
  expect seat.game.duel.round.turns.size == 1
  expect screen.contains("removes nothing") and screen.contains("Player 2 to move")
}

test "the vi keys move the cursor too" {
  var seat = Seat.new(1)
  expect seat.press("jjllkh").contains("only tin")
}

test "the second round has two departments, and Tab goes around them" {
  var seat = Seat.new(1)
  expect seat.press("n").contains("Round 1")
  expect seat.finish_round().contains("won the round!")
  expect seat.press("n").contains("Round 2")
  expect seat.press("\t").contains("Garden, only red")
  expect seat.press("\t").contains("Kitchen, only red")
  expect seat.press(shift_tab).contains("Garden, only red")
}

test "a window that's too small says so, and no move is played unseen" {
  var seat = Seat.new(1)
  seat.session.resize(each((79, 24), (80, 23)))
  expect seat.press("\r").contains("Make the window at least 80 by 24")
  expect seat.game.duel.round.turns.is_empty()
  _ = seat.press("q")
  expect seat.session.has_quit()
}
