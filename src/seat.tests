// Plays the whole program by its keys, with no terminal.
import extra/term_ui as ui
import extra/tui { Frame, Style }
import ./app { App, opponents }
import ./catalog { Catalog, Move, legal_moves }
import ./computer { Level }
import ./keyboard { down, enter, right, tab }
import ./match_state { MatchState }
import ./opponent { Opponent }
import ./round { Round }
import ./samples { hide, only }
import ./solver { Solver }
import ./view

pub data Seat { app: App, session: ui.Session }

pub fn Seat.new(seed: u64 = 1) -> Seat {
  Seat { app: App.new(seed), session: ui.Session.new((80, 24)) }
}

pub fn Seat.against(opponent: Opponent, seed: u64 = 1) -> Seat {
  var seat = Seat.new(seed)
  while opponents[seat.app.menu_row] != opponent { _ = seat.press(down) }
  _ = seat.press(enter)
  seat
}

// Player 1 has just won the first round, in three moves.
pub fn Seat.after_first_round() -> Seat {
  var seat = Seat.against(:friend, seed: 21)
  for move in [hide(0, :color(:red)), only(0, :color(:blue)), only(0, :material(:wood))] {
    _ = seat.play(move)
  }

  seat
}

// The Head Buyer has just won the first round, by answering "only red" with "only clay".
pub fn Seat.after_losing() -> Seat {
  var seat = Seat.against(:computer(:hard), seed: 21)
  _ = seat.play(only(0, :color(:red)))
  expect seat.wait(2s).contains("Head Buyer won the round!")
  seat
}

// The computer has won the first round, by answering "only red", and the second has just begun.
pub fn Seat.in_second_round(level: Level = :hard) -> Seat {
  var seat = Seat.against(:computer(level), seed: 21)
  _ = seat.play(only(0, :color(:red)))
  expect seat.press("{enter}n").contains("Round 2")
  seat
}

// The person played in the Kitchen and then in the Garden, and the review is at move 4 of 4.
pub fn Seat.after_losing_second_round() -> Seat {
  var seat = Seat.in_second_round()
  expect seat.play(hide(0, :purpose(:storage))).contains("picks only tin")
  expect seat.wait(2s).contains("Head Buyer played only tin in Kitchen")
  picked = seat.play(hide(1, :color(:red)))
  expect picked.contains("picks only tin") and picked.contains("Garden, only tin: ")
  expect seat.wait(2s).contains("Head Buyer won the round!")
  seat
}

pub fn Seat.match_state(self) -> MatchState { @app.match_state else panic("no match has started") }

// This is the match's round, even during a practice.
pub fn Seat.round(self) -> Round { @match_state().series.round }

// This is the practice's cursor if there is one, and otherwise the match's.
pub fn Seat.cursor(self) -> Move { @app.practice?.cursor else @match_state().cursor }

// Returns the text on the screen after these keys are typed.
pub fn Seat.press(edit self, keys: Str) -> Text {
  @session.send_keys(keys)
  @render().text()
}

pub fn Seat.wait(edit self, time: Duration) -> Text {
  @session.advance(time)
  @press("")
}

// The text that's shown as selected.
pub fn Seat.highlighted(edit self) -> Text { ui.highlighted_text(@render()) }

// The style in which this text is written on this row of the screen.
pub fn Seat.style_of(edit self, row: Size, text: Str) -> Style {
  runs = @render().runs()[row]
  runs.first_where(run => run.text.contains(text))?.style else panic("row {row} lacks {text}")
}

fn Seat.render(edit self) -> Frame {
  @session.render((edit provider) => with ui.View = edit provider { view.show(edit @app) })
}

// Steers the cursor to a move with the keys, and returns the screen that previews it.
pub fn Seat.aim_at(edit self, move: Move) -> Text {
  played = @round().turns.size
  while @cursor().department != move.department { _ = @press(tab) }
  if @cursor().filter.mode != move.filter.mode { _ = @press(" ") }
  for step in 1..=16 {
    if @cursor() == move { break }
    _ = @press(if step % 4 == 0 { down } else { right })
  }

  expect @cursor() == move and @round().turns.size == played
  @press("")
}

pub fn Seat.play(edit self, move: Move) -> Text {
  _ = @aim_at(move)
  @press(enter)
}

// Plays until the round is over. A person steers to the move that `choose` gives, and the computer
// keeps its own. Then `take_turn` has to play it.
pub fn Seat.play_each_turn(edit self, choose: fn(Catalog) -> Move?, take_turn: fn(edit Seat)) {
  while not legal_moves(@round().catalog).is_empty() {
    move = choose(@round().catalog) else panic("no move was chosen")
    if not @match_state().is_computers_turn() { _ = @aim_at(move) }
    take_turn(edit self)
  }
}

// Plays the round out with Enter, and returns the screen that ends it.
pub fn Seat.finish_round_by(edit self, choose: fn(Catalog) -> Move?) -> Text {
  @play_each_turn(choose, (edit seat) => { _ = seat.press(enter) })
  @press("")
}

pub fn Seat.finish_round(edit self) -> Text {
  @finish_round_by(catalog => legal_moves(catalog).first())
}

// Each person plays a winning move whenever they have one.
pub fn Seat.finish_round_perfectly(edit self) -> Text {
  var solver = Solver.new()
  @finish_round_by(
    catalog => solver.winning_moves(catalog).first() else legal_moves(catalog).first()
  )
}

// Finishes this many rounds, and starts the next.
pub fn Seat.skip_rounds(edit self, count: Size) {
  for _ in 0..count {
    _ = @finish_round()
    _ = @press("n")
  }
}
