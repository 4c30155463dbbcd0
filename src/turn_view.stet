// A player's turn, in a match or a practice: the line below the board, and the keys and the timer
// that carry the turn on.
import extra/term_ui as ui
import extra/tui { Run }
import ./catalog { Move }
import ./controls { KeyLabel, is_pressed_toward }
import ./cursor { Steering }
import ./opponent { Opponent }
import ./round { Round }
import ./shop { filter_name, move_name }
import ./styles { player_style }
import ./tag_grid { Direction }

// How long the computer's move is previewed before it's played.
const computer_pause = 2s

// Says whose turn it is, and then gives the message, or else the last move.
pub fn turn_line(opponent: Opponent, round: Round, cursor: Move, message: Run? = none) {
  ui.row(padding: (1, 0), () => {
    ui.label(prompt(opponent, round, cursor), style: player_style(round.to_move))
    ui.spacer()
    if message is some(run) {
      ui.label(run.text, style: run.style)
    } else if round.turns.last() is some(turn) {
      ui.label("{opponent.name_of(turn.player)} played {move_name(turn.move)}")
    }
  })
}

fn prompt(opponent: Opponent, round: Round, cursor: Move) -> Text {
  name = opponent.name_of(round.to_move)
  if opponent.is_computer(round.to_move) { return "{name} picks {filter_name(cursor.filter)}…" }
  if opponent is :friend { "{name} to move" } else { "Your move" }
}

pub type TurnInput = steer(Steering) | play

// What a key or the end of the computer's pause asks for, in a round that isn't over. The pause
// starts afresh after any frame in which this isn't called.
pub fn turn_input(opponent: Opponent, round: Round) -> TurnInput? {
  if opponent.is_computer(round.to_move) {
    if ui.after("computer's move {round.turns.size}", computer_pause) { return :play }
  } else if pressed_steering() is some(steering) {
    return :steer(steering)
  }

  if ui.is_pressed(:enter) { :play } else { none }
}

fn pressed_steering() -> Steering? {
  for direction in Direction.all {
    if is_pressed_toward(direction) { return :toward(direction) }
  }

  if ui.is_pressed(:char(' ')) { return :switch_mode }
  if ui.is_pressed(:tab) { return :cycle_department(1) }
  if ui.is_pressed(:tab, mods: :shift) { return :cycle_department(-1) }
  none
}

// What the steering keys are called. The short words leave room for a practice's own keys.
pub table KeyWords | arrows: Str | space: Str  | tab: Str {
  full             | "preview"   | "only/hide" | "department"
  short            | "look"      | "flip"      | "dept"
}

// The keys that `turn_input` listens for.
pub fn turn_key_labels(opponent: Opponent, round: Round, words: KeyWords) -> List<KeyLabel> {
  if opponent.is_computer(round.to_move) { return [("Enter", "don't wait")] }

  var labels: List<KeyLabel> = [("←↑↓→", words.arrows), ("Space", words.space), ("Enter", "play")]
  if round.catalog.size > 1 { labels.push(("Tab", words.tab)) }
  labels
}
