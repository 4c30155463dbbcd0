// What the screen shows, and what each key does.
import extra/term_ui as ui
import extra/tui { Key, Run, Style }
import ./board { department_tabs, filter_panel, muted, preview_panel, strong }
import ./game { Game }
import ./round { Player, Turn }
import ./shop { department_title, filter_name, shop_name }
import ./tag_grid { Direction }

// The largest shelf has to fit, or a preview would leave goods out.
const min_columns = 80
const min_rows = 24

// This runs again after every key or timer, so change the state only inside a handler, such as
// `if ui.is_pressed(…)`.
pub fn show(edit game: Game) {
  ui.with_size((columns, rows) => {
    if columns < min_columns or rows < min_rows {
      ui.text("Make the window at least {min_columns} by {min_rows}, or press q to quit.")
    } else {
      match_screen(edit game)
    }
  })

  if ui.is_pressed(:char('q')) { ui.quit() }
}

fn match_screen(edit game: Game) {
  score_line(game)
  department_tabs(game.duel.round.catalog, game.cursor.department)
  filter_panel(game.duel.round.catalog, game.cursor)
  preview_panel(game.duel.round.catalog, game.cursor)
  if game.duel.round.winner() is some(winner) {
    round_result(edit game, winner)
  } else {
    turn_line(game)
    turn_keys(edit game)
  }
}

fn player_style(player: Player) -> Style {
  Style { bold: true, color: if player is :one { :cyan } else { :magenta } }
}

fn score_line(game: Game) {
  ui.row(padding: (1, 0), () => {
    ui.label(shop_name, style: strong)
    ui.label(" · Round {game.duel.round_number()}")
    ui.spacer()
    ui.label(game.name_of(:one), style: player_style(:one))
    ui.label(" {game.duel.score(:one)} : {game.duel.score(:two)} ", style: strong)
    ui.label(game.name_of(:two), style: player_style(:two))
  })
}

fn move_text(turn: Turn) -> Text {
  "{filter_name(turn.move.filter)} in {department_title(turn.move.department)}"
}

fn turn_line(game: Game) {
  round = game.duel.round
  ui.row(padding: (1, 0), () => {
    ui.label("{game.name_of(round.to_move)} to move", style: player_style(round.to_move))
    ui.spacer()
    if round.turns.last() is some(turn) {
      ui.label("{game.name_of(turn.player)} played {move_text(turn)}")
    }
  })
}

// The arrow for a direction, and its letter in vi.
table keys_for(direction: Direction) -> (Key, Key) {
  :up    => (:up, :char('k'))
  :down  => (:down, :char('j'))
  :left  => (:left, :char('h'))
  :right => (:right, :char('l'))
}

fn is_pressed_toward(direction: Direction) -> Bool {
  (arrow, letter) = keys_for(direction)
  ui.is_pressed(arrow) or ui.is_pressed(letter)
}

fn turn_keys(edit game: Game) {
  for direction in Direction.all {
    if is_pressed_toward(direction) { game.move_cursor(direction) }
  }

  if ui.is_pressed(:char(' ')) { game.switch_mode() }
  if ui.is_pressed(:tab) { game.turn_department(1) }
  if ui.is_pressed(:tab, mods: :shift) { game.turn_department(-1) }
  if ui.is_pressed(:enter) { game.play_cursor() }

  var hints: List<(Str, Str)> = [("←↑↓→", "preview"), ("Space", "only/hide"), ("Enter", "play")]
  if game.duel.round.catalog.size > 1 { hints.push(("Tab", "department")) }
  hints.push(("q", "quit"))
  key_hints(hints)
}

fn round_result(edit game: Game, winner: Player) {
  is_match_over = game.duel.champion() is not none
  prize = if is_match_over { "match" } else { "round" }
  ui.label(" {game.name_of(winner)} won the {prize}!", style: player_style(winner))
  if is_match_over { return key_hints([("q", "quit")]) }

  if ui.is_pressed(:char('n')) { game.start_next_round() }
  key_hints([("n", "next round"), ("q", "quit")])
}

// Lists keys and what they do. Unlike `ui.key_help`, it can give several keys one entry.
fn key_hints(hints: [(Str, Str)]) {
  var runs = List<Run>()
  for (key, action) in hints {
    runs.push(Run { text: " {key}", style: strong })
    runs.push(Run { text: " {action} ", style: muted })
  }

  ui.styled_text(runs, wraps: false)
}
