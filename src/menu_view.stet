// The menu's screen, and its keys.
import extra/term_ui as ui
import ./app { App }
import ./controls { is_pressed_toward, key_line }
import ./match_state { MatchState }
import ./opponent { Opponent }
import ./shop { shop_name }
import ./styles { muted, player_style, selected, strong }

const rules: List<Text> = [
  "Take turns filtering the shop's catalog, as in \"only red\" or \"hide tin\". A filter must remove at least one good and keep at least one. Whoever has no such filter loses the round.",
  "Later rounds open more departments. Each turn filters just one of them, and play goes on until they're all done.",
  "Win three rounds to take the match. Whoever opens a round can always win it, and against the computer that's you.",
]

table description(opponent: Opponent) -> Str {
  :computer(:easy)   => "easy: clicks on anything"
  :computer(:medium) => "medium: careful, and sharp near the end"
  :computer(:hard)   => "hard: never gives away a won position"
  :friend            => "two players at one keyboard"
}

fn standing(state: MatchState) -> Text {
  score = "{state.series.score(:one)} : {state.series.score(:two)}"
  "Round {state.series.round_number()} · {state.name_of(:one)} {score} {state.name_of(:two)}"
}

pub fn menu_screen(app: App) {
  ui.panel(shop_name, height: :fill, gap: 1, padding: (3, 1), () => {
    ui.label("L A S T   F I L T E R   W I N S", style: player_style(:one))
    for paragraph in rules { ui.text(paragraph) }
    ui.column(
      () => for row, item in app.menu() {
        (title, detail): (Str, Text) = match item {
          :resume => ("Resume", standing(app.match_state else panic("only a match can be resumed")))
          :start(opponent) => (opponent.title(), description(opponent))
        }

        is_chosen = row == app.menu_row
        ui.row(gap: 1, () => {
          ui.label(
            "{if is_chosen { "▸" } else { " " }} {title.pad_end(15)}",
            style: if is_chosen { selected } else { strong },
          )
          ui.label(detail, style: muted)
        })
      }
    )
  })
}

pub fn menu_keys(edit app: App) {
  if is_pressed_toward(:up) { app.move_in_menu(-1) }
  if is_pressed_toward(:down) { app.move_in_menu(1) }
  if ui.is_pressed(:enter) { app.choose_in_menu() }

  action = if app.menu()[app.menu_row] is :resume { "resume" } else { "start" }
  key_line([("↑↓", "opponent"), ("Enter", action), ("q", "quit")])
}
