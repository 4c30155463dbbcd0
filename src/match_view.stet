// The screen of a match, and its keys: the score, above a round or its review.
import extra/term_ui as ui
import ./board { preview_panel, turn_board }
import ./controls { key_line_with_exits }
import ./match_state { MatchState }
import ./review_view { review_keys, review_screen }
import ./shop { shop_name }
import ./styles { player_style, strong }
import ./turn_view { turn_input, turn_key_labels, turn_line }

pub fn match_screen(state: MatchState) {
  // During a round, what's previewed is the move that Enter would play.
  claim before preview_panel(catalog, move) {
    state.review is not none or (catalog == state.series.round.catalog and move == state.cursor)
  }

  claim preview_panel called

  score_line(state)
  if state.review is not none { return review_screen(state) }

  turn_board(state.series.round.catalog, state.cursor)
  turn_line(state.opponent, state.series.round, state.cursor)
}

fn score_line(state: MatchState) {
  ui.row(padding: (1, 0), () => {
    ui.label(shop_name, style: strong)
    ui.label(" · Round {state.series.round_number()}")
    ui.spacer()
    ui.label(state.name_of(:one), style: player_style(:one))
    ui.label(" {state.series.score(:one)} : {state.series.score(:two)} ", style: strong)
    ui.label(state.name_of(:two), style: player_style(:two))
  })
}

pub fn match_keys(edit state: MatchState) {
  claim state.carries_on_from(old state)

  if state.review is not none { return review_keys(edit state) }

  match turn_input(state.opponent, state.series.round) {
    some(:steer(steering)) => state.steer(steering)
    some(:play) => state.play_cursor()
    none => {}
  }

  key_line_with_exits(turn_key_labels(state.opponent, state.series.round, :full))
}
