// The screen of a match, and its keys: the score, above a round or its review.
import extra/term_ui as ui
import ./board { preview_panel, turn_board }
import ./controls { key_line_with_exits }
import ./game { Game }
import ./review_view { review_keys, review_screen }
import ./shop { shop_name }
import ./styles { player_style, strong }
import ./turn_view { turn_input, turn_key_labels, turn_line }

pub fn match_screen(game: Game) {
  // During a round, what's previewed is the move that Enter would play.
  claim before preview_panel(catalog, move) {
    game.review is not none or (catalog == game.series.round.catalog and move == game.cursor)
  }

  claim preview_panel called

  score_line(game)
  if game.review is not none { return review_screen(game) }

  turn_board(game.series.round.catalog, game.cursor)
  turn_line(game.opponent, game.series.round, game.cursor)
}

fn score_line(game: Game) {
  ui.row(padding: (1, 0), () => {
    ui.label(shop_name, style: strong)
    ui.label(" · Round {game.series.round_number()}")
    ui.spacer()
    ui.label(game.name_of(:one), style: player_style(:one))
    ui.label(" {game.series.score(:one)} : {game.series.score(:two)} ", style: strong)
    ui.label(game.name_of(:two), style: player_style(:two))
  })
}

pub fn match_keys(edit game: Game) {
  claim game.carries_on_from(old game)

  if game.review is not none { return review_keys(edit game) }

  match turn_input(game.opponent, game.series.round) {
    some(:steer(steering)) => game.steer(steering)
    some(:play) => game.play_cursor()
    none => {}
  }

  key_line_with_exits(turn_key_labels(game.opponent, game.series.round, :full))
}
