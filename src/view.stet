// What the screen shows, and what each key does.
import extra/term_ui as ui
import ./app { App, Question }
import ./board { preview_panel, turn_board }
import ./controls { is_pressed_toward, key_hints, match_hints, min_columns, min_rows }
import ./game { Game }
import ./opponent { Opponent }
import ./practice_view { practice_keys, practice_screen }
import ./review_view { review_keys, review_screen }
import ./shop { shop_name }
import ./styles { muted, player_style, selected, strong }
import ./turn_view { turn_input, turn_key_labels, turn_line }

const rules: List<Text> = [
  "Take turns filtering the shop's catalog, as in \"only red\" or \"hide tin\". A filter must remove at least one good and keep at least one. Whoever has no such filter loses the round.",
  "Later rounds open more departments. Each turn filters just one of them, and play goes on until they're all done.",
  "Win three rounds to take the match. Whoever opens a round can always win it, and against the computer that's you.",
]

// This runs again after every key or timer, so change the state only inside a handler, such as
// `if ui.is_pressed(…)`.
pub fn show(edit app: App) {
  // No key loses an unfinished match, or any part of it, except y in answer to the question.
  claim if (old app).game is some(earlier) and earlier.duel.champion() is none {
    (app.game is some(game) and game.carries_on_from(earlier)) or agreed_to_start(old app)
  }

  // Nor does any end the program while there is one.
  claim if app.has_unfinished_match() { ui.quit never called or agreed_to_quit(old app) }

  // Nothing in it changes as the menu or a question comes up, stays or goes.
  claim if (old app).has_unfinished_match() and ((old app).is_paused() or app.is_paused()) {
    identical(app.game, (old app).game) or agreed_to_start(old app)
  }

  // The match, finished or not, stays as it was from the start of a practice until it's been left.
  claim if app.practice is not none
      or ((old app).practice is not none and not (old app).is_paused()) {
    app.has_same_matches_as(old app)
  }

  // A real round gets no help, since there's a practice only while there's a review.
  claim if (old app).practices_only_in_review() { app.practices_only_in_review() }

  // The menu and the questions keep a practice as it is, and a new match drops it.
  claim if App.start_game called {
    app.practice is none
  } else if (old app).is_paused() or app.is_paused() {
    identical(app.practice, (old app).practice)
  }

  ui.with_size((columns, rows) => {
    fits = columns >= min_columns and rows >= min_rows
    if fits { current_screen(app) }

    // Whichever of these has the keys also draws the last row. The computer's timer is in
    // the last two, so it's dropped while they aren't called, and starts afresh afterward.
    if app.question is some(question) {
      question_keys(edit app, question)
    } else if ui.is_pressed(:char('q')) {
      if app.has_unfinished_match() { app.ask_about_quitting() } else { ui.quit() }
    } else if not fits {
      ui.text("Make the window at least {min_columns} by {min_rows}, or press q to quit.")
    } else if app.is_in_menu {
      menu_keys(edit app)
    } else if ui.is_pressed(:escape) {
      app.open_menu()
    } else if ui.is_pressed(:char('p')) {
      if app.practice is none { app.start_practice() } else { app.leave_practice() }
    } else if edit app.practice is some(practice) {
      practice_keys(edit practice)
    } else if edit app.game is some(game) {
      match_keys(edit game)
    }
  })
}

spec fn agreed_to_start(app: App) -> Bool {
  app.question is some(:start_another(_)) and ui.is_pressed(:char('y')) returned true
}

spec fn agreed_to_quit(app: App) -> Bool {
  app.question is some(:quit) and ui.is_pressed(:char('y')) returned true
}

fn current_screen(app: App) {
  if app.is_in_menu { return menu_screen(app) }

  game = app.game else panic("the menu stays until a match starts")
  match app.practice {
    some(practice) => practice_screen(practice, game.duel.round_number())
    none => match_screen(game)
  }
}

table wording(question: Question) -> Str {
  :start_another(_) => "Abandon the match and start another? y/n"
  :quit             => "Abandon the match and quit? y/n"
}

fn question_keys(edit app: App, question: Question) {
  ui.text(" {wording(question)} ", style: selected)
  if ui.is_pressed(:char('y')) {
    match question {
      :start_another(opponent) => app.start_game(opponent)
      :quit => ui.quit()
    }
  } else if ui.is_pressed(:char('n')) or ui.is_pressed(:escape) {
    app.dismiss_question()
  }
}

table description(opponent: Opponent) -> Str {
  :computer(:easy)   => "easy: clicks on anything"
  :computer(:medium) => "medium: careful, and sharp near the end"
  :computer(:hard)   => "hard: never gives away a won position"
  :friend            => "two players at one keyboard"
}

fn standing(game: Game) -> Text {
  score = "{game.duel.score(:one)} : {game.duel.score(:two)}"
  "Round {game.duel.round_number()} · {game.name_of(:one)} {score} {game.name_of(:two)}"
}

fn menu_screen(app: App) {
  ui.panel(shop_name, height: :fill, gap: 1, padding: (3, 1), () => {
    ui.label("L A S T   F I L T E R   W I N S", style: player_style(:one))
    for paragraph in rules { ui.text(paragraph) }
    ui.column(
      () => for row, item in app.menu() {
        (title, detail): (Str, Text) = match item {
          :resume => ("Resume", standing(app.game else panic("only a match can be resumed")))
          :start(:friend) => ("A friend", description(:friend))
          :start(opponent) => (opponent.title(), description(opponent))
        }

        is_chosen = row == app.menu_row
        ui.row(gap: 1, () => {
          ui.label(
            "{if is_chosen { "▸" } else { " " }} {title.pad_end(15)}",
            style: if is_chosen { selected } else { strong },
          )
          ui.label(detail, style: muted)
        })
      }
    )
  })
}

fn menu_keys(edit app: App) {
  if is_pressed_toward(:up) { app.move_in_menu(-1) }
  if is_pressed_toward(:down) { app.move_in_menu(1) }
  if ui.is_pressed(:enter) { app.choose_in_menu() }

  action = if app.menu()[app.menu_row] is :resume { "resume" } else { "start" }
  key_hints([("↑↓", "opponent"), ("Enter", action), ("q", "quit")])
}

fn match_screen(game: Game) {
  // During a round, what's previewed is the move that Enter would play.
  claim before preview_panel(catalog, move) {
    game.review is not none or (catalog == game.duel.round.catalog and move == game.cursor)
  }

  claim preview_panel called

  score_line(game)
  if game.review is not none { return review_screen(game) }

  turn_board(game.duel.round.catalog, game.cursor)
  turn_line(game.opponent, game.duel.round, game.cursor)
}

fn match_keys(edit game: Game) {
  claim game.carries_on_from(old game)

  if game.review is not none { return review_keys(edit game) }

  match turn_input(game.opponent, game.duel.round) {
    some(:steer(steering)) => game.steer(steering)
    some(:play) => game.play_cursor()
    none => {}
  }

  match_hints(turn_key_labels(game.opponent, game.duel.round, :full))
}

fn score_line(game: Game) {
  ui.row(padding: (1, 0), () => {
    ui.label(shop_name, style: strong)
    ui.label(" · Round {game.duel.round_number()}")
    ui.spacer()
    ui.label(game.name_of(:one), style: player_style(:one))
    ui.label(" {game.duel.score(:one)} : {game.duel.score(:two)} ", style: strong)
    ui.label(game.name_of(:two), style: player_style(:two))
  })
}
