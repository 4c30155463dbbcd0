// Chooses the screen that shows, and which part of the program gets a key.
import extra/term_ui as ui
import ./app { App }
import ./controls { min_columns, min_rows }
import ./match_view { match_keys, match_screen }
import ./menu_view { menu_keys, menu_screen }
import ./practice_view { practice_keys, practice_screen }
import ./question_view { question_keys }

// This runs again after every key or timer, so change the state only inside a handler, such as
// `if ui.is_pressed(…)`.
pub fn show(edit app: App) {
  // No key loses an unfinished match, or any part of it, except y in answer to the question.
  claim if (old app).match_state is some(earlier) and earlier.series.champion() is none {
    (app.match_state is some(state) and state.carries_on_from(earlier)) or agreed_to_start(old app)
  }

  // Nor does any end the program while there is one.
  claim if app.has_unfinished_match() { ui.quit never called or agreed_to_quit(old app) }

  // Nothing in it changes as the menu or a question comes up, stays or goes.
  claim if (old app).has_unfinished_match() and ((old app).is_paused() or app.is_paused()) {
    identical(app.match_state, (old app).match_state) or agreed_to_start(old app)
  }

  // The match, finished or not, stays as it was from the start of a practice until it's been left.
  claim if app.practice is not none
      or ((old app).practice is not none and not (old app).is_paused()) {
    app.has_same_matches_as(old app)
  }

  // A real round gets no help, since there's a practice only while there's a review.
  claim if (old app).practices_only_in_review() { app.practices_only_in_review() }

  // The menu and the questions keep a practice as it is, and a new match drops it.
  claim if App.start_match called {
    app.practice is none
  } else if (old app).is_paused() or app.is_paused() {
    identical(app.practice, (old app).practice)
  }

  ui.with_size((columns, rows) => {
    fits = columns >= min_columns and rows >= min_rows
    if fits { current_screen(app) }

    // Whichever of these has the keys also draws the last row. The computer's timer is in
    // the last two, so it's dropped while they aren't called, and starts afresh afterward.
    if app.question is some(question) {
      question_keys(edit app, question)
    } else if ui.is_pressed(:char('q')) {
      if app.has_unfinished_match() { app.ask_about_quitting() } else { ui.quit() }
    } else if not fits {
      ui.text("Make the window at least {min_columns} by {min_rows}, or press q to quit.")
    } else if app.is_in_menu {
      menu_keys(edit app)
    } else if ui.is_pressed(:escape) {
      app.open_menu()
    } else if ui.is_pressed(:char('p')) {
      if app.practice is none { app.start_practice() } else { app.leave_practice() }
    } else if edit app.practice is some(practice) {
      practice_keys(edit practice)
    } else if edit app.match_state is some(state) {
      match_keys(edit state)
    }
  })
}

spec fn agreed_to_start(app: App) -> Bool {
  app.question is some(:start_another(_)) and ui.is_pressed(:char('y')) returned true
}

spec fn agreed_to_quit(app: App) -> Bool {
  app.question is some(:quit) and ui.is_pressed(:char('y')) returned true
}

fn current_screen(app: App) {
  if app.is_in_menu { return menu_screen(app) }

  state = app.match_state else panic("the menu stays until a match starts")
  match app.practice {
    some(practice) => practice_screen(practice, state.series.round_number())
    none => match_screen(state)
  }
}
