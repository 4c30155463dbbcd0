// The question that's asked before a match is abandoned, and its keys.
import extra/term_ui as ui
import ./app { App, Question }
import ./styles { selected }

table wording(question: Question) -> Str {
  :start_another(_) => "Abandon the match and start another? y/n"
  :quit             => "Abandon the match and quit? y/n"
}

pub fn question_keys(edit app: App, question: Question) {
  ui.text(" {wording(question)} ", style: selected)
  if ui.is_pressed(:char('y')) {
    match question {
      :start_another(opponent) => app.start_match(opponent)
      :quit => ui.quit()
    }
  } else if ui.is_pressed(:char('n')) or ui.is_pressed(:escape) {
    app.dismiss_question()
  }
}
