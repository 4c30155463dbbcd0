// The screen after a round, on which the players browse its moves.
import extra/term_ui as ui
import extra/tui { Style }
import ./advice { win_wording }
import ./board { department_tabs, preview_panel }
import ./catalog { Catalog, Move }
import ./controls { KeyLabel, is_pressed_toward, key_line_with_exits }
import ./match_state { MatchState }
import ./review { Review, Verdict }
import ./shop { move_name }
import ./solver { is_winning }
import ./styles { good_news, muted, player_style, selected }

// The list takes the place of the filter grid, and is as tall.
const listed_turns = 4

table remark(verdict: Verdict) -> (Str, Style) {
  :kept_the_win   => ("a winning move", Style { color: :green })
  :missed_a_win   => ("missed a win", Style { color: :yellow })
  :lost_the_round => ("lost the round", Style { color: :red, bold: true })
  :had_no_win     => ("had no winning move", muted)
}

// The board is that of the turn being browsed, with the move that was played or another one that
// would have won.
pub spec fn is_reviewing(state: MatchState, catalog: Catalog, move: Move) -> Bool {
  review = state.review else return false
  turn = state.series.round.turns.get(review.browsed_at) else return false
  catalog == turn.before
    and if review.alternative is none {
      move == turn.move
    } else {
      move != turn.move and is_winning(turn.before, move)
    }
}

pub fn review_screen(state: MatchState) {
  claim before preview_panel(catalog, move) { is_reviewing(state, catalog, move) }
  claim if state.review is not none { preview_panel called }

  review = state.review else return
  turn = review.previewed_turn(state.series.round)
  department_tabs(turn.before, turn.move.department)
  turn_list(state, review)
  preview_panel(turn.before, turn.move)
  result_line(state, review)
}

fn turn_list(state: MatchState, review: Review) {
  count = review.notes.size
  first = max(min(review.browsed_at - 1, count - listed_turns), 0)
  title = "Move {review.browsed_at + 1} of {count}"
  ui.panel(title, height: :fixed(listed_turns + 2), padding: (1, 0), () => {
    for at in first..min(first + listed_turns, count) { turn_row(state, review, at) }
  })
}

fn turn_row(state: MatchState, review: Review, at: Size) {
  turn = state.series.round.turns[at]
  is_current = at == review.browsed_at
  (text, style) = remark(review.notes[at].verdict)
  ui.row(gap: 1, () => {
    ui.label("{if is_current { "▸" } else { " " }} {at + 1}.", width: :fixed(5))
    ui.label(state.name_of(turn.player), style: player_style(turn.player), width: :fixed(15))
    move_style = if is_current and review.alternative is none { selected } else { Style {} }
    ui.label(move_name(turn.move), style: move_style, width: :fixed(25))
    ui.label(text, style: style)
  })
}

// Says who won and why, or else which alternative is being previewed.
fn result_line(state: MatchState, review: Review) {
  proved require review.describes(state.series.round)

  if review.alternative_move() is some(move) {
    catalog = state.series.round.turns[review.browsed_at].before
    count = review.notes[review.browsed_at].winning_moves.size
    return ui.label(" Instead, {win_wording(catalog, move, count)}.", style: good_news)
  }

  winner = state.series.round.winner() else panic("only a finished round is reviewed")
  prize = if state.series.champion() is none { "round" } else { "match" }
  cause = match review.lost_at {
    some(at) => "Move {at + 1} lost it."
    none => "Not one slip, from start to finish."
  }

  ui.row(gap: 1, padding: (1, 0), () => {
    ui.label("{state.name_of(winner)} won the {prize}!", style: player_style(winner))
    ui.label(cause)
  })
}

// The caller handles p, which starts a practice.
pub fn review_keys(edit state: MatchState) {
  claim state.carries_on_from(old state)

  if is_pressed_toward(:up) { state.browse_review(-1) }
  if is_pressed_toward(:down) { state.browse_review(1) }
  if is_pressed_toward(:left) { state.cycle_alternative(-1) }
  if is_pressed_toward(:right) { state.cycle_alternative(1) }
  if ui.is_pressed(:char('b')) { state.go_to_losing_turn() }

  review = state.review else return
  var labels: List<KeyLabel> = [("↑↓", "browse")]
  if review.lost_at is not none { labels.push(("b", "losing move")) }
  if not review.notes[review.browsed_at].alternatives().is_empty() { labels.push(("←→", "wins")) }
  labels.push(("p", "practice"))
  if state.series.champion() is none { labels.push(("n", "next round")) }
  key_line_with_exits(labels)

  if ui.is_pressed(:char('n')) { state.start_next_round() }
}
