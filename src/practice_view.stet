// The screen of a practice, and its keys.
import extra/term_ui as ui
import extra/tui { Run }
import ./advice { win_wording }
import ./board { preview_panel, turn_board }
import ./catalog { Catalog, Move }
import ./controls { KeyLabel, key_line_with_exits }
import ./practice { Practice }
import ./styles { good_news, player_style, strong }
import ./turn_view { turn_input, turn_key_labels, turn_line }

// The board shows the move that Enter would play, or the last one once the practice is over.
spec fn is_practicing(practice: Practice, catalog: Catalog, move: Move) -> Bool {
  if practice.round.is_over() {
    practice.round.turns.last() is some(last) and catalog == last.before and move == last.move
  } else {
    catalog == practice.round.catalog and move == practice.cursor
  }
}

pub fn practice_screen(practice: Practice, round_number: Int) {
  claim before preview_panel(catalog, move) { is_practicing(practice, catalog, move) }
  claim preview_panel called

  top_line(practice, round_number)
  if practice.round.winner() is some(winner) {
    last = practice.round.turns.last() else panic("a practice starts with a move to make")
    turn_board(last.before, last.move)
    ui.label(" {practice.opponent.name_of(winner)} won the practice!", style: player_style(winner))
  } else {
    turn_board(practice.round.catalog, practice.cursor)
    turn_line(practice.opponent, practice.round, practice.cursor, hint_message(practice))
  }
}

fn top_line(practice: Practice, round_number: Int) {
  ui.row(padding: (1, 0), () => {
    ui.label("Practice", style: strong)
    ui.label(" · Round {round_number}")
    ui.spacer()
    if practice.favorite() is some(player) {
      ui.label("{practice.opponent.name_of(player)} can force a win", style: player_style(player))
    }
  })
}

fn hint_message(practice: Practice) -> Run? {
  match try practice.hint {
    :wins(move, count) => Run {
      text: "Hint: {win_wording(practice.round.catalog, move, count)}.",
      style: good_news,
    }
    :no_win => Run { text: "No move wins from here.", style: strong }
  }
}

// The caller handles p, which drops the practice.
pub fn practice_keys(edit practice: Practice) {
  if ui.is_pressed(:char('u')) { practice.take_back() }
  if ui.is_pressed(:char('?')) { practice.give_hint() }

  var labels = List<KeyLabel>()
  if practice.round.winner() is none {
    match turn_input(practice.opponent, practice.round) {
      some(:steer(steering)) => practice.steer(steering)
      some(:play) => practice.play_cursor()
      none => {}
    }

    labels = turn_key_labels(practice.opponent, practice.round, :short)
    if not practice.opponent.is_computer(practice.round.to_move) { labels.push(("?", "hint")) }
  }

  key_line_with_exits(labels + [("u", "undo"), ("p", "leave")])
}
