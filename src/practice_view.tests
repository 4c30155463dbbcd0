// Practicing from the review, by the keys.
import extra/tui { Style }
import ./app { opponents }
import ./catalog { Move, legal_moves }
import ./goods { Tag }
import ./keyboard { down, enter, escape, right, tab, up }
import ./samples { hide, only }
import ./screens { expect_preview, expect_tag_counts, keys_row, message_row, squeezed, top_row }
import ./seat { Seat }
import ./shop { filter_name, move_name }

const only_red = only(0, :color(:red))

// This practice starts from the first move, with the cursor on "hide gold".
fn trying_hide_gold() -> Seat {
  var seat = Seat.after_losing()
  _ = seat.press("b{right}{right}p")
  seat
}

fn top_words(screen: Str) -> Text { squeezed(screen.lines()[top_row]) }

test "p plays on from the review's alternative, and then brings the review back" {
  var seat = Seat.after_losing()
  review = seat.press("b{right}{right}")
  expect review.contains("Move 1 of 2") and review.contains("Instead, hide gold")
  expect review.contains("You 0 : 1 Head Buyer")

  screen = seat.press("p")
  expect top_words(screen) == "Practice · Round 1 You can force a win"
  expect screen.contains("Kitchen, hide gold: keeps 16, removes 8") and screen.contains("Your move")
  expect_preview(screen, seat.round().turns[0].before, hide(0, :color(:gold)))
  expect seat.press(enter).contains("Head Buyer picks hide storage")
  expect seat.wait(2s).contains("Head Buyer played hide storage")

  expect seat.press("?").contains("Hint: hide tin in Kitchen wins (1 move would).")
  expect not seat.press(enter).contains("Hint")
  expect seat.wait(2s).contains("Head Buyer played hide play")

  last_move = seat.press("?")
  expect last_move.contains("Hint: only clay in Kitchen wins")
  ending = seat.press(enter)
  expect ending.contains("You won the practice!") and top_words(ending) == "Practice · Round 1"
  expect ending.lines()[top_row + 1..message_row] == last_move.lines()[top_row + 1..message_row]
  for key in [up, right, " ", tab, enter, "n", "b", "?"] { expect seat.press(key) == ending }
  expect seat.wait(1m) == ending and seat.press("p") == review
}

test "from the computer's move, it picks afresh and plays after its pause" {
  var seat = Seat.after_losing()
  review = seat.press("")
  screen = seat.press("p")
  expect top_words(screen) == "Practice · Round 1 Head Buyer can force a win"
  expect screen.contains("Kitchen: 8 goods")
  expect ["tin", "clay", "large", "storage", "display"].any(
    tag => screen.contains("Head Buyer picks only {tag}…")
  )

  for key in [down, " ", "?", "u"] { expect seat.press(key) == screen }
  expect seat.wait(1999ms) == screen

  ending = seat.wait(1ms)
  expect ending.contains("Head Buyer won the practice!") and seat.press("u") == ending
  expect seat.press("p") == review and review.contains("You 0 : 1 Head Buyer")
}

test "a practice that's started again gives the computer its whole pause" {
  var seat = Seat.after_losing()
  _ = seat.press("p")
  _ = seat.wait(1999ms)
  screen = seat.press("pp")
  expect screen.contains(" picks ") and seat.wait(1999ms) == screen
  expect seat.wait(1ms).contains("won the practice!")
}

test "p leaves on either player's turn, and n and b do nothing" {
  var seat = trying_hide_gold()
  screen = seat.press(each("", enter, "{enter}{enter}"))
  expect seat.press("n") == screen and seat.press("b") == screen

  review = seat.press("p")
  expect review.contains("Instead, hide gold") and seat.wait(1m) == review
}

test "a practice of a later round has all of its departments" {
  var seat = Seat.after_first_round()
  _ = seat.press("n")
  _ = seat.finish_round()
  turn = seat.round().turns[0]
  screen = seat.press("{up.repeat(30)}p")
  expect screen.contains("Practice · Round 2") and screen.contains("Player 2 to move")
  expect screen.contains("Kitchen: 16 goods") and screen.contains("Garden: 16 goods")
  expect_preview(screen, turn.before, turn.move)

  move = hide(1, :material(:wood))
  expect_preview(seat.aim_at(move), turn.before, move)
  expect_tag_counts(seat.press(""), turn.before, move)
  expect seat.press(enter).contains("Garden: 13 goods")
}

test "the top line follows the moves that are played, and never the preview" {
  var seat = trying_hide_gold()
  expect top_words(seat.press(enter)).ends_with("You can force a win")
  expect top_words(seat.wait(2s)).ends_with("You can force a win")
  expect top_words(seat.aim_at(only_red)).ends_with("You can force a win")
  expect top_words(seat.press(enter)).ends_with("Head Buyer can force a win")
  expect top_words(seat.wait(2s)) == "Practice · Round 1"
}

test "hints go round all the winning moves, and play nothing" {
  var seat = Seat.after_losing(), hinted = List<Move>()
  start = seat.round().turns[0].before
  expect top_words(seat.press("bp")).ends_with("You can force a win") and seat.cursor() == only_red

  for _ in 0..7 {
    screen = seat.press("?")
    expect screen.contains("Hint: {move_name(seat.cursor())} wins (6 moves would).")
    expect_preview(screen, start, seat.cursor())
    hinted.push(seat.cursor())
  }

  tags: List<Tag> = [
    :color(:red),
    :color(:gold),
    :material(:clay),
    :scale(:large),
    :purpose(:play),
    :purpose(:display),
  ]
  expect Set.of(hinted[..6]) == Set.of(tags.map(tag => hide(0, tag))) and hinted[6] == hinted[0]
}

test "a hint stays until the cursor moves" {
  var seat = trying_hide_gold()
  screen = seat.press("?")
  expect screen.contains("Hint: ")

  // With one department, Tab leaves the cursor where it is.
  for key in [tab, "n", "b", "u"] { expect seat.press(key) == screen }
  expect seat.wait(1m) == screen and not seat.press(each(down, " ")).contains("Hint")
}

test "a hint says when no move wins, and leaves the cursor" {
  var seat = Seat.after_first_round()
  screen = seat.press("{up}p")
  expect screen.contains("Player 2 to move") and screen.contains("Kitchen: 16 goods")
  expect top_words(screen).ends_with("Player 1 can force a win")

  hinted = seat.press("?")
  expect hinted.contains("No move wins from here.") and hinted.contains("Player 2 to move")
  expect seat.cursor() == only(0, :color(:blue))

  played = seat.press(enter)
  expect not played.contains("No move wins") and played.contains("only blue: removes nothing")
  expect seat.press(enter) == played
  expect seat.play(only(0, :material(:wood))).contains("Player 1 won the practice!")
}

test "between friends, u takes back one move at a time" {
  var seat = Seat.after_first_round()
  start = seat.press("{up}p")
  _ = seat.press("?{enter}{enter}")
  _ = seat.play(only(0, :material(:wood)))

  screen = seat.press("u")
  expect screen.contains("Kitchen: 4 goods") and screen.contains("Player 1 to move")
  expect seat.cursor() == only(0, :material(:wood))
  expect seat.press("?u") == start and seat.press("u") == start
}

test "u takes back a move with the computer's reply, whether that's picked or played" {
  var seat = trying_hide_gold()
  start = seat.press("")
  _ = seat.press(enter)
  _ = seat.wait(2s)
  before = seat.aim_at(only_red)
  expect before.contains("Kitchen: 14 goods") and before.contains("You can force a win")

  expect seat.press(enter).contains(" picks ")
  _ = seat.wait(1s)
  expect seat.press("u") == before and seat.wait(5s) == before

  _ = seat.press(enter)
  expect seat.wait(2s).contains("Head Buyer won the practice!")
  expect seat.press("u") == before
  expect seat.press("u") == start and seat.press("u") == start
}

test "a move that's taken back and played again gives the computer its whole pause" {
  var seat = trying_hide_gold()
  screen = seat.press(enter)
  _ = seat.wait(1999ms)
  expect seat.press("u{enter}") == screen and seat.wait(1999ms) == screen
  expect seat.wait(1ms).contains("Your move")
}

fn listed_keys(screen: Str) -> Text { squeezed(screen.lines()[keys_row]) }

test "the review and the practice list all of their keys" {
  var seat = Seat.after_losing()
  expect listed_keys(seat.press("b"))
    == "↑↓ browse b losing move ←→ wins p practice n next round Esc menu q quit"

  always = "u undo p leave Esc menu q quit"
  expect listed_keys(seat.press("p")) == "←↑↓→ look Space flip Enter play ? hint {always}"
  expect listed_keys(seat.press(enter)) == "Enter don't wait {always}"
  expect listed_keys(seat.press(enter)) == always

  _ = seat.press("pn")
  _ = seat.finish_round()
  expect listed_keys(seat.press("bp")) == "←↑↓→ look Space flip Enter play Tab dept ? hint {always}"
}

test "hints change department and mode" {
  var seat = Seat.after_first_round()
  _ = seat.press("n")
  for move in [
    only(0, :scale(:small)),
    only(1, :color(:blue)),
    hide(0, :color(:blue)),
    hide(1, :material(:clay)),
  ] {
    _ = seat.play(move)
  }

  screen = seat.press("bp")
  expect top_words(screen) == "Practice · Round 2 Player 2 can force a win"
  expect screen.contains("Kitchen: 16 goods") and screen.contains("Garden: 16 goods")

  previews = seat.press("?") + seat.press("?")
  expect previews.contains("Kitchen, hide large: keeps 11")
  expect previews.contains("Garden, only small: keeps 9")
}

test "the computer opens a practice in the department of the person's move before" {
  var seat = Seat.after_losing_second_round()
  expect seat.press("{up}{up}").contains("Move 2 of 4")

  // Previewing an alternative in another department makes no difference.
  if each(false, true) { expect seat.press(right).contains("in Garden wins") }
  for _ in 0..6 {
    screen = seat.press("p")
    expect screen.contains("Head Buyer picks only tin") and screen.contains("Kitchen, only tin: ")
    _ = seat.press("p")
  }
}

test "hints cover every department, and after u the computer answers the move that's played next" {
  var seat = Seat.after_losing_second_round()
  _ = seat.press("{up.repeat(3)}p")
  previews = seat.press("?") + seat.press("?")
  expect previews.contains("Kitchen, hide large: ") and previews.contains("Garden, only small: ")

  screen = seat.play(hide(1, :color(:green)))
  expect screen.contains("Head Buyer picks hide tin") and screen.contains("Garden, hide tin: ")
  _ = seat.wait(each(0s, 2s))
  _ = seat.press("u")
  again = seat.play(hide(0, :color(:red)))
  expect again.contains("Head Buyer picks hide tin") and again.contains("Kitchen, hide tin: ")
}

// Practices the round from its first move, and plays each hint that's given. The opener can always
// force a win, so that has to win, whatever the other player does.
fn expect_hints_to_win(edit seat: Seat) {
  opener = seat.match_state().name_of(seat.round().turns[0].player)
  var screen = seat.press("{up.repeat(30)}p")
  while not screen.contains("won the practice!") {
    round = seat.app.practice?.round else panic("the practice was dropped")
    screen = seat.press("?")
    expect top_words(screen).ends_with("{opener} can force a win")
    expect listed_keys(screen).ends_with("u undo p leave Esc menu q quit")
    expect_preview(screen, round.catalog, seat.cursor())
    expect_tag_counts(screen, round.catalog, seat.cursor())
    if round.turns.size % 2 == 0 {
      expect screen.contains("Hint: {move_name(seat.cursor())} wins (")
        and screen.contains(" would).")
    } else if screen.contains("No move wins from here.") {
      _ = seat.aim_at(legal_moves(round.catalog)[0])
    } else {
      expect screen.contains(" picks {filter_name(seat.cursor().filter)}…")
    }

    screen = seat.press(enter)
  }

  expect screen.contains("{opener} won the practice!")
  _ = seat.press("p")
}

test "in every round, following the hints wins, and the screen has room for it all" {
  opponent = each(opponents)
  var seat = Seat.against(opponent)
  while seat.match_state().series.champion() is none {
    _ = seat.press("n")

    // Between friends each opener wins, which takes the match to its fifth round.
    _ = seat.finish_round_perfectly()
    expect_hints_to_win(edit seat)
  }

  expect seat.round().catalog.size == if opponent is :friend { 4 } else { 3 }
}

test "the top line, the prompt and the winner are in their players' colors" {
  var seat = Seat.after_first_round()
  _ = seat.press("{up}p")
  expect seat.style_of(top_row, "Player 1 can force a win").color == :cyan
  expect seat.style_of(message_row, "Player 2 to move").color == :magenta
  _ = seat.press("{enter}?{enter}")
  expect seat.style_of(message_row, "Player 1 won the practice!").color == :cyan

  seat = Seat.after_losing()
  _ = seat.press("bp{enter}")
  expect seat.style_of(top_row, "Head Buyer can force a win").color == :magenta
  _ = seat.wait(2s)
  expect seat.style_of(message_row, "Head Buyer won the practice!").color == :magenta
}

test "a hint is bold, and green only if a move wins" {
  var seat = Seat.after_first_round()
  _ = seat.press("kp?")
  expect seat.style_of(message_row, "No move wins from here.") == Style { bold: true }

  _ = seat.press("pkp?")
  expect seat.style_of(message_row, "Hint: hide gold in Kitchen wins (6 moves would).")
    == Style { color: :green, bold: true }
}

test "after a practice the computer chooses as it would have, and a real round has no help" {
  var seat = Seat.after_losing()
  _ = seat.press(each("", "b{right}{right}p{enter}{enter}?{enter}{enter}?{enter}p"))
  _ = seat.press("n")
  picked = seat.play(only_red)
  expect ["only tin", "only play", "only storage", "only display", "hide clay"].any(
    filter => picked.contains("picks {filter}…")
      and picked.contains("Kitchen, {filter}: keeps 1, removes 2")
  )

  var steady = Seat.in_second_round()
  expect steady.play(only_red) == picked
  for key in ["p", "?", "u"] { expect seat.press(key) == picked }

  screen = seat.wait(2s)
  expect screen.contains("Your move") and not (picked + screen).contains("force a win")
  for key in ["p", "?", "u"] { expect seat.press(key) == screen }
}

test "this match and the next go just the same however they're practiced" (
  seed: u64,
  choices: [u8; 12],
) {
  var steady = Seat.against(opponents[Int(seed % 4)], seed)
  review = steady.finish_round()
  var practiced = copy steady
  _ = practiced.press("{up.repeat(choices[0] % 4)}p")
  keys = [right, " ", enter, "j{enter}", "?", "?{enter}", "u", "n", "b", "pp"]
  for choice in choices {
    _ = practiced.press(keys[choice % keys.size])
    expect practiced.wait(1s).starts_with(" Practice")
  }

  expect practiced.press("p{down.repeat(3)}") == review
  expect practiced.press("n") == steady.press("n")
  expect practiced.finish_round() == steady.finish_round()
  expect practiced.round() == steady.round()
  expect practiced.press(escape) == steady.press(escape)
  expect practiced.press("j{enter}y") == steady.press("j{enter}y")
}
