// Leaving a match or a practice for the menu or a question, and coming back, by the keys.
import ./keyboard { down, enter, escape, right, tab, up }
import ./samples { only }
import ./screens { expect_preview, keys_row, squeezed }
import ./seat { Seat }

const start_question = "Abandon the match and start another? y/n"
const quit_question = "Abandon the match and quit? y/n"

fn after_last_round() -> Seat {
  var seat = Seat.after_first_round()
  while seat.match_state().series.champion() is none {
    _ = seat.press("n")
    _ = seat.finish_round()
  }

  seat
}

test "a match can be resumed after an arrow key that arrives as Esc and two letters" {
  var seat = Seat.after_first_round()
  screen = seat.press("n{tab} {down}")
  expect screen.contains("Garden, hide wood: keeps 13, removes 3")
  expect screen.contains("Kitchen: 16 goods") and screen.contains("Garden: 16 goods")
  expect screen.contains("Player 2 to move")

  _ = seat.press(escape)
  menu = seat.press("[B")
  expect seat.press(enter) == screen
  expect menu.contains("▸ Resume          Round 2 · Player 1 1 : 0 Player 2")
}

test "a review is resumed at the move and the alternative that were being browsed" {
  var seat = Seat.after_first_round()
  screen = seat.press("{up}{up}{right}")
  expect screen.contains("Move 1 of 3") and screen.contains("Instead, ")
  expect seat.press(escape).contains("Enter resume")
  expect seat.press(down).contains("Enter start")
  expect seat.press("{up}{enter}") == screen
}

test "Resume is above the opponents, and only there once a match has started" {
  var seat = Seat.new()
  expect not seat.press("").contains("Resume")

  menu = seat.press("{enter}{escape}")
  expect menu.contains("that's you.") and not menu.contains("…")
  for title in ["Window Shopper", "Bargain Hunter", "Head Buyer", "A friend", "Resume"] {
    expect seat.press(down).contains("▸ {title}")
  }
}

test "the computer waits while the players are away, and then previews its move in full" {
  (leave, come_back) = each((escape, enter), ("q", "n"), ("q", escape))
  var seat = Seat.against(:computer(:hard), seed: 21)
  preview = seat.play(only(0, :color(:red)))
  expect preview.contains("picks only clay") and preview.contains("You 0 : 0 Head Buyer")

  seat.session.advance(each(0s, 1999ms))
  away = seat.press(leave)
  seat.session.advance(5s)
  expect seat.press("") == away and seat.press(come_back) == preview

  seat.session.advance(1999ms)
  expect seat.press("") == preview

  seat.session.advance(1ms)
  expect seat.press("").contains("You 0 : 1 Head Buyer")
  expect seat.round().turns[1].move == only(0, :material(:clay))
}

test "starting another match asks first, and goes ahead only at y" {
  var seat = Seat.after_first_round()
  _ = seat.press(escape)
  menu = seat.press("jjj")
  expect menu.contains("Resume          Round 1 · Player 1 1 : 0 Player 2")

  asked = seat.press(enter)
  expect asked.contains(start_question)
  for key in [enter, up, "j", " ", "Y", "q"] { expect seat.press(key) == asked }
  expect seat.press(each("n", escape)) == menu

  screen = seat.press("{enter}y")
  round = seat.round()
  expect screen.contains("Round 1") and screen.contains("You 0 : 0 Head Buyer")
  expect round.catalog[0].size == 24 and round.turns.is_empty() and not screen.contains("Abandon")
  expect_preview(screen, round.catalog, seat.match_state().cursor)
}

test "q asks first, and quits only at y" {
  var seat = Seat.after_first_round()
  review = seat.press("")
  asked = seat.press("q")
  expect not seat.session.has_quit() and asked.contains(quit_question)

  for key in [enter, up, "q"] { expect seat.press(key) == asked }
  expect seat.press("n") == review and review.contains("Move 3 of 3")
  expect seat.press("q") == asked and seat.press(escape) == review
  expect not seat.session.has_quit()

  _ = seat.press("qy")
  expect seat.session.has_quit()
}

test "a finished match can be resumed, and is replaced without a question" {
  var seat = after_last_round()
  review = seat.press("")
  expect review.contains("won the match!")
  expect seat.press(escape).contains("▸ Resume") and seat.press(enter) == review

  _ = seat.press(escape)
  expect seat.press("j{enter}").contains("You 0 : 0 Window Shopper")
}

test "q asks on the menu too" {
  var seat = Seat.after_first_round()
  menu = seat.press(escape)
  expect seat.press("q").contains(quit_question) and seat.press("n") == menu
  expect not seat.session.has_quit()

  _ = seat.press("qy")
  expect seat.session.has_quit()
}

test "q doesn't ask when there's no match, or a finished one" {
  var seat = each(Seat.new(), after_last_round())
  _ = seat.press(each("", escape))
  _ = seat.press("q")
  expect seat.session.has_quit()
}

test "a question hides nothing but the row of keys" {
  var seat = Seat.against(:friend, seed: 21)
  screen = seat.press("")
  asked = seat.press("q")
  expect asked.lines()[..keys_row] == screen.lines()[..keys_row]
    and asked.lines()[keys_row].trim() == quit_question
  expect_preview(asked, seat.round().catalog, seat.match_state().cursor)
}

test "a question shows in a window that's too small, and can be answered there" {
  var seat = Seat.against(:friend, seed: 21)
  screen = seat.press("")
  seat.session.resize(each((60, 20), (12, 4), (40, 1)))
  expect squeezed(seat.press("q")) == quit_question
  expect seat.press("n").contains("Make the")
  seat.session.resize((80, 24))
  expect seat.press("") == screen

  _ = seat.press(escape)
  _ = seat.press("j{enter}")
  seat.session.resize((60, 20))
  expect seat.press("").contains(start_question)
  _ = seat.press("y")
  expect seat.match_state().opponent == :computer(:easy) and not seat.session.has_quit()

  seat.session.resize((0, 0))
  _ = seat.press("qy")
  expect seat.session.has_quit()
}

// Ways to leave a match and come back to it.
const detours: List<List<Text>> = [
  [escape, enter],
  [escape, "[B", "jjjjj", " {tab}bny", enter],
  [escape, "j{enter}", enter, "n", "k{enter}"],
  [escape, "k{enter}", escape, "j{enter}"],
  ["q", "{enter}jl {tab}bq", "n"],
  ["q", escape],
  [escape, "q", "j{enter}", "n", enter],
]

test "a match goes just the same however often it's interrupted" (
  seed: u64,
  choices: [(u8, u8); 30],
) {
  opponent = opponents[Int(seed % 4)]
  var steady = Seat.against(opponent, seed), interrupted = Seat.against(opponent, seed)
  keys = [up, right, " ", tab, enter, "j{enter}", "l{enter}", "{tab}j{enter}", "b", "n", "y"]
  for (choice, detour) in choices {
    for key in detours[detour % detours.size] {
      interrupted.session.advance(1500ms)
      _ = interrupted.press(key)
    }

    key = keys[choice % keys.size]
    expect interrupted.press(key) == steady.press(key)
    expect not interrupted.session.has_quit()
  }
}

test "the menu and a question keep a practice, with its hint and its moves to take back" {
  var seat = Seat.after_losing()
  start = seat.press("bp?")
  expect start.contains("Hint: ")
  expect seat.press(escape).contains("▸ Resume          Round 1 · You 0 : 1 Head Buyer")
  expect seat.press("p?u{enter}") == start
  expect seat.press("q").contains(quit_question) and seat.press("p?un") == start

  hinted = seat.cursor()
  later = seat.press("{enter}{enter}?")
  _ = seat.press(escape)
  expect seat.press("j{enter}").contains(start_question) and seat.press("nk{enter}") == later
  expect seat.press("u").contains("Kitchen: 24 goods") and seat.cursor() == hinted
}

test "the computer waits in a practice too, and then previews its move in full" {
  var seat = Seat.after_losing()
  preview = seat.press("p")
  _ = seat.wait(1999ms)
  (leave, size, come_back) =
    each((escape, (80, 24), enter), ("q", (80, 24), "n"), ("p{enter}", (79, 24), ""))
  seat.session.resize(size)
  _ = seat.press(leave)
  _ = seat.wait(5s)
  seat.session.resize((80, 24))
  expect seat.press(come_back) == preview and seat.wait(1999ms) == preview
  expect seat.wait(1ms).contains("Head Buyer won the practice!")
}

test "in an unfinished match, even a finished practice asks first" {
  var seat = Seat.after_losing()
  expect seat.press("p{enter}").contains("won the practice!")
  expect seat.press("q").contains(quit_question) and not seat.session.has_quit()

  _ = seat.press("n{escape}")
  expect seat.press("j{enter}").contains(start_question)
  expect seat.press("y").contains("You 0 : 0 Window Shopper") and seat.app.practice is none
}

test "a finished match can be practiced, and nothing asks" {
  var seat = after_last_round()
  screen = seat.press("p")
  expect screen.contains("Practice · Round {seat.match_state().series.round_number()}")

  var quitting = copy seat
  _ = quitting.press("q")
  expect quitting.session.has_quit()

  _ = seat.press(escape)
  expect seat.press(enter) == screen
  _ = seat.press(escape)
  expect seat.press("j{enter}").contains("You 0 : 0 Window Shopper") and seat.app.practice is none
}
