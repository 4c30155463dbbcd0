import ./app { opponents }
import ./catalog { Catalog, Move, after_move, legal_moves }
import ./computer { Level }
import ./goods { Filter, Mode, all_tags }
import ./keyboard { down, enter, escape, left, right, shift_tab, tab, up }
import ./samples { hide, only }
import ./screens {
  color_of, expect_preview, expect_tag_counts, goods_marked, keys_row, listing, message_row,
  top_row,
}
import ./seat { Seat }
import ./shop { department_title }
import ./solver { Solver }

// Plays a winning first move, after which the computer's reply can't end the round.
fn facing_a_reply(level: Level) -> Seat {
  var seat = Seat.against(:computer(level)), solver = Solver.new()
  _ = seat.aim_at(solver.winning_moves(seat.round().catalog)[0])
  _ = seat.press(enter)
  seat
}

test "Enter leaves just the goods that the preview showed, and passes the turn" {
  var seat = Seat.against(:friend)
  preview = seat.press("{down}{right} ")
  expect preview.contains("Kitchen, hide tin: keeps") and preview.contains("Player 1 to move")

  screen = seat.press(enter)
  expect goods_marked(preview, "●") == listing(0, seat.round().catalog[0])
  expect screen.contains("Player 2 to move")
  expect screen.contains("Player 1 played hide tin in Kitchen")
}

test "the whole screen has room for every good of the first round, under every filter" {
  var seat = Seat.against(each(opponents))
  seat.session.resize(each((80, 24), (81, 25), (200, 60)))
  catalog = seat.round().catalog
  expect catalog[0].size == 24
  for mode in Mode.all {
    for tag in all_tags {
      move = Move { department: 0, filter: Filter { mode, tag } }
      expect_preview(seat.aim_at(move), catalog, move)
    }
  }
}

test "the computer's turn has room for the most goods that a first move can leave" {
  var seat = Seat.against(:computer(:easy), seed: 7)
  start = seat.round().catalog
  gentlest =
    legal_moves(start).max_by(move => after_move(start, move)[0].size) else panic("no move")
  _ = seat.aim_at(gentlest)
  screen = seat.press(enter)
  expect screen.contains(" picks ") and seat.round().catalog[0].size == 22
  expect_preview(screen, seat.round().catalog, seat.match_state().cursor)
}

fn last_legal_move(catalog: Catalog) -> Move? { legal_moves(catalog).last() }

fn expect_preview_to_be_played(edit seat: Seat) {
  (before, move, screen) = (seat.round().catalog, seat.match_state().cursor, seat.press(""))
  expect_preview(screen, before, move)
  expect_tag_counts(screen, before, move)
  expect seat.highlighted().contains("{department_title(move.department)}: ")
  expect screen.lines()[keys_row].ends_with("q quit")

  _ = seat.press(enter)
  kept = seat.round().catalog[move.department]
  expect goods_marked(screen, "●") == listing(move.department, kept)
}

test "on every turn of a match, the screen previews the move that Enter then plays" {
  var seat = Seat.against(each(opponents))
  while seat.match_state().series.champion() is none {
    seat.play_each_turn(last_legal_move, expect_preview_to_be_played)
    _ = seat.press("n")
  }
}

test "an illegal filter isn't played" {
  var seat = Seat.against(:friend)
  screen = seat.press("{enter}{enter}")
  expect seat.round().turns.size == 1
  expect screen.contains("removes nothing") and screen.contains("Player 2 to move")
}

test "the vi keys move the cursor too" {
  var seat = Seat.against(:friend)
  expect seat.press("jjllkh").contains("only tin")
}

test "the second round has two departments, and Tab goes around them" {
  var seat = Seat.against(:friend)
  expect seat.press("n").contains("Round 1")
  expect seat.finish_round().contains("won the round!")
  expect seat.press("n").contains("Round 2")
  expect seat.press(tab).contains("Garden, only red")
  expect seat.press(tab).contains("Kitchen, only red")
  expect seat.press(shift_tab).contains("Garden, only red")
}

test "with three departments, Tab and Shift-Tab go opposite ways" {
  var seat = Seat.against(:friend)
  seat.skip_rounds(2)
  expect seat.press(shift_tab).contains("Study, only red")
  expect seat.press(shift_tab).contains("Garden, only red")
  expect seat.press(tab).contains("Study, only red")
}

test "a window that's too small says so, and no move is played unseen" {
  var seat = Seat.against(:friend)
  seat.session.resize(each((79, 24), (80, 23)))
  expect seat.press(enter).contains("Make the window at least 80 by 24")
  expect seat.round().turns.is_empty()
  _ = seat.press("qy")
  expect seat.session.has_quit()
}

test "in a window that's too small, the computer waits and Esc does nothing" {
  var seat = facing_a_reply(:hard)
  preview = seat.press("")
  seat.session.resize((80, 23))
  _ = seat.press(escape)
  seat.session.advance(1m)
  _ = seat.press(enter)
  seat.session.resize((80, 24))
  expect seat.press("") == preview
}

test "the menu's cursor wraps around, and each row starts the opponent that it names" {
  (keys, row, heading) = each(
    ("", "▸ Window Shopper  easy", "You 0 : 0 Window Shopper"),
    ("j", "▸ Bargain Hunter  medium", "You 0 : 0 Bargain Hunter"),
    ("kk", "▸ Head Buyer      hard", "You 0 : 0 Head Buyer"),
    (up, "▸ A friend        two players", "Player 1 0 : 0 Player 2"),
  )
  var seat = Seat.new()
  expect seat.press(keys).contains(row) and seat.press(enter).contains(heading)
}

test "the menu has the rules and every opponent, and Esc goes back to it" {
  var seat = Seat.new()
  menu = seat.press("")
  for text in [
    "keep at least one", "▸ Window Shopper", "Bargain Hunter", "Head Buyer", "A friend",
  ] {
    expect menu.contains(text)
  }

  expect seat.press("jj{enter}").contains("You 0 : 0 Head Buyer")
  expect seat.press(escape).contains("▸ Resume")
}

test "the computer previews its move for two seconds, whatever is pressed, and then plays it" {
  var seat = facing_a_reply(each(Level.all))
  preview = seat.press("")
  expect preview.contains(" picks ")
  expect seat.press("{down}{right} {tab}") == preview

  seat.session.advance(1999ms)
  expect seat.press("") == preview

  seat.session.advance(1ms)
  expect seat.press("").contains("Your move")
  expect goods_marked(preview, "●") == listing(0, seat.round().catalog[0])
}

// However long a person waits, only Enter plays their move, and the reply then comes by itself.
fn expect_only_the_reply_to_be_timed(edit seat: Seat) {
  played = seat.round().turns.size
  seat.session.advance(1m)
  _ = seat.press(enter)
  expect seat.round().turns.size == played + 1

  seat.session.advance(2s)
  expect not seat.press("").contains(" picks ")
}

test "the computer takes each of its turns by itself, and never the person's" {
  var seat = Seat.against(:computer(:hard))
  seat.skip_rounds(1)
  seat.play_each_turn(last_legal_move, expect_only_the_reply_to_be_timed)
  expect seat.round().turns.size >= 4
}

test "the computer answers in the department that was played in, and not one that was previewed" {
  var seat = Seat.in_second_round()
  expect seat.press(tab).contains("Garden, only red")
  picked = seat.play(hide(0, :purpose(:storage)))
  expect picked.contains("Head Buyer picks only tin")
  expect picked.contains("Kitchen, only tin: keeps 1, removes 8")
  _ = seat.press(escape)
  expect seat.press(enter) == picked
}

test "the same shelf stays on the screen until its department is finished" {
  var seat = Seat.in_second_round()
  expect seat.play(hide(1, :color(:green))).contains("Garden, hide tin: keeps 9, removes 1")
  screen = seat.wait(2s)
  expect screen.contains("Your move") and seat.highlighted().contains("Garden: 9 goods")

  picked = seat.play(only(1, :purpose(:storage)))
  expect picked.contains("Garden: done")
  expect picked.contains("Kitchen, hide large: keeps 11, removes 5")
}

test "the computer follows the latest move, and not an earlier one" {
  var seat = Seat.in_second_round()
  expect seat.play(hide(0, :color(:red))).contains("Kitchen, hide tin: keeps 11, removes 2")
  _ = seat.wait(2s)
  expect seat.play(hide(1, :scale(:large))).contains("Garden, hide tin: keeps 10, removes 2")
}

test "the easier opponents answer in the same department too" {
  var seat = Seat.in_second_round(each(Level.easy, Level.medium))
  department: Size = each(0, 1)
  screen = seat.play(hide(department, :color(:red)))
  catalog = seat.round().catalog
  expect seat.cursor().department == department and legal_moves(catalog).has(seat.cursor())
  expect_preview(screen, catalog, seat.cursor())
}

test "the Head Buyer leaves a department just when all of its winning moves are elsewhere" {
  start = Seat.in_second_round()
  catalog = start.round().catalog
  var solver = Solver.new(), departures = 0
  for move in legal_moves(catalog).filter(move => move.filter.mode is :only) {
    var seat = copy start
    _ = seat.play(move)
    wins = solver.winning_moves(after_move(catalog, move))
    can_stay = wins.is_empty() or wins.any(win => win.department == move.department)
    expect wins.is_empty() or wins.has(seat.cursor())
    expect (seat.cursor().department == move.department) == can_stay
    if not can_stay { departures += 1 }
  }

  expect departures > 0
}

test "the loser opens the next round between friends" {
  var seat = Seat.against(:friend)
  for _ in 0..2 {
    loser = if seat.finish_round().contains("Player 1 won") { "Player 2" } else { "Player 1" }
    expect seat.press("n").contains("{loser} to move")
  }
}

test "perfect play beats the hardest opponent, and careless play doesn't" {
  var seat = Seat.against(:computer(:hard))
  for _ in 0..2 {
    expect seat.finish_round_perfectly().contains("You won the round!")
    expect seat.press("n").contains("Your move")
  }

  for _ in 0..2 {
    expect seat.finish_round().contains("Head Buyer won the round!")
    expect seat.press("n").contains("Your move")
  }

  expect seat.finish_round().contains("Head Buyer won the match!")
  expect seat.press("n").contains("You 2 : 3 Head Buyer")
}

test "whatever keys are pressed, the review is there just when the round is over" (
  seed: u64,
  choices: [u8; 60],
) {
  var seat = Seat.new(seed)
  _ = seat.press("j".repeat(choices[0] % 4) + enter)
  keys = [up, down, right, "h", " ", tab, enter, "j{enter}", "l{enter}", "{tab}{enter}", "b", "n"]
  for choice in choices {
    screen = seat.press(keys[choice % keys.size])
    expect screen.contains("↑↓ browse") == legal_moves(seat.round().catalog).is_empty()
  }
}

test "the score and each turn's prompt are in their players' colors" {
  var seat = Seat.against(each(opponents), seed: 21)
  for _ in 0..2 {
    state = seat.match_state()
    expect seat.style_of(top_row, state.name_of(:one)).color == :cyan
    expect seat.style_of(top_row, state.name_of(:two)).color == :magenta

    mover = state.series.round.to_move
    expect seat.style_of(message_row, state.name_of(mover)).color == color_of(mover)
    _ = seat.press(enter)
  }
}

test "the menu and each kind of turn list their keys on the last row" {
  var seat = Seat.new(21)
  expect seat.press("").lines()[keys_row] == " ↑↓ opponent  Enter start  q quit"
  expect seat.press("jj{enter}").lines()[keys_row]
    == " ←↑↓→ preview  Space only/hide  Enter play  Esc menu  q quit"
  expect seat.play(only(0, :color(:red))).lines()[keys_row] == " Enter don't wait  Esc menu  q quit"
  expect seat.press("{enter}n").lines()[keys_row]
    == " ←↑↓→ preview  Space only/hide  Enter play  Tab department  Esc menu  q quit"
}

test "the cursor forgets the fourth column once it has crossed the row of sizes" {
  var seat = Seat.against(:computer(:hard), seed: 21)
  expect seat.press(left).contains("Kitchen, only gold: ")
  for tag in ["clay", "large", "storage"] {
    expect seat.press(down).contains("Kitchen, only {tag}: ")
  }

  for tag in ["large", "glass", "green"] { expect seat.press(up).contains("Kitchen, only {tag}: ") }
}

test "the README's first round goes as it's shown" {
  var seat = Seat.new(21)
  expect seat.press("{down}{down}{enter}").contains("Kitchen, only red: keeps 8, removes 16")
  expect seat.press(enter).contains("Head Buyer picks only clay…")
  expect seat.wait(2s).contains("Head Buyer won the round! Move 1 lost it.")
  expect seat.press("b").contains("Move 1 of 2")
  expect seat.press(right).contains("Instead, hide red in Kitchen wins (6 moves would).")
  expect seat.press("p").contains("You can force a win")

  _ = seat.press("qy")
  expect seat.session.has_quit()
}
