import random
import ./app { opponents }
import ./catalog { Move, after_move, legal_moves }
import ./goods { Tag }
import ./keyboard { down, escape, left, right, up }
import ./review { find_losing_turn }
import ./round { Round }
import ./samples { hide, only }
import ./screens {
  color_of, expect_preview, first_panel_row, goods_marked, keys_row, listing, message_row,
  panel_lines, squeezed,
}
import ./seat { Seat }
import ./shop { department_title, filter_name }
import ./solver { Solver }

test "after a round, b goes back to the move that lost it, and shows what would have won" {
  var seat = Seat.against(:computer(:hard))
  ending = seat.finish_round()
  round = seat.round()
  at = find_losing_turn(round) else panic("the opener always has a win")
  expect ending.contains("Head Buyer won the round! Move {at + 1} lost it")
  expect ending.contains("keeps 1, removes")

  mistake = seat.press("b")
  expect mistake.lines()
    .any(line => line.contains("▸ {at + 1}.  You") and line.contains("lost the round"))
  expect goods_marked(mistake, "●") == listing(0, round.turns[at + 1].before[0])

  var solver = Solver.new()
  better = solver.winning_moves(round.turns[at].before)[0]
  alternative = seat.press(right)
  expect alternative.contains("Instead, {move_name(better)} wins")
  expect alternative.contains("Kitchen, {filter_name(better.filter)}: keeps")
  expect seat.round() == round
}

test "every move of a long round can be browsed" {
  var seat = Seat.against(:friend)
  seat.skip_rounds(2)
  var screen = seat.finish_round()
  turns = seat.round().turns
  expect turns.size > 4
  for at, turn in reverse turns {
    expect screen.lines()
      .any(line => line.contains("▸ {at + 1}.") and line.contains(move_name(turn.move)))
    screen = seat.press(up)
  }
}

// What the review should say of each move. It blames the last one that gave a win away, whoever
// made it, which is another way to find the loser's last move from a won position.
fn fair_remarks(round: Round, edit solver: Solver) -> List<Text> {
  var remarks = List<Text>(), blamed: Size? = none
  for at, turn in round.turns {
    if not solver.is_won(turn.before) {
      remarks.push("had no winning move")
    } else if solver.is_won(after_move(turn.before, turn.move)) {
      remarks.push("missed a win")
      blamed = at
    } else {
      remarks.push("a winning move")
    }
  }

  if blamed is some(at) { remarks[at] = "lost the round" }
  remarks
}

// The color that a remark should have, and whether it should be dim.
fn look_of(remark: Str) -> (tui.Color, Bool) {
  match remark {
    "a winning move" => (:green, false)
    "missed a win" => (:yellow, false)
    "lost the round" => (:red, false)
    "had no winning move" => (:usual, true)
    else => panic("{remark} isn't a remark")
  }
}

// Expects each move that's listed to have its player's color and its remark's, and the winner
// theirs.
fn expect_colors(edit seat: Seat, remarks: [Text]) {
  (state, lines) = (seat.match_state(), seat.press("").lines().map(line => Text(line)))
  turns = state.series.round.turns
  for at, turn in turns {
    row = lines.find_where(line => line.contains(" {at + 1}. ")) else continue
    expect seat.style_of(row, state.name_of(turn.player)).color == color_of(turn.player)
    style = seat.style_of(row, remarks[at])
    expect (style.color, style.dim) == look_of(remarks[at])
  }

  winner = turns[turns.size - 1].player
  expect seat.style_of(message_row, "{state.name_of(winner)} won").color == color_of(winner)
}

// Goes once around the other moves that would have won on the turn that's showing. Each comes with
// the count of all that win there.
fn expect_alternatives(edit seat: Seat, at: Size, edit solver: Solver) {
  turn = seat.round().turns[at]
  winning =
    legal_moves(turn.before).filter(move => not solver.is_won(after_move(turn.before, move)))
  others = winning.filter(move => move != turn.move)
  expect seat.press("").contains("←→ wins") == not others.is_empty()
  for move in others {
    screen = seat.press(right)
    expect screen.contains("Instead, {move_name(move)} wins ({winning.size} move")
    expect_preview(screen, turn.before, move)
  }

  screen = seat.press(right)
  expect not screen.contains("Instead")
  expect_preview(screen, turn.before, turn.move)
}

// A practice from the turn that's showing gives the same count in its hint as the review does.
fn expect_same_count_in_hint(edit seat: Seat) {
  review = seat.press(right)
  hint = seat.press("p?")
  if review.contains("Instead") and not hint.contains(" picks ") {
    expect count_shown(hint) == count_shown(review)
  }

  _ = seat.press("p{left}")
}

fn count_shown(screen: Str) -> Int {
  screen.cut_text(" wins (").1?.cut(' ').0.to_int() else panic("there's no count in {screen}")
}

// Browses a finished round from its last move to its first, and then to the one that lost it.
fn expect_review(edit seat: Seat) {
  (state, round) = (seat.match_state(), seat.round())
  var solver = Solver.new()
  remarks = fair_remarks(round, edit solver)
  blamed = remarks.find("lost the round")
  cause = if blamed is some(at) { "Move {at + 1} lost it." } else { "Not one slip" }
  winner = state.name_of(round.turns[round.turns.size - 1].player)
  rows = List.filled_by(round.turns.size, at => {
    turn = round.turns[at]
    "{at + 1}. {state.name_of(turn.player)} {move_name(turn.move)} {remarks[at]}"
  })

  for at, turn in reverse round.turns {
    screen = seat.press("")
    expect screen.contains("Move {at + 1} of {round.turns.size} ")
    expect screen.lines().any(line => line.starts_with(" {winner} won ") and line.contains(cause))
    listed = panel_lines(screen).map(line => squeezed(line.replace("│", "")))
    expect listed.has("▸ {rows[at]}")
    expect listed.all(row => row.is_empty() or row == "▸ {rows[at]}" or rows.has(row))

    stock = turn.before[turn.move.department].size
    expect seat.highlighted().contains("{department_title(turn.move.department)}: {stock} goods")
    expect_preview(screen, turn.before, turn.move)
    expect_colors(edit seat, remarks)
    expect_alternatives(edit seat, at, edit solver)
    expect_same_count_in_hint(edit seat)
    _ = seat.press(up)
  }

  expect seat.press("{down}{left}b").contains("b losing move") == (blamed is not none)
  if blamed is some(at) {
    expect_preview(seat.press(""), round.turns[at].before, round.turns[at].move)
  }

  expect seat.round() == round
}

test "each round's review shows its own moves, in their departments, and judges them rightly" {
  seed = each(1, 2)
  var seat = Seat.against(each(opponents), u64(seed)), rng = random.new(seed)
  while seat.match_state().series.champion() is none {
    _ = seat.finish_round_by(catalog => rng.choice(legal_moves(catalog)))
    expect_review(edit seat)
    _ = seat.press("n")
  }
}

test "after perfect play, the review blames no move" {
  var seat = Seat.against(:computer(:hard))
  expect seat.finish_round_perfectly()
    .contains("You won the round! Not one slip, from start to finish.")
  expect_review(edit seat)
}

test "left and up undo right and down" {
  var seat = Seat.against(:computer(:hard))
  _ = seat.finish_round()
  mistake = seat.press("b")
  alternative = seat.press(right)
  expect seat.press("{right}{left}") == alternative and seat.press(left) == mistake
  expect seat.press(down).contains("Move 2 of") and seat.press(up) == mistake
}

test "browsing leaves an alternative, and shows the move that was played" {
  var seat = Seat.against(:computer(:hard))
  _ = seat.finish_round()
  _ = seat.press("b")
  reply = seat.press(down)
  expect seat.press("b{right}").contains("Instead") and seat.press(down) == reply
}

test "the move that won the round isn't offered instead of itself" {
  var seat = Seat.against(:friend)
  _ = seat.finish_round()
  last = seat.round().turns.last() else panic("a round has moves")
  for _ in legal_moves(last.before) {
    expect not seat.press(right).contains("Instead, {move_name(last.move)} wins")
  }
}

test "the review counts a winning move that was played, as a hint does" {
  var seat = Seat.against(:friend, seed: 21)
  _ = seat.play(hide(0, :scale(:medium)))
  ending = seat.play(only(0, :color(:blue)))
  expect seat.press(right).contains("Instead, only clay in Kitchen wins (2 moves would).")
  expect seat.press(right) == ending
  expect ending.contains("Kitchen, only blue: keeps") and not ending.contains("Instead")
  expect seat.press("p?").contains("Hint: only clay in Kitchen wins (2 moves would).")
}

test "a winning move that was played is counted, but isn't among the alternatives" {
  var seat = Seat.after_first_round()
  expect seat.press(right).contains("Instead, only large in Kitchen wins (8 moves would).")

  played = seat.press("{up}{up}")
  for tag in ["gold", "clay", "large", "play", "display"] {
    expect seat.press(right).contains("Instead, hide {tag} in Kitchen wins (6 moves would).")
  }

  expect seat.press(right) == played and played.contains("Kitchen, hide red: keeps")
}

// Player 1 has missed a win, Player 2 has handed it back, and Player 1 has taken it.
fn after_two_slips() -> Seat {
  var seat = Seat.against(:friend, seed: 21)
  for move in [only(0, :scale(:medium)), only(0, :color(:red)), only(0, :material(:glass))] {
    _ = seat.play(move)
  }

  seat
}

test "a move that was played and didn't win isn't counted" {
  var seat = after_two_slips()
  expect seat.press("b{right}").contains("Instead, only glass in Kitchen wins (1 move would).")
  expect seat.press("{up}{right}").contains("Instead, hide red in Kitchen wins (6 moves would).")
}

test "the review counts the winning moves of every department, and the computer's too" {
  var seat = Seat.after_losing_second_round()
  expect seat.press(right).contains("Instead, hide tin in Garden wins (2 moves would).")
  expect seat.press("{up}{up}{right}")
    .contains("Instead, hide blue in Garden wins (10 moves would).")
}

test "the list's colors say who moved, and how well" {
  var seat = after_two_slips()
  (first, second, third) = (first_panel_row, first_panel_row + 1, first_panel_row + 2)
  expect seat.style_of(first, "Player 1").color == :cyan
  expect seat.style_of(second, "Player 2").color == :magenta
  expect seat.style_of(third, "Player 1").color == :cyan
  expect seat.style_of(first, "missed a win").color == :yellow
  expect seat.style_of(second, "lost the round").color == :red
  expect seat.style_of(third, "a winning move").color == :green

  seat = Seat.after_first_round()
  expect seat.style_of(second, "had no winning move") == Style { dim: true }
}

// The numbers of the moves in the review's list.
fn listed_numbers(screen: Str) -> List<Int> {
  panel_lines(screen).filter_map(line => line.cut('.').0.words().last()?.to_int())
}

test "the list scrolls to keep the move before the one being browsed in sight" {
  var seat = Seat.against(:friend, seed: 21)
  hidden: List<Tag> = [
    :material(:clay),
    :material(:glass),
    :color(:blue),
    :color(:green),
    :material(:tin),
    :color(:gold),
  ]
  for tag in hidden { _ = seat.play(hide(0, tag)) }

  ending = seat.play(only(0, :scale(:large)))
  expect ending.contains("Player 1 won the round! Move 6 lost it.")
  expect listed_numbers(ending) == [4, 5, 6, 7]

  for (marked, first) in [(6, 4), (5, 4), (4, 3), (3, 2), (2, 1), (1, 1)] {
    screen = seat.press("k")
    expect listed_numbers(screen) == [first, first + 1, first + 2, first + 3]
    expect screen.contains("▸ {marked}.")
  }
}

test "with no losing move b does nothing, and a key that would do nothing isn't listed" {
  var seat = Seat.after_first_round()
  ending = seat.press("")
  expect seat.press("b") == ending
  expect seat.press("k").lines()[keys_row]
    == " ↑↓ browse  p practice  n next round  Esc menu  q quit"
}

test "l offers an alternative in bold green, and h goes back" {
  var seat = Seat.after_first_round()
  ending = seat.press("")
  _ = seat.press("l")
  expect seat.style_of(message_row, "Instead, only large in Kitchen wins (8 moves would).")
    == Style { color: :green, bold: true }
  expect seat.press("h") == ending
}

test "a lost match offers a practice but no next round, and Resume gives its final score" {
  var seat = Seat.against(:computer(:hard), seed: 21)
  seat.skip_rounds(2)
  ending = seat.finish_round()
  expect ending.lines()[keys_row].contains("p practice") and not ending.contains("n next round")
  expect seat.press(escape).contains("Resume          Round 3 · You 0 : 3 Head Buyer")
}
