// Leaving a match and coming back to it, by the keys.
import ./samples { hide, only }
import ./seat { Seat, down, escape }

// Player 1 has just won the first round, in three moves.
fn after_first_round() -> Seat {
  var seat = Seat.against(:friend, seed: 21)
  for move in [hide(0, :color(:red)), only(0, :color(:blue)), only(0, :material(:wood))] {
    _ = seat.play(move)
  }

  seat
}

test "a match can be resumed after an arrow key that arrives as Esc and two letters" {
  var seat = after_first_round()
  screen = seat.press("n\t {down}")
  expect screen.contains("Garden, hide wood: keeps 13, removes 3")
  expect screen.contains("Kitchen: 16 goods") and screen.contains("Garden: 16 goods")
  expect screen.contains("Player 2 to move")

  _ = seat.press(escape)
  menu = seat.press("[B")
  expect seat.press("\r") == screen
  expect menu.contains("▸ Resume          Round 2 · Player 1 1 : 0 Player 2")
}
