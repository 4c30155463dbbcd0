import ./catalog { after_move, legal_moves }
import ./computer { Level }
import ./solver { Solver }

// Opens with a move that gives the win away, and leaves more than 10 goods.
fn after_a_slip(level: Level, seed: u64, edit solver: Solver) -> MatchState {
  var state = MatchState.new(:computer(level), seed)
  start = state.series.round.catalog
  state.cursor = legal_moves(start).first_where(move => {
    next = after_move(start, move)
    next[0].size > 10 and solver.is_won(next)
  }) else panic("this deal has no such move")

  state.play_cursor()
  state
}

test "each opponent plays at its own level" {
  var solver = Solver.new(), can_slip = Set<Level>(), can_lose_at_once = Set<Level>()
  for level in Level.all {
    for seed in 0..10 {
      var state = after_a_slip(level, u64(seed), edit solver)
      state.play_cursor()
      next = state.series.round.catalog
      if solver.is_won(next) { can_slip.add(level) }
      if legal_moves(next).any(move => after_move(next, move)[0].size == 1) {
        can_lose_at_once.add(level)
      }
    }
  }

  expect can_slip == Set.of([Level.easy, Level.medium])
  expect can_lose_at_once == Set.of([Level.easy])
}
