// The whole program's state: the menu, the match that was started from it, any practice from that
// match's review, and any question about abandoning the match.
import random { Rng }
import ./match_state { MatchState }
import ./opponent { Opponent }
import ./practice { Practice }

pub const opponents: List<Opponent> = [
  :computer(:easy),
  :computer(:medium),
  :computer(:hard),
  :friend,
]

pub type MenuItem = resume | start(Opponent)

// Something that would abandon the match, and so waits for a yes.
pub type Question = start_another(Opponent) | quit

pub type App {
  // This is none until the first match starts.
  pub match_state: MatchState? = none,
  // While there is one, it has the screen and the keys in place of the review.
  pub practice: Practice? = none,
  pub readonly is_in_menu: Bool = true,
  pub readonly menu_row: Size = 0,
  pub readonly question: Question? = none,
  rng: Rng,
  // Practices have seeds of their own, so that they don't change what later matches are dealt.
  practice_rng: Rng,
}

pub fn App.new(seed: u64) -> App {
  claim result.practices_only_in_review()

  App { rng: random.new(seed), practice_rng: random.stream(seed, 1) }
}

pub fn App.has_unfinished_match(self) -> Bool {
  // The 3 is written out, so that a change to `rounds_to_win` alone breaks the claim.
  claim result
    == (@match_state is some(state)
      and state.series.score(:one) < 3
      and state.series.score(:two) < 3)

  @match_state is some(state) and state.series.champion() is none
}

pub spec fn App.is_paused(self) -> Bool { @is_in_menu or @question is not none }

// The match is the same in every way, and so are those that would be dealt after it.
pub spec fn App.has_same_matches_as(self, other: App) -> Bool {
  identical(@match_state, other.match_state) and identical(@rng, other.rng)
}

pub spec fn App.practices_only_in_review(self) -> Bool {
  @practice is none or (@match_state is some(state) and state.review is not none)
}

pub fn App.menu(self) -> List<MenuItem> {
  var items = opponents.map(opponent => MenuItem.start(opponent))
  if @match_state is not none { items.insert(0, :resume) }
  items
}

// Leaves the match for the menu, with Resume chosen.
pub fn App.open_menu(edit self) {
  @is_in_menu = true
  @menu_row = 0
}

pub fn App.move_in_menu(edit self, rows: Int) {
  @menu_row = (@menu_row + rows).floor_mod(@menu().size)
}

pub fn App.choose_in_menu(edit self) {
  match @menu()[@menu_row] {
    :resume => @is_in_menu = false
    :start(opponent) if @has_unfinished_match() => @question = :start_another(opponent)
    :start(opponent) => @start_match(opponent)
  }
}

pub fn App.start_match(edit self, opponent: Opponent) {
  @match_state = MatchState.new(opponent, @rng.next())
  @practice = none
  @is_in_menu = false
  @question = none
}

// Does nothing unless the round is over.
pub fn App.start_practice(edit self) {
  claim if @match_state is some(state) and state.review is some(review) {
    @practice is some(practice)
      and practice.opponent == state.opponent
      and practice.starts_before(review.previewed_turn(state.series.round))
  }

  // The move to answer is the one that was really played before it.
  claim if @match_state is some(state) and state.review is some(review) and review.browsed_at > 0 {
    @practice is some(practice)
      and practice.lead_in == state.series.round.turns[review.browsed_at - 1].move
  }

  state = @match_state else return
  review = state.review else return
  turn = review.previewed_turn(state.series.round)
  lead_in = state.series.round.turns.get(review.browsed_at - 1)?.move
  @practice = Practice.new(state.opponent, lead_in, turn, @practice_rng.next())
}

pub fn App.leave_practice(edit self) { @practice = none }

pub fn App.ask_about_quitting(edit self) { @question = :quit }

pub fn App.dismiss_question(edit self) { @question = none }
