// How the review and a practice's hint recommend a move.
import ./catalog { Catalog, Move }
import ./shop { move_name }
import ./solver { count_of_wins, is_winning }

// Tells a player that a move wins, and how many would. Whoever says so has to prove both.
pub fn win_wording(catalog: Catalog, move: Move, count: Size) -> Text {
  proved require is_winning(catalog, move) and count == count_of_wins(catalog)

  "{move_name(move)} wins ({count.with_noun("move", "moves")} would)"
}
