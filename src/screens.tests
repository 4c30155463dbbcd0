// Reads a screen's text as a player would.
import ./catalog { Catalog, Move }
import ./goods { Good }
import ./plain_game { words_of }
import ./shop { article_name, department_title, filter_name, tag_name }

// What a preview should say about each of these goods, sorted.
pub fn listing(department: Size, shelf: [Good]) -> List<Text> {
  shelf.map(good => "{article_name(department, good)} {words_of(good).join(" ")}").sorted()
}

// What the screen says about each good that's listed after this mark, sorted.
pub fn goods_marked(screen: Str, mark: Str) -> List<Text> {
  var found = List<Text>()
  for line in screen.replace("│", " ").lines() {
    for entry in line.split_text("{mark} ").list()[1..] {
      (name, tags) = (entry[.."cauldron ".size], entry["cauldron ".size..])
      found.push("{name.trim()} {tags.words().list()[..4].join(" ")}")
    }
  }

  found.sorted()
}

// Expects the screen to name the move, and to list each good of its department once, rightly
// marked. It goes by the filter's words, and not by the program's rules.
pub fn expect_preview(screen: Str, catalog: Catalog, move: Move) {
  (shelf, word) = (catalog[move.department], tag_name(move.filter.tag))
  kept = shelf.filter(good => words_of(good).has(word) == (move.filter.mode is :only))
  removed = shelf.filter(good => not kept.has(good))
  outcome = if kept.is_empty() {
    "keeps nothing"
  } else if removed.is_empty() {
    "removes nothing"
  } else {
    "keeps {kept.size}, removes {removed.size} "
  }

  expect screen.contains(
    "{department_title(move.department)}, {filter_name(move.filter)}: {outcome}"
  )
  expect goods_marked(screen, "●") == listing(move.department, kept)
  expect goods_marked(screen, "×") == listing(move.department, removed)
}
