// Reads a screen's text as a player would.
import extra/tui
import ./catalog { Catalog, Move }
import ./goods { Good, all_tags }
import ./plain_game { words_of }
import ./round { Player }
import ./shop { article_name, department_title, filter_name, tag_name }

// The rows of an 80 by 24 screen. The upper panel holds the filter grid, or a review's list.
pub const top_row = 0
pub const first_panel_row = 3
pub const message_row = 22
pub const keys_row = 23

const panel_height = 4

pub fn panel_lines(screen: Str) -> List<Str> {
  screen.lines()[first_panel_row..first_panel_row + panel_height]
}

// The text's words, with one space between them.
pub fn squeezed(text: Str) -> Text { text.words().list().join(" ") }

// The color in which a player should be named.
pub table color_of(player: Player) -> tui.Color {
  :one => :cyan
  :two => :magenta
}

// What a preview should say about each of these goods, sorted.
pub fn listing(department: Size, shelf: [Good]) -> List<Text> {
  shelf.map(good => "{article_name(department, good)} {words_of(good).join(" ")}").sorted()
}

// What the screen says about each good that's listed after this mark, sorted.
pub fn goods_marked(screen: Str, mark: Str) -> List<Text> {
  var found = List<Text>()
  for line in screen.replace("│", " ").lines() {
    for entry in line.split_text("{mark} ").list()[1..] {
      (name, tags) = (entry[.."cauldron ".size], entry["cauldron ".size..])
      found.push("{name.trim()} {tags.words().list()[..4].join(" ")}")
    }
  }

  found.sorted()
}

// This goes by the filter's words, and not by the program's rules.
fn kept_by(catalog: Catalog, move: Move) -> List<Good> {
  (word, is_wanted) = (tag_name(move.filter.tag), move.filter.mode is :only)
  catalog[move.department].filter(good => words_of(good).has(word) == is_wanted)
}

// Expects the screen to name the move, and to list each good of its department once, rightly
// marked.
pub fn expect_preview(screen: Str, catalog: Catalog, move: Move) {
  kept = kept_by(catalog, move)
  removed = catalog[move.department].filter(good => not kept.has(good))
  outcome = if kept.is_empty() {
    "keeps nothing"
  } else if removed.is_empty() {
    "removes nothing"
  } else {
    "keeps {kept.size}, removes {removed.size} "
  }

  expect screen.contains(
    "{department_title(move.department)}, {filter_name(move.filter)}: {outcome}"
  )
  expect goods_marked(screen, "●") == listing(move.department, kept)
  expect goods_marked(screen, "×") == listing(move.department, removed)
}

// Expects the filter grid to count each tag in the move's department, before and after the move.
pub fn expect_tag_counts(screen: Str, catalog: Catalog, move: Move) {
  grid = panel_lines(screen).join(" ")
  for tag in all_tags {
    word = tag_name(tag)
    now = catalog[move.department].count(good => words_of(good).has(word))
    after = kept_by(catalog, move).count(good => words_of(good).has(word))
    expect grid.contains("{word.pad_end(7)} {now}{if after == now { "" } else { "→{after}" }} ")
  }
}
