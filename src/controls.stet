// The keys that several screens share, and the line that lists a screen's keys.
import extra/term_ui as ui
import extra/tui { Key, Run }
import ./styles { muted, strong }
import ./tag_grid { Direction }

// The largest shelf has to fit, or a preview would leave goods out.
pub const min_columns = 80
pub const min_rows = 24

// The arrow for a direction, and its letter in vi.
table keys_for(direction: Direction) -> (Key, Key) {
  :up    => (:up, :char('k'))
  :down  => (:down, :char('j'))
  :left  => (:left, :char('h'))
  :right => (:right, :char('l'))
}

pub fn is_pressed_toward(direction: Direction) -> Bool {
  (arrow, letter) = keys_for(direction)
  ui.is_pressed(arrow) or ui.is_pressed(letter)
}

// The name of a key, or of several, and what it does.
pub type KeyLabel = (Str, Str)

// Adds the two keys that leave any screen of a match or a practice.
pub fn key_line_with_exits(take labels: List<KeyLabel>) {
  key_line(labels + [("Esc", "menu"), ("q", "quit")])
}

// Lists keys and what they do. Unlike `ui.key_help`, it can give several keys one entry.
pub fn key_line(labels: [KeyLabel]) {
  // The entries close up if they'd otherwise be cut off in the narrowest window.
  width = labels.sum(((key, action)) => " {key} {action} ".char_count())
  gap = if width <= min_columns { " " } else { "" }

  var runs = List<Run>()
  for (key, action) in labels {
    runs.push(Run { text: " {key}", style: strong })
    runs.push(Run { text: " {action}{gap}", style: muted })
  }

  ui.styled_text(runs, wraps: false)
}
