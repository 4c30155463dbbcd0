// The text styles that the screens share.
import extra/tui { Style }
import ./round { Player }

pub const muted = Style { dim: true }
pub const strong = Style { bold: true }
pub const good_news = Style { color: :green, bold: true }
pub const selected = Style { bold: true, reverse: true }

pub fn player_style(player: Player) -> Style {
  Style { bold: true, color: if player is :one { :cyan } else { :magenta } }
}
