// The colors that the screens share. None carries meaning alone, so NO_COLOR loses nothing.
import extra/tui { Run, Style }
import ./server { Kind, Role }

pub const plain = Style {}
pub const strong = Style { bold: true }
pub const muted = Style { dim: true }
pub const accent = Style { color: :cyan, bold: true }
pub const notice = Style { color: :yellow }
pub const good = Style { color: :green, bold: true }
pub const stale = Style { color: :magenta, bold: true }
pub const bad = Style { color: :red, bold: true }

pub table of_role(role: Role) -> Style {
  :follower  => Style {}
  :candidate => Style { color: :yellow }
  :leader    => Style { color: :green, bold: true }
  :down      => Style { color: :red, dim: true }
}

pub table of_kind(kind: Kind) -> Style {
  :request   => Style { color: :yellow }
  :vote      => Style { color: :green }
  :refusal   => Style { color: :red }
  :heartbeat => Style { color: :cyan }
}

pub fn run(text: Str, style: Style = Style {}) -> Run { Run { text, style } }
