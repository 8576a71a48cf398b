// The colors. None is the only sign of anything, so the game can be played without them.
import extra/tui { Color, Style }
import ./election { GoldVotes, Party }

const black = Color.numbered(16)
const white = Color.numbered(231)

// The map sets its own backgrounds, so that it looks the same on light and dark terminals.
pub const border = Style { color: white, background: black, bold: true }

pub const plain = Style {}
pub const strong = Style { bold: true }
pub const faint = Style { dim: true }

pub table cell(gold: GoldVotes) -> Style {
  0 => Style { color: white, background: :numbered(92) }
  1 => Style { color: black, background: :numbered(183) }
  2 => Style { color: black, background: :numbered(229) }
  3 => Style { color: black, background: :numbered(220) }
}

// The ground between a district's cells shows who wins it.
pub table ground(winner: Party?) -> Style {
  some(:gold)   => Style { color: white, background: :numbered(136), bold: true }
  some(:purple) => Style { color: white, background: :numbered(54), bold: true }
  none          => Style { color: white, background: :numbered(242), bold: true }
}

pub table party(winner: Party?) -> Style {
  some(:gold)   => Style { color: :numbered(178), bold: true }
  some(:purple) => Style { color: :numbered(135), bold: true }
  none          => strong
}

pub const cursor = Style { color: black, background: :numbered(51), bold: true }
pub const held = Style { color: white, background: :numbered(27), bold: true }
pub const partner = Style { color: black, background: :numbered(46), bold: true }
pub const hinted = Style { color: black, background: white, bold: true }
pub const stranded = Style { color: white, background: :numbered(196), bold: true }
pub const warning = Style { color: :red, bold: true }
pub const advice = Style { color: :cyan }
