// Middle tones, which show on both light and dark terminals. Nothing is told by color alone.
import extra/tui { Style }

pub const plain = Style {}
pub const faint = Style { dim: true }
pub const heading = Style { bold: true }
pub const record = Style { color: :numbered(71) }
pub const beam = Style { color: :numbered(179) }
pub const dry = Style { color: :numbered(167) }
pub const good = Style { color: :numbered(35), bold: true }
pub const hopeful = Style { color: :numbered(172), bold: true }
