// The styles that the screens share.
import extra/tui { Style }

pub const strong = Style { bold: true }
pub const muted = Style { dim: true }
pub const heading = Style { color: :magenta, bold: true }
pub const good = Style { color: :green, bold: true }
pub const doubtful = Style { color: :yellow, bold: true }
pub const bad = Style { color: :red, bold: true }
