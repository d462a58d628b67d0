// The styles that all parts of the screen share.
import extra/tui { Style }

pub const plain = Style {}
pub const muted = Style { dim: true }
pub const heading = Style { bold: true }
pub const changed = Style { color: :yellow }
pub const failing = Style { color: :red }
