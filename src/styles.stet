// The styles that several parts of the screen share.
import extra/tui { Style }

pub const muted = Style { dim: true }
pub const warning = Style { color: :yellow, bold: true }
