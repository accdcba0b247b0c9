// What each color means. Nothing is said by color alone.
import extra/tui { Style }

pub const plain = Style {}
pub const muted = Style { dim: true }
pub const heading = Style { bold: true }
pub const selected = Style { color: :yellow, bold: true }
pub const waiting_for_partner = Style { color: :magenta, bold: true }
pub const sewn = Style { color: :green }
pub const fold = Style { color: :cyan }
pub const wrong = Style { color: :red, bold: true }
pub const other_size = Style { color: :blue }
pub const cursor = Style { color: :yellow, bold: true, reverse: true }
