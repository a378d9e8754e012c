import extra/tui { Style }

pub const strong = Style { bold: true }
pub const muted = Style { dim: true }
pub const good = Style { color: :green }
pub const bad = Style { color: :red }
pub const unusual = Style { color: :yellow, bold: true }
pub const file_name = Style { color: :cyan }

// Reverse video marks the change itself, so that it shows without color, and even if it's a space.
pub const removed = Style { color: :red, reverse: true }
pub const added = Style { color: :green, reverse: true }
