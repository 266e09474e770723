import extra/tui { Style }

pub const heading = Style { bold: true }
pub const hint = Style { dim: true }
pub const good = Style { color: :green }
pub const caution = Style { color: :yellow }
pub const bad = Style { color: :red }
