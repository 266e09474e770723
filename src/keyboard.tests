// What a terminal sends for the keys that the tests press.
pub const up = "\x1b[A"
pub const down = "\x1b[B"
pub const right = "\x1b[C"
pub const left = "\x1b[D"
pub const backspace = "\x7f"
pub const delete = "\x1b[3~"
pub const escape = "\x1b"
pub const clear_line = "\x15"
pub const ctrl_c = "\x03"

// Fills in a form that has four jobs.
pub const two_dimensions = "aos: linux, macos\racpu: x86, arm\r"

// Switches the small form's first value.
pub const switch_linux = "{down}o"

// Returns the keys that select a row of the Dimensions page.
pub fn to_row(row: Size) -> Text { "1{down.repeat(row)}" }
