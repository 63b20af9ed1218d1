// What a terminal usually sends for each key that isn't a printed character. This isn't a .tests
// file, so that test/run.stet can import it too.

pub const up = "\x1b[A"
pub const down = "\x1b[B"
pub const right = "\x1b[C"
pub const left = "\x1b[D"
pub const enter = "\r"
pub const escape = "\x1b"
pub const backspace = "\x7f"
pub const ctrl_c = "\x03"
pub const ctrl_h = "\x08"

// In a terminal's application mode, the arrows and the keypad's Enter have a second form.
pub const application_up = "\x1bOA"
pub const application_down = "\x1bOB"
pub const application_right = "\x1bOC"
pub const application_left = "\x1bOD"
pub const application_enter = "\x1bOM"
