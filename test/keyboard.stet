// What a terminal sends for each key, for the tests in src/ and the scripts in this folder. Enter
// is written as "\r", and Tab as "\t".

pub const escape = "\x1b"
pub const backspace = "\x7f"
pub const delete = "\x1b[3~"
pub const back_tab = "\x1b[Z"
pub const up = "\x1b[A"
pub const down = "\x1b[B"
pub const right = "\x1b[C"
pub const left = "\x1b[D"
pub const home = "\x1b[H"
pub const end = "\x1b[F"
pub const page_down = "\x1b[6~"

pub fn ctrl(letter: u8) -> Text { "{Char(letter - 'a' + 1)}" }

pub fn alt(letter: u8) -> Text { "{escape}{Char(letter)}" }

// Pastes lines such as "Ann|Mon|9|17" from a spreadsheet, which sends a tab for each bar.
pub fn pasted(lines: [Str]) -> Text { "\x1b[200~{lines.join("\n").replace("|", "\t")}\x1b[201~" }
