// The keys that answer a question, before a holiday or a wage is lost.
import extra/term_ui as ui
import ./styles

pub type Answer = yes | no

// Shows the keys, and returns the answer if one was just pressed. `verb` is what a yes does.
pub fn ask(verb: Str) -> Answer? {
  claim if result == :yes { last is_letter_pressed('y', 'Y') returned true }

  ui.label("y {verb}  n or esc go back", style: styles.muted)
  if is_letter_pressed('y', 'Y') { return :yes }
  if is_letter_pressed('n', 'N') or ui.is_pressed(:escape) { :no } else { none }
}

fn is_letter_pressed(lower: Char, upper: Char) -> Bool {
  ui.is_pressed(:char(lower)) or ui.is_pressed(:char(upper))
}
