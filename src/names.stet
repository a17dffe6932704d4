// People's names. One person who's taken for two loses their overtime, so names that read the same
// have to match, whether they were typed or pasted.
import unicode

// Returns the name as it's shown and exported: with single spaces, and without the invisible marks
// that come along with pasted text.
pub fn tidy(name: Str) -> Text {
  spaced_without(name, mark => unicode.is_default_ignorable(mark) and not shapes_letters(mark))
}

fn spaced_without(name: Str, is_dropped: fn(Char) -> Bool) -> Text {
  var kept = ""
  for character in name.chars {
    if not is_dropped(character) { kept.push_char(character) }
  }

  unicode.words(kept).join(" ")
}

// Some languages spell with the joiners and the variation selectors.
fn shapes_letters(character: Char) -> Bool {
  character is '\u{200c}' | '\u{200d}'
    or character is '\u{180b}'..='\u{180f}' | '\u{fe00}'..='\u{fe0f}' | '\u{e0100}'..='\u{e01ef}'
}

// Names that have the same key are one person's.
pub fn key(name: Str) -> Text { folded(name, character => plain_form(character)) }

// This tells apart the rarer quotes and the minus sign, as earlier versions did. Their exports are
// in its order, and their files may have a wage for each of a person's spellings.
pub fn spelling(name: Str) -> Text { folded(name, character => uncurled(character)) }

fn folded(name: Str, form_of: fn(Char) -> Char) -> Text {
  visible = spaced_without(name, mark => unicode.is_default_ignorable(mark))

  // Turkish pairs ı with I and i with İ, so all four have to match. İ folds to i and a dot.
  lower = unicode.name_key(visible.replace("ı", "i")).replace("i\u{307}", "i")
  var plain = ""
  for character in lower.chars { plain.push_char(form_of(character)) }
  plain
}

// With `uncurled`, this has all of Unicode's quotation marks, and what's typed in place of one.
fn plain_form(character: Char) -> Char {
  match character {
    '‚' | '‛' | '‹' | '›' | '＇' | '「' | '」' | '﹁' | '﹂' | '｢' | '｣' => '\''
    '„' | '\u{201f}' | '⹂' | '«' | '»' | '\u{ff02}' | '\u{301d}'..='\u{301f}' => '"'
    '『' | '』' | '﹃' | '﹄' => '"'
    '´' | '`' | '′' | 'ʻ' => '\''
    '\u{2033}' => '"'  // a double prime
    '−' => '-'
    else => uncurled(character)
  }
}

// Spreadsheets curl quotes and lengthen dashes as they're typed.
fn uncurled(character: Char) -> Char {
  match character {
    '‘' | '’' | 'ʼ' => '\''
    '“' | '”' => '"'
    _ if unicode.category(character) is :dash_punctuation => '-'
    else => character
  }
}
