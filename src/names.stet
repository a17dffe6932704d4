// The rule for people's names: how one is shown, which are one person's, and how they're sorted.
// One person who's taken for two loses their overtime, so names that read the same have to match,
// whether they were typed or pasted.
import unicode

// Returns the name as it's shown and exported: with single spaces, and without the invisible marks
// that come along with pasted text.
pub fn tidy(name: Str) -> Text {
  spaced_without(name, mark => unicode.is_default_ignorable(mark) and not shapes_letters(mark))
}

// Returns the tidy name, or none if there's nothing in it to tell a person by.
pub fn parse(typed: Str) -> Text? {
  name = tidy(typed)
  if key_of_tidy(name).is_empty() { none } else { name }
}

fn spaced_without(name: Str, is_dropped: fn(Char) -> Bool) -> Text {
  var kept = ""
  for character in name.chars {
    if not is_dropped(character) { kept.push_char(character) }
  }

  unicode.words(kept).join(" ")
}

// Some languages spell with the joiners and the variation selectors.
fn shapes_letters(character: Char) -> Bool {
  character is '\u{200c}' | '\u{200d}'
    or character is '\u{180b}'..='\u{180f}' | '\u{fe00}'..='\u{fe0f}' | '\u{e0100}'..='\u{e01ef}'
}

// Names that have the same key are one person's, on rows and in the wages alike.
pub fn key(typed: Str) -> Text { key_of_tidy(tidy(typed)) }

// Claims use this to say that the name which is shown for a person has that person's key.
pub fn key_of_tidy(name: Str) -> Text { folded(name, character => plain_form(character)) }

fn folded(name: Str, form_of: fn(Char) -> Char) -> Text {
  visible = spaced_without(name, mark => unicode.is_default_ignorable(mark))

  // Turkish pairs ı with I and i with İ, so all four have to match. İ folds to i and a dot.
  lower = unicode.name_key(visible.replace("ı", "i")).replace("i\u{307}", "i")
  var plain = ""
  for character in lower.chars { plain.push_char(form_of(character)) }
  plain
}

// Returns the keyboard's character for each of Unicode's quotation marks and dashes, and for what's
// typed in place of one.
fn plain_form(character: Char) -> Char {
  match character {
    '‘' | '’' | '‚' | '‛' | '‹' | '›' | '＇' | '「' | '」' | '﹁' | '﹂' | '｢' | '｣' => '\''
    'ʼ' | 'ʻ' | '´' | '`' | '′' => '\''
    '“' | '”' | '„' | '\u{201f}' | '⹂' | '«' | '»' | '\u{ff02}' => '"'
    '\u{301d}'..='\u{301f}' | '『' | '』' | '﹃' | '﹄' => '"'
    '\u{2033}' => '"'  // a double prime
    _ if character == '−' or is_dash(character) => '-'
    else => character
  }
}

fn is_dash(character: Char) -> Bool { unicode.category(character) is :dash_punctuation }

// This is the key that earlier versions had, which told apart the rarer quotes and the minus sign.
// It's kept for the files that they wrote, so it must never change.
pub fn legacy_key(name: Str) -> Text {
  folded(name, character => match character {
    '‘' | '’' | 'ʼ' | '“' | '”' => plain_form(character)
    _ if is_dash(character) => '-'
    else => character
  })
}

// The wages are listed by this, which keeps all of a person's together. Decomposing a letter puts
// Élan among the Es.
pub fn wage_order(name: Str) -> Text { unicode.nfd(key(name)) }

// The totals and the export are listed by this. A week only counts as exported while its file
// matches byte for byte, so the lines have to stay in the order that earlier versions gave them.
pub fn export_order(name: Str) -> Text { unicode.nfd(legacy_key(name)) }
