// Which spellings of a subject are the same. The server matches by this, and the page suggests by
// it.
import unicode

pub fn visible_part(typed: Str) -> Text {
  claim utf8_chars(result) == utf8_chars(typed).filter(can_be_seen)

  var visible = ""
  for letter in typed.chars {
    invariant utf8_chars(visible) + utf8_chars(_rest).filter(can_be_seen)
      == utf8_chars(typed).filter(can_be_seen)

    proof utf8_push(visible, Int(u32(letter)))
    if not is_invisible(letter) { visible.push_char(letter) }
  }

  visible
}

// A soft hyphen, the zero-width spaces and the direction marks. The zero-width joiners aren't among
// them, since some scripts are spelled with those.
fn is_invisible(letter: Char) -> Bool {
  letter is '\u{ad}' | '\u{200b}' | '\u{2060}' | '\u{feff}'
    or letter is '\u{61c}' | '\u{200e}' | '\u{200f}' | '\u{202a}'..='\u{202e}'
      | '\u{2066}'..='\u{2069}'
}

// This lists the marks apart from `is_invisible`, so that a slip there can't also change the
// claims.
pub spec fn can_be_seen(code: Int) -> Bool {
  code is not 0xad | 0x61c | 0x200b | 0x200e | 0x200f | 0x202a..=0x202e | 0x2060 | 0x2066..=0x2069
    | 0xfeff
}

// An asker and a volunteer may type a subject years apart, so this leaves out whatever two people
// are likely to write differently. Keys are saved, so changing this needs a migration, like
// the one in src/respelling.stet.
pub fn match_key(name: Str) -> Text {
  var plain = ""
  for letter in unicode.name_key(visible_part(name)).chars {
    match letter {
      '\'' | '’' | '‘' | '`' | '´' | '\u{2bc}' => {}
      '.' | ',' | ';' | ':' | '(' | ')' | '?' | '!' => plain.add(" ")
      // Hyphens, dashes and the minus sign.
      '-' | '\u{2010}'..='\u{2015}' | '\u{2212}' => plain.add(" ")
      '"' | '“' | '”' | '„' | '\u{201f}' | '«' | '»' => plain.add(" ")
      '&' => plain.add(" and ")
      else => plain.push_char(if letter.is_space() { ' ' } else { letter })
    }
  }

  spaced = plain.words().list().join(" ")
  Text(spaced.strip_prefix("the ") else spaced)
}

test "capitals, spacing, punctuation and a leading \"the\" make no difference" {
  expect match_key("  The  Old-Forge. ") == "old forge"
  expect match_key("St. Mary’s") == match_key("st marys")
  expect match_key("Fox & Hounds") == match_key("fox and\u{a0}hounds")
  expect match_key("CAFÉ") == match_key("café")
}

test "different subjects stay different" {
  expect match_key(each("1-3 Mill Lane", "1\u{2011}3 Mill Lane")) != match_key("13 Mill Lane")
  expect match_key("Watermill") != match_key("Water-Mill")
  expect match_key("Theatre") == "theatre" and match_key("The") == "the"
}

// Returns how each of these marks is treated, between two words.
fn keys_with(marks: Str) -> List<Text> {
  marks.words().list().map(mark => match_key("Old{mark}Forge"))
}

test "each punctuation mark parts two words, but an apostrophe doesn't" {
  expect keys_with(`. , ; : - – — ( ) " “ ” ? !`).all(it => it == "old forge")
  expect keys_with("' ’ ‘").all(it => it == "oldforge")
}
