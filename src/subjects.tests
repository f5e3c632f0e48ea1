import unicode

// These are written from NOTES.md, by their numbers, since many look alike.
table reading(code: Int) -> Str? {
  0x2d or 0x2010..=0x2015 or 0x2212       => " "
  0x22 or 0xab or 0xbb or 0x201c..=0x201f => " "
  0x21 or 0x28 or 0x29 or 0x2c or 0x2e or 0x3a or 0x3b or 0x3f => " "
  0x27 or 0x60 or 0xb4 or 0x2bc or 0x2018 or 0x2019 => ""
  0xad or 0x61c or 0x200b or 0x200e or 0x200f or 0x2060 or 0xfeff => ""
  0x202a..=0x202e or 0x2066..=0x2069      => ""
  0x26                                    => " and "
  else                                    => none
}

test "each character parts two words, is overlooked or counts, as NOTES.md says" {
  for code in 0x21..0x3000 {
    letter = Char.of(code) else panic("it's below the surrogates")
    typed: SubjectName = "1{letter}2"

    // Capitals and the other ways to encode a character are left to `unicode`.
    if letter.is_space() or unicode.name_key(typed) != typed { continue }
    expect (code, Subject(typed).match_key) == (code, "1{reading(code) else "{letter}"}2")
  }
}
