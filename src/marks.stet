// Takes optional marks out of text, and leaves the rest as it was written. A mark is an Arabic
// vowel mark, a tatweel or an invisible character. It's literal if it's there as a character, and
// escaped if it's spelled as in a link, such as %D9%8E.
part proofs/marks

import unicode

pub fn without_literal(text: Str) -> Text {
  claim never panics
  claim terminates
  claim result.char_list() == bare_chars(text.char_list())

  var kept = ""
  for char in text.chars {
    invariant kept.char_list() + bare_chars(_rest.char_list()) == bare_chars(text.char_list())

    if not is_optional(char) { kept.push_char(bare_letter(char)) }
  }

  kept
}

// This is for a link or an identifier.
pub fn without_literal_or_escaped(link: Str) -> Text {
  // Most links have none, and it's slow to try each escape of a long Arabic one.
  if link.percent_decode() is some(text) and without_literal(text) == text { return link }
  written = without_literal(link)
  var kept = "", rest = written[..]
  while rest.find('%') is some(at) {
    size = escaped_mark_size(rest[at..])
    kept.add(rest[..if size is none { at + 1 } else { at }])
    rest = rest[at + (size else 1)..]
  }

  kept + rest
}

// Returns none unless the text begins with an escaped mark, which is two or three bytes of UTF-8.
fn escaped_mark_size(text: Str) -> Int? {
  size = if text.get(1) is some('E' | 'e') { "%E0%A3%B0".size } else { "%D9%8E".size }
  unescaped = try (try text.slice(0, size)).percent_decode()
  if without_literal(unescaped).is_empty() { size } else { none }
}

spec fn bare_chars(chars: [Char]) -> [Char] {
  chars.filter(char => not is_optional(char)).map(char => bare_letter(char))
}

// Fathatan to sukun, and the dagger alef.
spec fn is_vowel_mark(char: Char) -> Bool { 0x64b <= Int(char) <= 0x652 or Int(char) == 0x670 }

// The texts are the same but for their vowel marks, however many and wherever they are.
pub spec fn differ_in_vowel_marks(a: Str, b: Str) -> Bool {
  a.char_list().filter(char => not is_vowel_mark(char))
    == b.char_list().filter(char => not is_vowel_mark(char))
}

pub proof fn any_vowel_marks_are_ignored(a: Str, b: Str) {
  require differ_in_vowel_marks(a, b)

  claim without_literal(a) == without_literal(b)

  // Dropping the vowel marks first makes no difference to either text.
  vowel_marks_are_optional(a.char_list())
  vowel_marks_are_optional(b.char_list())
  same_chars(without_literal(a), without_literal(b))
}

// A few characters are a letter and its mark in one.
fn bare_letter(char: Char) -> Char {
  match char {
    '\u{fc5b}' => 'ذ'
    '\u{fc5c}' => 'ر'
    '\u{fc5d}' | '\u{fc90}' => 'ى'
    '\u{fcd9}' => 'ه'
    '\u{fd3c}' | '\u{fd3d}' => 'ا'
    else => char
  }
}

// Madda and hamza (U+0653 to U+0655) are left out, since they're part of a word's spelling.
fn is_optional(char: Char) -> Bool {
  match char {
    '\u{64b}'..='\u{652}' | '\u{656}'..='\u{65f}' | '\u{670}' => true  // vowel marks
    '\u{610}'..='\u{61a}' | '\u{6d6}'..='\u{6ed}' => true  // honorifics and Quranic marks
    '\u{898}'..='\u{89f}' | '\u{8ca}'..='\u{8ff}' => true  // rarer marks of both kinds
    '\u{fc5e}'..='\u{fc63}' | '\u{fcf2}'..='\u{fcf4}' => true  // shadda and a vowel in one
    '\u{fe70}'..='\u{fe7f}' => true  // marks on a space or a tatweel
    '\u{640}' => true  // tatweel, which stretches a word
    else => unicode.is_default_ignorable(char)
  }
}
