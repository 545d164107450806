// Lemmas about taking the marks out of a text.
part of marks

pub proof fn unmarking_twice_is_once(text: Str) {
  claim without_literal(without_literal(text)) == without_literal(text)

  once = bare_chars(text.char_list())
  prove every char in once { not is_optional(char) and bare_letter(char) == char }
  same_chars(without_literal(without_literal(text)), without_literal(text))
}

proof fn same_chars(a: Str, b: Str) {
  require a.char_list() == b.char_list()
  claim a == b

  unicode.utf8_round_trips_text(a)
  unicode.utf8_round_trips_text(b)
}

proof fn vowel_marks_are_optional(chars: [Char]) {
  claim chars.filter(char => not is_vowel_mark(char)).filter(char => not is_optional(char))
    == chars.filter(char => not is_optional(char))
}
