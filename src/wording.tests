fn overlap_of(a: Str, b: Str) -> Overlap { overlap(key_words(a), key_words(b)) }

test "vowel marks, stretching and direction marks are dropped" {
  expect plain("\u{200f}مُحَمَّدٌ  في القـــاهرةِ") == "محمد في القاهرة"
  expect plain("\u{fefb} \u{627}\u{654}حد") == "لا أحد"
}

test "a vowel mark anywhere changes nothing" (before: Text, after: Text) {
  mark = each("\u{64b}", "\u{64e}", "\u{64f}", "\u{650}", "\u{651}", "\u{652}", "\u{670}")
  expect plain("{before}{mark}{after}") == plain("{before}{after}")
}

test "no character leaves a vowel mark behind, in whatever form it holds one" {
  for code in 0x600..=0xffff {
    char = Char.of(u32(code)) else continue
    expect not plain("{char}").char_list().any(left => left is '\u{64b}'..='\u{652}' | '\u{670}')
  }

  // These are a fatha and a shadda that stand alone, an open tanwin, and two marks for the Quran.
  mark = each("\u{fe76}", "\u{fc60}", "\u{8f0}", "\u{610}", "\u{6e1}")
  expect plain("شك{mark}را") == "شكرا"
  expect plain("شكر\u{fd3c} ه\u{fc5b}ا عل\u{fc90}") == "شكرا هذا على"
}

test "a mended hamza is an edit, but leaves the words the same" {
  expect plain("الاهلى") != plain("الأهلي")
  expect words("الاهلى") == words("الأهلي")
}

test "words lose their case and punctuation, and digits are the same in any script" {
  expect words("«عاجل»: Cairo، ٢١ درجة!") == "عاجل cairo 21 درجه"
}

test "the word lists are spelled as words are" {
  for word in filler.union(weekdays).union(month_names).union(month_pairs) {
    expect words(word) == word
  }
}

test "numbers and weekdays are particulars" {
  expect particulars("الذهب الجمعه عيار21 يسجل 3500 جنيه") == ["الجمعه", "عيار21", "3500"]
}

test "overlap goes by the shorter text, and leaves out filler" {
  expect overlap_of("nile flood", "nile flood reaches aswan dam early") == :most
  expect overlap_of("nile flood reaches aswan", "nile cruise prices rise") == :partial
  expect overlap_of("fire in the port", "rain in the delta") == :little
  expect overlap_of("the", "the") == :unknown
}
