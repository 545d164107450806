// Reduces text to what matters when two items are compared.
import unicode
import ./marks

// Returns the text as a reader would copy it out: with no vowel marks, stretching or invisible
// characters. Any difference that's left is an edit.
pub fn plain(text: Str) -> Text {
  unicode.words(unicode.nfkc(marks.without_literal(text))).join(" ")
}

pub proof fn plain_ignores_vowel_marks(a: Str, b: Str) {
  require marks.differ_in_vowel_marks(a, b)

  claim plain(a) == plain(b)

  // The marks are gone before anything else is done to the text.
  marks.any_vowel_marks_are_ignored(a, b)
}

// Returns the words of a plain text, with one space between them. Case, punctuation and the usual
// differences in spelling are dropped, so that a story is still recognized after a light edit.
pub fn words(plain_text: Str) -> Text {
  var folded = ""
  for char in plain_text.chars {
    if unicode.is_letter(char) {
      folded.push_char(common_spelling(char))
    } else if unicode.digit_value(char) is some(digit) {
      folded.add_int(digit)
    } else {
      folded.push(' ')
    }
  }

  folded.words().list().join(" ")
}

fn common_spelling(letter: Char) -> Char {
  match letter {
    'أ' | 'إ' | 'آ' | 'ٱ' => 'ا'
    'ى' | 'ی' => 'ي'
    'ة' => 'ه'
    'ک' => 'ك'
    else => unicode.fold_char(letter)
  }
}

// These are spelled as `words` gives them.
const filler = word_set("""
  في من علي الي عن مع ان او ما لا لم لن قد بعد قبل بين عند حتي كل كما حيث خلال هذا هذه ذلك التي
  الذي هو هي كان كانت تم و وفي ومن وقد انه قال وقال اليوم
  a an the of in on at to for from by with and or but as is are was were be has have it its that
  this said says today
  """)

const weekdays = word_set("""
  السبت الاحد الاثنين الثلاثاء الاربعاء الخميس الجمعه
  saturday sunday monday tuesday wednesday thursday friday
  """)

// Arabic has three sets of names: Egypt's, the Levant's and the Hijri calendar's.
const month_names = word_set("""
  january february march april may june july august september october november december
  jan feb mar apr jun jul aug sep sept oct nov dec
  يناير فبراير مارس ابريل مايو يونيو يونيه يوليو يوليه اغسطس سبتمبر اكتوبر نوفمبر ديسمبر
  شباط اذار نيسان ايار حزيران تموز اب ايلول
  محرم صفر رجب شعبان رمضان شوال القعده الحجه
  """)

// Each of these names two months, and the next word says which.
const month_pairs = word_set("كانون تشرين ربيع جمادي")

pub fn word_set(list: Str) -> Set<Text> { Set.of(list.words().map(word => copy word)) }

// Whether a word is too common to say anything about which story it's in.
pub fn is_filler(word: Str) -> Bool { filler.has(word) }

// Returns the numbers and weekdays among some words. They may be all that tells one day's gold
// prices or weather from the next day's.
pub fn particulars(all_words: Str) -> List<Str> {
  all_words.words().filter(word => weekdays.has(word) or word.bytes.any(byte => byte.is_digit()))
}

// Returns the words that name months.
pub fn months(all_words: Str) -> List<Str> {
  var found = List<Str>(), follows_pair = false
  for word in all_words.words() {
    is_pair = month_pairs.has(word)
    if is_pair or follows_pair or month_names.has(word) { found.push(word) }
    follows_pair = is_pair
  }

  found
}

// How much two texts have in common. It's `unknown` if either has nothing to compare.
pub type Overlap = unknown | little | partial | most

// This goes by the shorter text, so that a story is still recognized after it has grown.
pub fn overlap(a: Set<Str>, b: Set<Str>) -> Overlap {
  overlap_by_count(in_common(a, b), min(a.size, b.size))
}

pub fn overlap_by_count(common: Int, shorter: Int) -> Overlap {
  if shorter == 0 { return :unknown }
  if common * 2 >= shorter { :most } else if common * 4 >= shorter { :partial } else { :little }
}

pub fn in_common(a: Set<Str>, b: Set<Str>) -> Int {
  claim if result > 0 {
    any word in a { b.has(word) }
  }

  a.count(word => b.has(word))
}

pub fn key_words(all_words: Str) -> Set<Str> {
  Set.of(all_words.words().filter(word => not is_filler(word)))
}
