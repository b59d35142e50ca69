// What callers would like to talk about, and how much it counts when they share it.
import unicode

const max_interests = 5
const max_interest_size = 40
const dot_above = '\u{307}'

pub type Interest = Text
  where 1 <= it.size <= max_interest_size and it.chars.all(c => not c.is_unsafe_to_print())

pub type Interests = List<Interest> where 1 <= it.size <= max_interests

// Reads words that are separated by spaces or commas. Their case doesn't matter, and a word that's
// repeated counts once.
pub fn parse(text: Str) -> Interests? {
  var found = List<Interest>()
  for word in fold_case(text).replace(",", " ").words() { found.push_unique(try Interest.of(word)) }

  Interests.of(found)
}

// Turkish pairs i with İ and ı with I, and other languages pair i with I, so all four become i.
fn fold_case(text: Str) -> Text {
  var folded = "", is_on_i = false
  for char in unicode.nfd(unicode.name_key(text)).replace("ı", "i").chars {
    // An İ is now an i and a dot, and another accent may come between them.
    if unicode.category(char) is not :nonspacing_mark { is_on_i = char == 'i' }
    if not (is_on_i and char == dot_above) { folded.push_char(char) }
  }

  unicode.nfc(folded)
}

const weight_if_unique = 1_000_000_000

pub type Weight = Int where 0 <= it <= weight_if_unique

// An interest that half as many students list counts twice as much.
pub fn weight(students: Int) -> Weight {
  require students >= 1

  weight_if_unique / students
}

pub proof fn rarer_counts_more(few: Int, many: Int) {
  require 1 <= few < many
  claim weight(few) >= weight(many)
  claim if many <= 30_000 { weight(few) > weight(many) }
}

expect parse("Jazz, CAFÉ jazz,c++") is some(found) and found == ["jazz", "café", "c++"]
expect parse(" , ") is none
expect parse("a b c d e f") is none
expect parse("x".repeat(41)) is none
