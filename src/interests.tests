// Each is one way to type the same letter. The last two are an İ with its dot typed apart, and what
// most programs make of that in lower case.
table LetterI     | text: Str {
  small           | "i"
  capital         | "I"
  dotted_capital  | "İ"
  dotless         | "ı"
  capital_and_dot | "I\u{307}"
  small_and_dot   | "i\u{307}"
}

table Accent | text: Str {
  plain      | ""
  acute      | "\u{301}"
  circumflex | "\u{302}"
  dot_below  | "\u{323}"
  ogonek     | "\u{328}"
}

table Other | typed: Str | shown: Str {
  letter    | "K"        | "k"
  umlaut    | "Ü"        | "ü"
  dotted    | "Ż"        | "ż"
  cedilla   | "S\u{327}" | "ş"
}

type Letter = i(LetterI, Accent) | other(Other)
type Word = List<Letter> where 1 <= it.size <= 10

test "however an i is typed, it's shown as i, and every other accent is kept" (word: Word) {
  var typed = "", shown = ""
  for letter in word {
    match letter {
      :i(form, accent) => {
        typed.add("{form.text}{accent.text}")
        shown.add(unicode.nfc("i{accent.text}"))
      }
      :other(other) => {
        typed.add(other.typed)
        shown.add(other.shown)
      }
    }
  }

  for text in [typed, unicode.nfc(typed), unicode.nfd(typed)] {
    expect parse(text) is some(found) and found == [shown]
  }
}

test "every letter that has a case matches itself in the other, and only an i is shown anew" {
  for code in 0..0x20000 {
    char = Char.of(u32(code)) else continue
    if not unicode.is_letter(char) { continue }
    letter = "{char}"
    found = parse(letter) else panic("{letter} isn't an interest")
    expect parse(unicode.upper(letter)) == found and parse(unicode.lower(letter)) == found
    expect found == [if char is 'İ' | 'ı' { "i" } else { unicode.name_key(letter) }]
  }
}

// The 40 bytes are counted in the form that's shown.
expect parse("İ".repeat(40)) is some(found) and found == ["i".repeat(40)]
expect parse("ı".repeat(41)) is none
