type Verb =
  | find
  | again
  | say
  | leave
  | rate
  | block
  | report
  | careful
  | recent
  | status
  | case
  | hello

test "any line is parsed or rejected, and no text that's passed on has a control character" (
  verb: Verb,
  rest: List<u8>,
) {
  line = concat(["{verb.name} ", rest])
  _ = parse_hello(line)
  _ = parse_moderator_command(line) catch _ { :cases }
  passed_on: Text = match parse_command(line) catch _ { return } {
    :find(listed) => listed.join(",")
    :say(message) | :report(_, some(message)) => message
    else => ""
  }

  expect passed_on.bytes.all(byte => byte >= ' ' and byte != 127)
}

table Blank       | text: Str {
  space           | " "
  tab             | "\t"
  carriage_return | "\r"
  form_feed       | "\u{c}"
}

type Gap = List<Blank> where not it.is_empty()

test "a complaint's reason is all that follows the nickname, whatever blanks come between" (
  gap: Gap,
  reason: Message,
) {
  if reason.is_blank() { return }
  line = "REPORT misty-owl-101{gap.map(blank => blank.text).join("")}{reason}"
  expect parse_command(line) == :report(Nickname("misty-owl-101"), Message.of(reason.trim()))
}

// None begins partway through a character, so two invalid pieces never make a valid one.
table Piece        | sent: List<u8>           | shown: Str {
  letter           | ['a']                    | "a"
  space            | [' ']                    | " "
  accent           | [0xc3, 0xa9]             | "é"
  emoji            | [0xf0, 0x9f, 0x98, 0x80] | "\u{1f600}"
  no_break_space   | [0xc2, 0xa0]             | "\u{a0}"
  replacement_mark | [0xef, 0xbf, 0xbd]       | "\u{fffd}"
  null             | [0]                      | " "
  tab              | ['\t']                   | " "
  escape           | [0x1b]                   | " "
  next_line        | [0xc2, 0x85]             | " "
  right_to_left    | [0xe2, 0x80, 0xae]       | " "
  latin_1          | [0xe9]                   | " "
  cut_off          | [0xe2, 0x82]             | "  "
  overlong         | [0xc0, 0xaf]             | "  "
  surrogate        | [0xed, 0xa0, 0x80]       | "   "
}

test "a complaint's reason is tidied, and cut to the whole characters in 1,000 bytes" (
  start: List<Piece>,
  end: List<Piece>,
) {
  middle = "x".repeat(each(0, 990, 997, 999, 1_000))
  sent = concat([start.flat_map(piece => piece.sent), middle, end.flat_map(piece => piece.sent)])
  shown = start.map(piece => piece.shown).join("") + middle + end.map(piece => piece.shown).join("")
  var kept = Text(shown.trim_start())
  while kept.size > 1_000 or kept.ends_with(" ") { _ = kept.pop() }

  :report(nickname, reason) = parse_command(concat(["REPORT misty-owl-101 ", sent]))
    else panic("it wasn't read as a complaint")
  expect nickname == Nickname("misty-owl-101")
  expect if kept.is_empty() { reason is none } else { reason == kept }
}

expect parse_command("  report misty-owl-101  said   this ")
  == :report(Nickname("misty-owl-101"), "said   this")

expect parse_command("REPORT misty-owl-101\tnever threatened me, but was rude")
  == :report(Nickname("misty-owl-101"), "never threatened me, but was rude")

expect parse_command("REPORT ") fails :unknown
expect parse_command(concat(["REPORT misty", [0xff], " rude"])) fails :bad_text
expect parse_command(concat(["FIND caf", [0xe9]])) fails :bad_text
expect parse_command("RATE misty-owl-101 GOOD") == :rate(Nickname("misty-owl-101"), :good)
expect parse_command("RATE misty-owl-101 so-so") fails :unknown
expect parse_command(" Careful  oN ") == :careful(true)
expect parse_command("CAREFUL on off") fails :unknown
expect parse_moderator_command("CAREFUL on") fails :unknown
expect parse_command(" Again  Misty-owl-101 ") == :again(Nickname("Misty-owl-101"))
expect parse_moderator_command("AGAIN misty-owl-101") fails :unknown
expect parse_command("LEAVE now") fails :unknown
expect parse_command("") fails :unknown
expect parse_command(['S', 'A', 'Y', ' ', 0xff]) fails :bad_text
expect parse_moderator_command("SUSPEND 99999999999999999999") fails :no_case
