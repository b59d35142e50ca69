type Verb = find | say | leave | rate | block | report | recent | status | case | hello

test "any line is parsed or rejected, and no text that's passed on has a control character" (
  verb: Verb,
  rest: List<u8>,
) {
  line = concat(["{verb.name} ", rest])
  _ = parse_hello(line)
  _ = parse_moderator_command(line) catch _ { :cases }
  passed_on: Text = match parse_command(line) catch _ { return } {
    :find(listed) => listed.join(",")
    :say(message) | :report(_, some(message)) => message
    else => ""
  }

  expect passed_on.bytes.all(byte => byte >= ' ' and byte != 127)
}

table Blank       | text: Str {
  space           | " "
  tab             | "\t"
  carriage_return | "\r"
  form_feed       | "\u{c}"
}

type Gap = List<Blank> where not it.is_empty()

test "a complaint's reason is all that follows the nickname, whatever blanks come between" (
  gap: Gap,
  reason: Message,
) {
  if reason.is_blank() { return }
  line = "REPORT misty-owl-101{gap.map(blank => blank.text).join("")}{reason}"
  expect parse_command(line) == :report(Nickname("misty-owl-101"), Message.of(reason.trim()))
}

expect parse_command("  report misty-owl-101  said   this ")
  == :report(Nickname("misty-owl-101"), "said   this")

expect parse_command("REPORT misty-owl-101\tnever threatened me, but was rude")
  == :report(Nickname("misty-owl-101"), "never threatened me, but was rude")

expect parse_command("RATE misty-owl-101 GOOD") == :rate(Nickname("misty-owl-101"), :good)
expect parse_command("RATE misty-owl-101 so-so") fails :unknown
expect parse_command("LEAVE now") fails :unknown
expect parse_command("") fails :unknown
expect parse_command(['S', 'A', 'Y', ' ', 0xff]) fails :bad_text
expect parse_moderator_command("SUSPEND 99999999999999999999") fails :no_case
