// Makes the replies to `models` and `show`, which are safe to send whatever was uploaded.
part proofs/listing

import ./control { is_control }

// A reply of several lines begins with their number. Each of `lines` ends with a newline.
pub fn listing(lines: Str) -> Text {
  spec line_count = lines.bytes.count_of('\n')
  spec header = "ok {line_count}\n"
  claim utf8_chars(result) == utf8_chars(header) + as_shown(lines)

  // A client sees just as many lines as were announced, and nothing that could pass for another.
  claim result.bytes.count_of('\n') == 1 + line_count
  claim every code in utf8_chars(result) { may_be_sent(code) } by { ascii_may_be_sent(header) }

  var reply = "ok {lines.bytes.count(byte => byte == '\n')}\n"
  prove reply == header
  for char in lines.chars {
    invariant utf8_chars(reply) + as_shown(_rest) == utf8_chars(header) + as_shown(lines)
    invariant reply.bytes.count_of('\n') + _rest.bytes.count_of('\n') == 1 + line_count

    shown = if char != '\n' and is_control(char) { ' ' } else { char }
    proof utf8_push(reply, Int(shown))
    reply.push_char(shown)
  }

  reply
}

// ## Terms for claims

spec fn may_be_sent(code: Int) -> Bool {
  code is '\t' | '\n' | ' '..='~' or (code >= 0xa0 and code is not 0x2028 | 0x2029)
}

spec fn as_shown(text: [u8]) -> [Int] {
  utf8_chars(text).map(code => if may_be_sent(code) { code } else { ' ' })
}
