// Why a listing's header holds no control character.
part of listing

proof fn ascii_may_be_sent(text: [u8]) {
  require every byte in text { byte is '\n' | ' '..='~' }
  claim every code in utf8_chars(text) { may_be_sent(code) }

  if text.size > 0 { ascii_may_be_sent(text[1..]) }
}
