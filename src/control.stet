// Says which characters an upload may not hold, and a listing may not send.

// A client could take one of these for the end of a line, or a terminal for a command.
pub fn is_control(char: Char) -> Bool {
  char != '\t' and Int(char) is 0..=0x1f | 0x7f..=0x9f | 0x2028 | 0x2029
}
