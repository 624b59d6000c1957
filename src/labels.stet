// A board's name, a layout version, or the name of a layout's entry.
pub type Label = Text where 1 <= it.size <= 100 and it.bytes.all(is_label_byte)

fn is_label_byte(byte: u8) -> Bool {
  byte is 'a'..='z' | 'A'..='Z' | '0'..='9' | '.' | '_' | '-' | '+'
}
