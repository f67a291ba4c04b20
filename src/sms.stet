// What fits in one text message.

// The ASCII characters that take one place in the GSM 7-bit alphabet. Brackets such as [ and { take
// two, and a character from outside that alphabet cuts the whole message to 70 places.
pub fn takes_one_place(byte: u8) -> Bool { byte is ' '..='Z' | '_' | 'a'..='z' }

// Whether the text takes no more than that many of a message's places.
pub fn fits(text: Str, places: Int) -> Bool {
  text.size <= places and text.bytes.all(byte => takes_one_place(byte))
}

pub type Message = Text where fits(it, 160)

expect Message.of("x".repeat(160)) is not none
expect Message.of("x".repeat(161)) is none
expect Message.of(each("[", "^", "`", "×", "\n")) is none
