// The lines that the SMS gateway sends.

// Reads "AUTH TOKEN", and returns the token.
pub fn parse_sign_in(line: [u8]) -> Text? { (try line.utf8()).strip_prefix("AUTH ") }

// A number in international form, so that each pupil has just one spelling.
pub type Phone = Text where is_international(it)

fn is_international(number: Str) -> Bool {
  digits = number.strip_prefix("+") else return false
  7 <= digits.size <= 15 and digits[0] != '0' and digits.bytes.all(byte => byte.is_digit())
}

pub data Incoming { phone: Phone, text: Text }

// Reads "PHONE TEXT". Any text will do, so that no pupil can break the gateway's connection.
pub fn parse_incoming(line: [u8]) -> Incoming? {
  // The sender is what comes before the first space, so nothing in the text can change it.
  claim if result is some(incoming) { incoming.phone.bytes == line.cut(' ').0 }

  (number, text) = line.cut(' ')
  Incoming { phone: try Phone.of(try number.utf8()), text: (text else []).utf8_lossy() }
}

expect parse_incoming("+254700000001 x = 4") == Incoming { phone: "+254700000001", text: "x = 4" }
expect parse_incoming("+254700000001")?.text == ""
expect parse_incoming(each("", "hi", "0700000001 hi", "+0700000001 hi", "+254 hi")) is none
expect parse_incoming(each("+2547000000010000 hi", "+25470000000x hi")) is none
