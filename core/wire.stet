// The format on the air. markers.stet and headers.stet recognize its parts when they're damaged. A
// copy is sent as:
//
//     ZCZCZCZC #0417 #0417 #0417
//     The text, on any number of lines.
//     QXQXQXQX

const start_text = "ZCZCZCZC"
const end_text = "QXQXQXQX"
pub const start_marker: List<Char> = start_text.char_list()
pub const end_marker: List<Char> = end_text.char_list()

pub type Serial = Int where 0 <= it <= 9999

// A tag is one sending of the serial number, such as "#0417".
pub const tag_size = 5
pub const tags_sent = 3

pub fn digits(serial: Serial) -> Text { serial.zero_pad(tag_size - 1) }

pub fn wrap(serial: Serial, text: Str) -> Text {
  tag = "#{digits(serial)}"
  "{start_text} {tag} {tag} {tag}\n{text}\n{end_text}\n"
}
