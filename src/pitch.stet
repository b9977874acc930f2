// Pitches, as a student writes them and as the program counts them.
import ./curve { Value }

// Pitches are counted from key 0, in a unit that divides both a hundredth of a cent and every step
// of the bend, so that comparing the two needs no rounding.
pub const cent = 51_200
pub const semitone = 100 * cent

pub const highest_key = 127
pub type Key = Int where 0 <= it <= highest_key

const concert_a_key = 69
const concert_a_hertz = 440.0

// Reads a name with optional cents (C#4-13.7), a key number (60.5) or a frequency (440Hz). Returns
// none if it's none of those, or lies outside the keyboard.
pub fn parse(text: Str) -> Value? {
  units = (try semitones_of(text) * F64(semitone)).round()
  Value.of(try units.to_int(0, highest_key * semitone))
}

// Reads digits with an optional fraction, and no sign or exponent.
pub fn parse_decimal(text: Str) -> F64? {
  if not text.bytes.all(byte => byte.is_digit() or byte == '.') { return none }
  text.to_float()
}

// Writes a distance in cents, to the nearest hundredth.
pub fn cents_text(units: Size) -> Text {
  hundredths = (units + cent / 200) / (cent / 100)
  "{hundredths / 100}.{(hundredths % 100).zero_pad(2)}"
}

fn semitones_of(text: Str) -> F64? {
  if text.strip_suffix("Hz") is some(hertz) {
    return F64(concert_a_key) + 12.0 * (try parse_decimal(hertz) / concert_a_hertz).log2()
  }

  parse_decimal(text) else semitones_of_name(text)
}

table letter_semitones(letter: u8) -> u8? {
  'C'  => 0
  'D'  => 2
  'E'  => 4
  'F'  => 5
  'G'  => 7
  'A'  => 9
  'B'  => 11
  else => none
}

table accidental_semitones(accidental: Str) -> i8? {
  ""   => 0
  "#"  => 1
  "##" => 2
  "b"  => -1
  "bb" => -2
  else => none
}

const accidentals = ascii_set("#b")

fn semitones_of_name(text: Str) -> F64? {
  letter = try letter_semitones(try text.get(0))
  octave_at = text.bytes.skip(1, accidentals)
  accidental = try accidental_semitones(text[1..octave_at])
  (octave, cents) = try split_octave(text[octave_at..])
  F64(12 * (octave + 1) + letter + accidental) + try parse_cents(cents) / 100.0
}

// Octaves run from -1 to 9, and middle C is C4.
fn split_octave(text: Str) -> (Int, Str)? {
  if text.strip_prefix("-1") is some(rest) { return (-1, rest) }
  digit = try (try text.get(0)).to_digit(10)
  (Int(digit), text[1..])
}

fn parse_cents(text: Str) -> F64? {
  if text.is_empty() { return 0.0 }
  if text.strip_prefix("-") is some(digits) { return -(try parse_decimal(digits)) }
  parse_decimal(try text.strip_prefix("+"))
}
