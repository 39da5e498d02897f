// Reads each shape of token. Every function returns none for a token of the wrong shape.
import ./scoring { CodeKind, Distance, centimetres_per_metre }
import ./survey { Direction, Role, RunNumber }

const capitals = ascii_set_where(c => c is 'A'..='Z')
const id_characters = ascii_set_where(c => c is 'A'..='Z' | 'a'..='z' | '0'..='9' | '-')

spec fn is_digits(bytes: [u8], most: Int) -> Bool {
  1 <= bytes.size <= most and every byte in bytes { '0' <= byte <= '9' }
}

fn digits(token: [u8], max_size: Int) -> Int? {
  if token.size > max_size { return none }
  token.parse_digits(10)
}

fn word(token: [u8], allowed: AsciiSet, max_size: Int) -> Text? {
  if not (1 <= token.size <= max_size and token.all(byte => allowed.has(byte))) { return none }
  try token.utf8()
}

// A threshold or a score.
pub fn number(token: [u8]) -> Int? {
  claim result == if is_digits(token, 6) { value_of_digits(token, 10) } else { none }

  digits(token, max_size: 6)
}

pub fn name(token: [u8]) -> Text? {
  claim (result is not none)
    == (1 <= token.size <= 4 and every byte in token { 'A' <= byte <= 'Z' })
  claim if result is some(text) { text.bytes == token }

  word(token, capitals, max_size: 4)
}

pub fn id(token: [u8]) -> Text? {
  claim (result is not none)
    == (1 <= token.size <= 16
      and every byte in token { byte.is_letter() or byte.is_digit() or byte == '-' })
  claim if result is some(text) { text.bytes == token }

  word(token, id_characters, max_size: 16)
}

pub fn direction(token: [u8]) -> Direction? {
  claim (result == :down) == (token == "down")
  claim (result == :up) == (token == "up")

  Direction.from_name(try token.utf8())
}

pub fn code_kind(token: [u8]) -> CodeKind? {
  claim (result == :structural) == (token == "structural")
  claim (result == :service) == (token == "service")

  CodeKind.from_name(try token.utf8())
}

// What a token's metres come to, if it has their shape.
spec fn centimetres_in(token: [u8]) -> Int? {
  if is_digits(token, 4) { return 100 * value_of_digits(token, 10) }
  if around_point(token, places: 1) is some((metres, tenths)) { return 100 * metres + 10 * tenths }
  if around_point(token, places: 2) is some((metres, hundredths)) {
    return 100 * metres + hundredths
  }

  none
}

// The numbers before and after a point that has just this many digits after it.
spec fn around_point(token: [u8], places: Int) -> (Int, Int)? {
  point = token.size - places - 1
  if not (0 <= point < token.size and token[point] == '.') { return none }
  (whole, fraction) = (token[..point], token[point + 1..])
  if not (is_digits(whole, 4) and is_digits(fraction, places)) { return none }
  (value_of_digits(whole, 10), value_of_digits(fraction, 10))
}

// Reads metres, and returns centimetres.
pub fn distance(token: [u8]) -> Distance? {
  claim result == centimetres_in(token)

  (whole, fraction) = token.cut('.')
  var centimetres = (try digits(whole, max_size: 4)) * centimetres_per_metre
  if fraction is some(places) {
    value = try digits(places, max_size: 2)
    centimetres += if places.size == 1 { value * 10 } else { value }
  }

  centimetres
}

// Any distance can be written with two places, and is read as itself.
pub proof fn distance_reads_back(centimetres: Distance) {
  claim centimetres_in(decimal(centimetres / 100) + ['.'] + zero_padded(centimetres % 100, 2))
    == centimetres
}

// A zero in the second place changes nothing, so 5.1 is 5.10 and not 5.01.
pub proof fn trailing_zero_is_ignored(token: [u8]) {
  require around_point(token, places: 1) is not none
  claim centimetres_in(token + ['0']) == centimetres_in(token)
}

pub fn mark(token: [u8]) -> Role? {
  // These give the spec's own range, since RunNumber is part of the code that they judge.
  claim every run in 1..=99 {
    (result is some(:start(found)) and found == run) == (token == ['S'] + decimal(run))
  }

  claim every run in 1..=99 {
    (result is some(:finish(found)) and found == run) == (token == ['F'] + decimal(run))
  }

  claim if result is some(role) { role is :start(1..=99) | :finish(1..=99) }

  if token.strip_prefix("S") is some(rest) { return :start(try run_number(rest)) }
  if token.strip_prefix("F") is some(rest) { return :finish(try run_number(rest)) }
  none
}

fn run_number(token: [u8]) -> RunNumber? {
  if token.starts_with("0") { return none }
  RunNumber.of(try digits(token, max_size: 2))
}
