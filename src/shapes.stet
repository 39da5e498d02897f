// Reads each shape of token. Every function returns none for a token of the wrong shape.
import ./scoring { Distance, centimetres_per_metre }
import ./survey { Direction, Kind, RunNumber }

const capitals = ascii_set_where(c => c is 'A'..='Z')
const id_characters = ascii_set_where(c => c is 'A'..='Z' | 'a'..='z' | '0'..='9' | '-')

fn digits(token: [u8], max_size: Int) -> Int? {
  if token.size > max_size { return none }
  token.parse_digits(10)
}

fn word(token: [u8], allowed: AsciiSet, max_size: Int) -> Text? {
  if not (1 <= token.size <= max_size and token.all(byte => allowed.has(byte))) { return none }
  try token.utf8()
}

// A threshold or a score.
pub fn number(token: [u8]) -> Int? { digits(token, max_size: 6) }

pub fn name(token: [u8]) -> Text? { word(token, capitals, max_size: 4) }

pub fn id(token: [u8]) -> Text? { word(token, id_characters, max_size: 16) }

pub fn direction(token: [u8]) -> Direction? { Direction.from_name(try token.utf8()) }

// Reads metres, and returns centimetres.
pub fn distance(token: [u8]) -> Distance? {
  (whole, fraction) = token.cut('.')
  var centimetres = (try digits(whole, max_size: 4)) * centimetres_per_metre
  if fraction is some(places) {
    value = try digits(places, max_size: 2)
    centimetres += if places.size == 1 { value * 10 } else { value }
  }

  centimetres
}

pub fn mark(token: [u8]) -> Kind? {
  if token.strip_prefix("S") is some(rest) { return :start(try run_number(rest)) }
  if token.strip_prefix("F") is some(rest) { return :finish(try run_number(rest)) }
  none
}

fn run_number(token: [u8]) -> RunNumber? {
  if token.starts_with("0") { return none }
  RunNumber.of(try digits(token, max_size: 2))
}
