// Parses a line's tokens as a statement (R1 and R4). Each parser takes the whole line, and fails
// with a Diagnostic. It reads the tokens from left to right, so the leftmost bad one is reported.
import ./diagnostics { Diagnostic, Position }
import ./scoring { Distance }
import ./shapes
import ./survey { Direction, Kind }
import ./tokens { Token }

pub type Statement = grades | code | pipe | observation | end

pub fn Statement.picked_by(first: Token) -> Statement? {
  if first.bytes.first() is some(byte) and byte.is_digit() { return :observation }
  match first.bytes {
    "grades" => :grades
    "code" => :code
    "pipe" => :pipe
    "end" => :end
    else => none
  }
}

// What a token says, and where it is, for the errors that later checks find.
pub data Field<T> { value: T, at: Position }

pub data GradesLine { at: Position, thresholds: [Field<Int>; 4] }
pub data CodeLine { name: Field<Text>, score: Field<Int>, can_run: Bool }
pub data PipeLine { at: Position, id: Field<Text>, direction: Direction, length: Field<Distance> }
pub data ObservationLine { distance: Field<Distance>, name: Field<Text>, mark: Field<Kind>? }

fn check_count(tokens: [Token], least: Int, most: Int) {
  require tokens.size > 0, least <= most

  if tokens.size < least {
    fail Diagnostic(:missing, tokens[tokens.size - 1].just_after())
  }

  if tokens.get(most) is some(extra) { fail Diagnostic(:surplus, extra.at) }
}

fn field<T>(token: Token, shape: fn([u8]) -> T?) -> Field<T> {
  value = shape(token.bytes) else fail Diagnostic(:malformed, token.at)
  Field { value, at: token.at }
}

// grades A B C D
pub fn parse_grades(tokens: [Token]) -> GradesLine {
  require tokens.size > 0

  check_count(tokens, least: 5, most: 5)
  GradesLine {
    at: tokens[0].at,
    thresholds: [
      field(tokens[1], shapes.number),
      field(tokens[2], shapes.number),
      field(tokens[3], shapes.number),
      field(tokens[4], shapes.number),
    ],
  }
}

// code NAME SCORE [run]
pub fn parse_code(tokens: [Token]) -> CodeLine {
  require tokens.size > 0

  check_count(tokens, least: 3, most: 4)
  name = field(tokens[1], shapes.name)
  score = field(tokens[2], shapes.number)
  if tokens.get(3) is some(flag) and flag.bytes != "run" { fail Diagnostic(:malformed, flag.at) }
  CodeLine { name, score, can_run: tokens.size == 4 }
}

// pipe ID DIRECTION LENGTH
pub fn parse_pipe(tokens: [Token]) -> PipeLine {
  require tokens.size > 0

  check_count(tokens, least: 4, most: 4)
  PipeLine {
    at: tokens[0].at,
    id: field(tokens[1], shapes.id),
    direction: field(tokens[2], shapes.direction).value,
    length: field(tokens[3], shapes.distance),
  }
}

// DISTANCE NAME [MARK]
pub fn parse_observation(tokens: [Token]) -> ObservationLine {
  require tokens.size > 0

  check_count(tokens, least: 2, most: 3)
  ObservationLine {
    distance: field(tokens[0], shapes.distance),
    name: field(tokens[1], shapes.name),
    mark: if tokens.get(2) is some(token) { field(token, shapes.mark) } else { none },
  }
}

pub fn parse_end(tokens: [Token]) {
  require tokens.size > 0

  check_count(tokens, least: 1, most: 1)
}
