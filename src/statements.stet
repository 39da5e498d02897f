// Parses a line's tokens as a statement (R1 and R4). Each parser takes the whole line, and fails
// with a Diagnostic. It reads the tokens from left to right, so the leftmost bad one is reported.
import ./diagnostics { Diagnostic, Position }
import ./scoring { CodeKind, Distance }
import ./shapes
import ./survey { Direction, Role }
import ./tokens { Token }

pub type Statement = grades | peaks | code | service | pipe | observation | end | abandon

pub fn Statement.picked_by(first: Token) -> Statement? {
  // R1
  claim (result == :observation) == (first.bytes.first() is some('0'..='9'))
  claim (result == :grades) == (first.bytes == "grades")
  claim (result == :peaks) == (first.bytes == "peaks")
  claim (result == :code) == (first.bytes == "code")
  claim (result == :service) == (first.bytes == "service")
  claim (result == :pipe) == (first.bytes == "pipe")
  claim (result == :end) == (first.bytes == "end")
  claim (result == :abandon) == (first.bytes == "abandon")

  if first.bytes.first() is some(byte) and byte.is_digit() { return :observation }
  match first.bytes {
    "grades" => :grades
    "peaks" => :peaks
    "code" => :code
    "service" => :service
    "pipe" => :pipe
    "end" => :end
    "abandon" => :abandon
    else => none
  }
}

// What a token says, and where it is, for the errors that later checks find.
pub data Field<T> { value: T, at: Position }

pub data GradesLine { at: Position, thresholds: [Field<Int>; 4] }
pub data PeaksLine { kind: Field<CodeKind>, thresholds: [Field<Int>; 4] }
pub data CodeLine { kind: CodeKind, name: Field<Text>, score: Field<Int>, can_run: Bool }
pub data PipeLine { at: Position, id: Field<Text>, direction: Direction, length: Field<Distance> }
pub data ObservationLine { distance: Field<Distance>, name: Field<Text>, mark: Field<Role>? }

spec type Shape = keyword | kind | number | name | run | id | direction | metres | mark

spec fn Shape.fits(self, token: Token) -> Bool {
  match self {
    :keyword => true
    :kind => shapes.code_kind(token.bytes) is not none
    :number => shapes.number(token.bytes) is not none
    :name => shapes.name(token.bytes) is not none
    :run => token.bytes == "run"
    :id => shapes.id(token.bytes) is not none
    :direction => shapes.direction(token.bytes) is not none
    :metres => shapes.distance(token.bytes) is not none
    :mark => shapes.mark(token.bytes) is not none
  }
}

// R4: the error, if any, of a line that should have this form. Its last token may be optional.
spec fn form_error(tokens: [Token], form: [Shape], optional: Int) -> Diagnostic? {
  last = tokens.last() else return none
  if tokens.size < form.size - optional { return Diagnostic(:missing, last.just_after()) }
  if tokens.size > form.size { return Diagnostic(:surplus, tokens[form.size].at) }
  for index, token in tokens {
    if not form[index].fits(token) { return Diagnostic(:malformed, token.at) }
  }

  none
}

// Whether a field has what was read from a token, and that token's position.
spec fn Field.is_from(self, token: Token, value: T?) -> Bool { value == @value and @at == token.at }

fn check_count(tokens: [Token], least: Int, most: Int) {
  require tokens.size > 0, least <= most

  if tokens.size < least {
    fail Diagnostic(:missing, tokens[tokens.size - 1].just_after())
  }

  if tokens.get(most) is some(extra) { fail Diagnostic(:surplus, extra.at) }
}

fn field<T>(token: Token, shape: fn([u8]) -> T?) -> Field<T> {
  value = shape(token.bytes) else fail Diagnostic(:malformed, token.at)
  Field { value, at: token.at }
}

fn threshold_fields(tokens: [Token]) -> [Field<Int>; 4] {
  require tokens.size == 4

  [
    field(tokens[0], shapes.number),
    field(tokens[1], shapes.number),
    field(tokens[2], shapes.number),
    field(tokens[3], shapes.number),
  ]
}

// grades A B C D
pub fn parse_grades(tokens: [Token]) -> GradesLine {
  require tokens.size > 0
  claim if form_error(tokens, [:keyword, :number, :number, :number, :number], optional: 0)
      is some(error) {
    fails error
  } else {
    succeeds
  }

  claim if succeeds {
    result.at == tokens[0].at and every index, threshold in result.thresholds {
      threshold.is_from(tokens[index + 1], shapes.number(tokens[index + 1].bytes))
    }
  }

  check_count(tokens, least: 5, most: 5)
  GradesLine { at: tokens[0].at, thresholds: threshold_fields(tokens[1..]) }
}

// peaks KIND A B C D
pub fn parse_peaks(tokens: [Token]) -> PeaksLine {
  require tokens.size > 0
  claim if form_error(tokens, [:keyword, :kind, :number, :number, :number, :number], optional: 0)
      is some(error) {
    fails error
  } else {
    succeeds
  }

  claim if succeeds {
    result.kind.is_from(tokens[1], shapes.code_kind(tokens[1].bytes))
      and every index, threshold in result.thresholds {
        threshold.is_from(tokens[index + 2], shapes.number(tokens[index + 2].bytes))
      }
  }

  check_count(tokens, least: 6, most: 6)
  PeaksLine { kind: field(tokens[1], shapes.code_kind), thresholds: threshold_fields(tokens[2..]) }
}

// code NAME SCORE [run]
// service NAME SCORE [run]
pub fn parse_code(tokens: [Token]) -> CodeLine {
  require tokens.size > 0
  claim if form_error(tokens, [:keyword, :name, :number, :run], optional: 1) is some(error) {
    fails error
  } else {
    succeeds
  }

  claim if succeeds {
    (result.kind == :service) == (tokens[0].bytes == "service")
      and result.name.is_from(tokens[1], shapes.name(tokens[1].bytes))
      and result.score.is_from(tokens[2], shapes.number(tokens[2].bytes))
      and result.can_run == (tokens.size == 4)
  }

  check_count(tokens, least: 3, most: 4)
  kind: CodeKind = if tokens[0].bytes == "service" { :service } else { :structural }
  name = field(tokens[1], shapes.name)
  score = field(tokens[2], shapes.number)
  if tokens.get(3) is some(flag) and flag.bytes != "run" { fail Diagnostic(:malformed, flag.at) }
  CodeLine { kind, name, score, can_run: tokens.size == 4 }
}

// pipe ID DIRECTION LENGTH
pub fn parse_pipe(tokens: [Token]) -> PipeLine {
  require tokens.size > 0
  claim if form_error(tokens, [:keyword, :id, :direction, :metres], optional: 0) is some(error) {
    fails error
  } else {
    succeeds
  }

  claim if succeeds {
    result.at == tokens[0].at
      and result.id.is_from(tokens[1], shapes.id(tokens[1].bytes))
      and result.direction == shapes.direction(tokens[2].bytes)
      and result.length.is_from(tokens[3], shapes.distance(tokens[3].bytes))
  }

  check_count(tokens, least: 4, most: 4)
  PipeLine {
    at: tokens[0].at,
    id: field(tokens[1], shapes.id),
    direction: field(tokens[2], shapes.direction).value,
    length: field(tokens[3], shapes.distance),
  }
}

// DISTANCE NAME [MARK]
pub fn parse_observation(tokens: [Token]) -> ObservationLine {
  require tokens.size > 0
  claim if form_error(tokens, [:metres, :name, :mark], optional: 1) is some(error) {
    fails error
  } else {
    succeeds
  }

  claim if succeeds {
    result.distance.is_from(tokens[0], shapes.distance(tokens[0].bytes))
      and result.name.is_from(tokens[1], shapes.name(tokens[1].bytes))
      and if tokens.get(2) is some(token) {
        result.mark is some(mark) and mark.is_from(token, shapes.mark(token.bytes))
      } else {
        result.mark is none
      }
  }

  check_count(tokens, least: 2, most: 3)
  ObservationLine {
    distance: field(tokens[0], shapes.distance),
    name: field(tokens[1], shapes.name),
    mark: if tokens.get(2) is some(token) { field(token, shapes.mark) } else { none },
  }
}

pub fn parse_end(tokens: [Token]) {
  require tokens.size > 0
  claim if form_error(tokens, [:keyword], optional: 0) is some(error) {
    fails error
  } else {
    succeeds
  }

  check_count(tokens, least: 1, most: 1)
}

// abandon DISTANCE
pub fn parse_abandon(tokens: [Token]) -> Field<Distance> {
  require tokens.size > 0
  claim if form_error(tokens, [:keyword, :metres], optional: 0) is some(error) {
    fails error
  } else {
    succeeds
  }

  claim if succeeds { result.is_from(tokens[1], shapes.distance(tokens[1].bytes)) }

  check_count(tokens, least: 2, most: 2)
  field(tokens[1], shapes.distance)
}
