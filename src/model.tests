// A slow, plain version of SPEC.md, which the checker is compared with. It shares no code with the
// program, and has to stay that way.

data Word { text: Text, column: Int }
data Line { number: Int, words: List<Word>, has_lf: Bool, bad_column: Int? }
data Mistake { message: Text }

// R19
fn first_bad_column(raw: [u8]) -> Int? {
  var is_in_comment = false
  for index, byte in raw {
    if byte == '#' { is_in_comment = true }
    if is_in_comment and (byte == 0 or (byte == '\r' and index != raw.size - 1)) {
      return index + 1
    }
  }

  none
}

fn split_line(number: Int, raw: [u8], has_lf: Bool) -> Line {
  var words = List<Word>(), is_in_word = false
  for index, byte in raw {
    if byte == '#' or (byte == '\r' and index == raw.size - 1) { break }
    is_blank = byte == ' ' or byte == '\t'
    if not is_blank {
      if not is_in_word { words.push(Word { text: "", column: index + 1 }) }
      words[words.size - 1].text.push_char(Char(byte))
    }

    is_in_word = not is_blank
  }

  Line { number, words, has_lf, bad_column: first_bad_column(raw) }
}

fn Line.word(self, index: Int) -> Str { @words[index].text }

// A line with a bad byte counts even if it has no words.
fn Line.keyword(self) -> Str {
  if @words.is_empty() { "" } else { @word(0) }
}

fn Line.check_bytes(self) {
  if @bad_column is some(column) { fail Mistake { message: "{@number}:{column}: bad-byte" } }
}

fn Line.mistake(self, index: Int, problem: Str) -> Mistake {
  Mistake { message: "{@number}:{@words[index].column}: {problem}" }
}

fn Line.int(self, index: Int) -> Int { @word(index).to_int() else panic("not a number") }

fn Line.centimetres(self, index: Int) -> Int {
  (whole, places) = @word(index).cut('.')
  "{whole}{(places else "").pad_end(2, '0')}".to_int() else panic("not a distance")
}

const digits = "0123456789"
const capitals = "ABCDEFGHIJKLMNOPQRSTUVWXYZ"

fn is_made_of(text: Str, alphabet: Str, most: Int) -> Bool {
  1 <= text.size <= most and text.bytes.all(byte => alphabet.has(byte))
}

type Shape = keyword | kind | number | name | run | id | direction | metres | mark

fn Shape.fits(self, text: Str) -> Bool {
  match self {
    :keyword => true
    :kind => text == "structural" or text == "service"
    :number => is_made_of(text, digits, 6)
    :name => is_made_of(text, capitals, 4)
    :run => text == "run"
    :id => is_made_of(text, "{digits}{capitals}{capitals.lower_ascii()}-", 16)
    :direction => text == "down" or text == "up"
    :metres => {
      (whole, places) = text.cut('.')
      is_made_of(whole, digits, 4) and is_made_of(places else "0", digits, 2)
    }
    :mark =>
      text.size >= 2 and "SF".has(text[0]) and text[1] != '0' and is_made_of(text[1..], digits, 2)
  }
}

// R4
fn Line.check_shapes(self, shapes: [Shape], optional: Int = 0) {
  last = @words[@words.size - 1]
  if @words.size < shapes.size - optional {
    fail Mistake { message: "{@number}:{last.column + last.text.char_count()}: missing" }
  }

  if @words.size > shapes.size { fail @mistake(shapes.size, "surplus") }
  for index, word in @words {
    if not shapes[index].fits(word.text) { fail @mistake(index, "malformed") }
  }
}

// R1 and R2, for a line that isn't one of the statements allowed where it is.
fn Line.stray(self) -> Mistake {
  is_known = digits.has(@word(0)[0])
    or @word(0) is "grades" | "peaks" | "code" | "service" | "end" | "abandon"
  @mistake(0, if is_known { "misplaced" } else { "unknown-word" })
}

// The valid `grades`, `peaks`, `code`, `service` and `pipe` lines so far.
data Earlier { lines: List<Line> = [] }

fn Earlier.grades(self) -> Line? { try @lines.first_where(line => line.word(0) == "grades") }

fn Earlier.named(self, keyword: Str, name: Str) -> Line? {
  try @lines.first_where(line => line.word(0) == keyword and line.word(1) == name)
}

fn Earlier.code(self, name: Str) -> Line? { @named("code", name) else @named("service", name) }

fn Earlier.declare(edit self, line: Line) {
  line.check_bytes()
  if line.word(0) == "grades" {
    line.check_shapes([:keyword, :number, :number, :number, :number])
    if @grades() is not none { fail line.mistake(0, "repeat") }
    if line.int(1) < 1 { fail line.mistake(1, "range") }
    for index in 2..=4 {
      if not (line.int(index) > line.int(index - 1)) { fail line.mistake(index, "range") }
    }
  } else if line.word(0) == "peaks" {
    line.check_shapes([:keyword, :kind, :number, :number, :number, :number])
    if @named("peaks", line.word(1)) is not none { fail line.mistake(1, "repeat") }
    if line.int(2) < 1 { fail line.mistake(2, "range") }
    for index in 3..=5 {
      if not (line.int(index) > line.int(index - 1)) { fail line.mistake(index, "range") }
    }
  } else if line.word(0) is "code" | "service" {
    line.check_shapes([:keyword, :name, :number, :run], optional: 1)
    if @code(line.word(1)) is not none { fail line.mistake(1, "repeat") }
    if not (1 <= line.int(2) <= 100) { fail line.mistake(2, "range") }
  } else if line.word(0) == "pipe" {
    line.check_shapes([:keyword, :id, :direction, :metres])
    if @grades() is none { fail line.mistake(0, "no-grades") }
    if @named("pipe", line.word(1)) is not none { fail line.mistake(1, "repeat") }
    if line.centimetres(3) == 0 { fail line.mistake(3, "range") }
  } else {
    fail line.stray()
  }

  @lines.push(line)
}

// A point, which begins and ends at one distance, or a run. `keyword` declared its code.
data Defect { keyword: Text, low: Int, high: Int, score: Int, amount: Int }

fn run_between(code: Line, from: Int, to: Int) -> Defect {
  (low, high, score) = (min(from, to), max(from, to), code.int(2))
  var amount = 0
  for _ in low..high by 100 { amount += score }
  Defect { keyword: code.word(0), low, high, score, amount }
}

// R16. A longer piece of pipe is covered by no more runs than each of its centimetres is.
fn stretch_score(defects: [Defect], begin: Int) -> Int {
  end = begin + 99
  near = defects.filter(defect => defect.low <= end and begin <= defect.high)
  var heaviest = 0
  for piece in begin - 1..=end {
    bundle = near.filter(run => run.low <= piece and piece + 1 <= run.high)
    heaviest = max(heaviest, bundle.sum(run => run.score))
  }

  near.filter(defect => defect.low == defect.high).sum(point => point.score) + heaviest
}

fn two_decimals(hundredths: Int) -> Text {
  padded = "{hundredths}".pad_start(3, '0')
  "{padded[..padded.size - 2]}.{padded[padded.size - 2..]}"
}

// R15: what follows the ID and the KIND.
fn rating(defects: [Defect], length: Int, peaks: Line) -> Text {
  if defects.is_empty() { return "total=0 mean=0.00 peak=0 at=- grade=1" }
  total = defects.sum(defect => defect.amount)
  thousandths = total * 100_000 / length
  mean = thousandths / 10 + if thousandths % 10 >= 5 { 1 } else { 0 }

  var peak = 0, at = 0
  for begin in (defects.map(defect => defect.low) + defects.map(defect => defect.high)).sorted() {
    score = stretch_score(defects, begin)
    if score > peak { (peak, at) = (score, begin) }
  }

  grade = 1 + [2, 3, 4, 5].count(position => peaks.int(position) <= peak)
  "total={total} mean={two_decimals(mean)} peak={peak} at={two_decimals(at)} grade={grade}"
}

fn Earlier.pipe_output(self, pipe: Line, defects: [Defect]) -> List<Text> {
  total = defects.sum(defect => defect.amount)
  grades = @grades() else panic("a valid pipe has grades")
  grade = 1 + [1, 2, 3, 4].count(position => grades.int(position) <= total)
  var output: List<Text> = ["{pipe.word(1)} total={total} grade={grade}"]
  for (kind, keyword) in [("structural", "code"), ("service", "service")] {
    peaks = @named("peaks", kind) else continue
    counted = defects.filter(defect => defect.keyword == keyword)
    output.push("{pipe.word(1)} {kind} {rating(counted, pipe.centimetres(3), peaks)}")
  }

  output
}

// R9, for the word at `position` in one of a block's lines.
fn checked_distance(block: [Line], index: Int, position: Int) -> Int {
  (pipe, line) = (block[0], block[index])
  distance = line.centimetres(position)
  if distance > pipe.centimetres(3) { fail line.mistake(position, "range") }
  moved = if index == 1 { 0 } else { distance - block[index - 1].centimetres(0) }
  if pipe.word(2) == "down" and moved < 0 { fail line.mistake(position, "order") }
  if pipe.word(2) == "up" and moved > 0 { fail line.mistake(position, "order") }
  distance
}

// Takes a block from its valid `pipe` line through its `end` or `abandon`, if it has one.
fn Earlier.grade_block(self, block: [Line]) -> List<Text> {
  pipe = block[0]
  var defects = List<Defect>(), starts = List<Line>()
  for index in 1..block.size {
    line = block[index]
    line.check_bytes()
    if line.word(0) == "end" {
      line.check_shapes([:keyword])
      if starts.size > 0 { fail starts[0].mistake(2, "unclosed") }
      return @pipe_output(pipe, defects)
    }

    if line.word(0) == "abandon" {
      line.check_shapes([:keyword, :metres])
      if not line.has_lf { fail line.mistake(1, "cut-short") }
      stop = checked_distance(block, index, 1)
      for start in starts {
        if start.centimetres(0) == stop { fail line.mistake(1, "zero-run") }
        code = @code(start.word(1)) else panic("an open run's code is declared")
        defects.push(run_between(code, start.centimetres(0), stop))
      }

      return @pipe_output(pipe, defects).map(output => "{output} abandoned")
    }

    if not digits.has(line.word(0)[0]) { fail line.stray() }
    line.check_shapes([:metres, :name, :mark], optional: 1)
    distance = checked_distance(block, index, 0)
    code = @code(line.word(1)) else fail line.mistake(1, "undeclared")
    (keyword, score) = (code.word(0), code.int(2))
    if line.words.size == 2 {
      defects.push(Defect { keyword, low: distance, high: distance, score, amount: score })
      continue
    }

    if code.words.size == 3 { fail line.mistake(2, "not-run") }
    open = starts.find_where(start => start.word(2)[1..] == line.word(2)[1..])
    if line.word(2).starts_with("S") {
      if open is not none { fail line.mistake(2, "already-open") }
      starts.push(line)
      continue
    }

    start = starts.remove(open else fail line.mistake(2, "not-open"))
    if start.word(1) != line.word(1) { fail line.mistake(1, "mismatch") }
    if start.centimetres(0) == distance { fail line.mistake(0, "zero-run") }
    defects.push(run_between(code, start.centimetres(0), distance))
  }

  fail pipe.mistake(0, "unended")
}

pub data Output { lines: List<Text>, is_rejected: Bool }

pub fn expected_output(log: [u8]) -> Output {
  pieces = log.split('\n').list()
  var lines = List<Line>()
  for index, raw in pieces {
    lines.push(split_line(index + 1, raw, index < pieces.size - 1))
  }

  lines.retain(line => line.words.size > 0 or line.bad_column is not none)

  var earlier = Earlier {}, grades = List<Text>(), errors = List<Text>(), from = 0
  while from < lines.size {
    // A block reaches equally far whether or not it has an error.
    is_block = lines[from].keyword() == "pipe"
    var to = from + 1
    while is_block and to < lines.size and lines[to - 1].keyword() is not "end" | "abandon" {
      if lines[to].keyword() == "pipe" { break }
      to += 1
    }

    {
      earlier.declare(lines[from])
      if is_block { grades.append(earlier.grade_block(lines[from..to])) }
    } catch mistake {
      errors.push(mistake.message)
    }

    from = to
  }

  Output { lines: if errors.size > 0 { errors } else { grades }, is_rejected: errors.size > 0 }
}
