// Checks a whole log, a line at a time. It knows where each statement belongs (R1 to R3), when a
// line has been cut or damaged (R18 and R19), and how to go on after an error (R12).
import ./block { Block, GradedPipe }
import ./declarations { Declarations }
import ./diagnostics { Diagnostic }
import ./statements { Statement }
import ./tokens { Token, check_comment, tokenize }
import ./written_log {
  Entry, WrittenLog, damaged_line_is_wrong, entry_in, is_damaged, pipes_in, written_log,
}
import ./written_pipe { ClosedPipe }

// P5: there's no way to report both.
pub type Report = graded(List<GradedPipe>) | rejected(List<Diagnostic>)

// A valid log gets each pipe's own total and grade, in file order, and any other gets only errors.
pub spec fn Report.is_right_for(self, entries: [Entry]) -> Bool {
  match self {
    :graded(pipes) => pipes_in(entries) is some(written) and are_right_for(pipes, written)
    :rejected(errors) => pipes_in(entries) is none and errors.size > 0 and is_in_line_order(errors)
  }
}

spec fn are_right_for(pipes: [GradedPipe], written: [ClosedPipe]) -> Bool {
  pipes.size == written.size and every at, pipe in pipes { pipe.is_right_for(written[at]) }
}

// `skipping` is the rest of a block that has had its one error.
type Place = outside | inside(Block) | skipping

// What a line's first token makes of it.
type Opening = blank | unknown_word | statement(Statement)

// The bytes don't include the LF.
data Line { number: Int, bytes: [u8], tokens: [Token], opening: Opening, has_lf: Bool }

pub type Checker {
  line_number: Int,
  place: Place,
  declarations: Declarations,
  pipes: List<GradedPipe>,
  diagnostics: List<Diagnostic>,
  pub readonly entries: ProofOnly<List<Entry>>,  // What each line so far says.
}
  claim @line_number == @entries.size

  // There's an error exactly when a line has broken a rule. Until then, nothing is lost or added.
  claim @diagnostics.is_empty() == (written_log(@entries) is not none)
  claim if written_log(@entries) is some(log) { stands_for(log, @place, @declarations, @pipes) }

  // Errors are found in position order. `unended` and `unclosed` point back, but only into a block
  // that has no other error.
  claim is_in_line_order(@diagnostics)
  claim every error in @diagnostics { 1 <= error.at.line <= @line_number }
  claim if @place is :inside(open) {
    open.opened_at.line >= 1
      and open.reaches_no_further(@line_number)
      and every error in @diagnostics { error.at.line < open.opened_at.line }
  }
  claim if @place is :inside(open) { open.written().code_lines == @declarations.code_lines }

spec fn stands_for(
  log: WrittenLog,
  place: Place,
  declarations: Declarations,
  pipes: [GradedPipe],
) -> Bool {
  log.grades_line == declarations.grades_line
    and log.peaks_lines == declarations.peaks_lines
    and log.code_lines == declarations.code_lines
    and log.pipe_lines == declarations.pipe_lines
    and are_right_for(pipes, log.ended)
    and match place {
      :outside => log.open is none
      :inside(open) => log.open == open.written()
      :skipping => false
    }
}

// No line has two errors, so this is position order too.
pub spec fn is_in_line_order(errors: [Diagnostic]) -> Bool {
  every later in 0..errors.size, earlier in 0..later {
    errors[earlier].at.line < errors[later].at.line
  }
}

pub fn Checker.new() -> Checker {
  claim result.entries == []

  Checker {
    line_number: 0,
    place: :outside,
    declarations: Declarations.new(),
    pipes: [],
    diagnostics: [],
    entries: proof_only([]),
  }
}

// The line's bytes come without its LF, and `has_lf` says whether it had one.
pub fn Checker.add_line(edit self, bytes: [u8], has_lf: Bool) {
  claim @entries == old @entries + [entry_in(bytes, tokenize(bytes, @entries.size), has_lf)]

  // P12: wherever in a line the damage is, and wherever the line is, the log has an error.
  claim if is_damaged(bytes) { not @diagnostics.is_empty() }

  // No later line takes an error back.
  claim (old @diagnostics).is_prefix_of(@diagnostics)

  @line_number += 1
  line_tokens = tokenize(bytes, @line_number)
  @entries = proof_only(@entries + [entry_in(bytes, line_tokens, has_lf)])
  proof damaged_line_is_wrong(bytes, line_tokens, has_lf)

  opening = opening_of(line_tokens)
  if opening == :statement(:pipe) { @place.leave_unended(edit @diagnostics) }
  if @place is :skipping {
    @place.pass_over(opening)
    return
  }

  line = Line { number: @line_number, bytes, tokens: line_tokens, opening, has_lf }
  @place.check_line(line, edit @declarations, edit @pipes) catch diagnostic {
    @diagnostics.push(diagnostic)
    @place.pass_over(opening)
  }
}

pub fn Checker.finish(take self) -> Report {
  claim result.is_right_for(old @entries)

  // P5: one error withholds every grade, and a rejected log always says why.
  claim match result {
    :graded(_) => (old @diagnostics).is_empty()
    :rejected(errors) =>
      errors.size > 0 and (old @diagnostics).is_prefix_of(errors) and is_in_line_order(errors)
  }

  @place.leave_unended(edit @diagnostics)
  if @diagnostics.is_empty() { :graded(@pipes) } else { :rejected(@diagnostics) }
}

fn opening_of(line_tokens: [Token]) -> Opening {
  first = line_tokens.first() else return :blank
  statement = Statement.picked_by(first) else return :unknown_word
  :statement(statement)
}

// R2. A `pipe` line has already left any block that it was in, by R3.
table belongs_in_block(statement: Statement) -> Bool {
  :grades or :peaks or :code or :service or :pipe => false
  :observation or :end or :abandon                => true
}

// Leaves the current block, if there is one, without its `end` or `abandon`.
fn Place.leave_unended(edit self, edit diagnostics: List<Diagnostic>) {
  if self is :inside(open) { diagnostics.push(Diagnostic(:unended, open.opened_at)) }
  self = :outside
}

// R12: a wrong or a skipped line does nothing but start or stop the skipping.
fn Place.pass_over(edit self, opening: Opening) {
  match opening {
    :statement(:end | :abandon) => self = :outside
    :statement(:pipe) => self = :skipping
    else => if self is :inside(_) { self = :skipping }
  }
}

// Checks a line that isn't skipped, and does what it says, or fails with its one error. This is
// inline so that a line with no statement doesn't pay for a call.
inline fn Place.check_line(
  edit self,
  line: Line,
  edit declarations: Declarations,
  edit pipes: List<GradedPipe>,
) {
  statement = line.checked_statement() else return
  @apply(statement, line, edit declarations, edit pipes)
}

// R19, and then R1. This returns none for a line with no tokens.
inline fn Line.checked_statement(self) -> Statement? {
  proved require @opening == opening_of(@tokens)
  proved require every token in @tokens { token.at.line == @number }
  claim if fails Diagnostic(error) { error.at.line == @number }

  check_comment(@bytes, @number)
  match @opening {
    :blank => none
    :unknown_word => fail Diagnostic(:unknown_word, @tokens[0].at)
    :statement(statement) => statement
  }
}

// Does all that a statement says, which includes opening or closing a block.
fn Place.apply(
  edit self,
  statement: Statement,
  line: Line,
  edit declarations: Declarations,
  edit pipes: List<GradedPipe>,
) {
  require line.tokens.size > 0
  proved require every token in line.tokens { token.at.line == line.number }
  proved require if self is :inside(open) { open.written().code_lines == declarations.code_lines }
  proved require if self is :inside(open) { open.reaches_no_further(line.number - 1) }

  // An error is on its own line, except that `unclosed` points back into its block.
  claim if fails Diagnostic(error) {
    error.at.line == line.number
      or (statement == :end
        and old self is :inside(open)
        and open.opened_at.line <= error.at.line < line.number)
  }

  claim if self is :inside(open) {
    open.written().code_lines == declarations.code_lines
      and open.reaches_no_further(line.number)
      and if succeeds and statement == :pipe {
        open.opened_at.line == line.number
      } else {
        old self is :inside(before) and open.opened_at == before.opened_at
      }
  }

  if belongs_in_block(statement) != (self is :inside(_)) {
    fail Diagnostic(:misplaced, line.tokens[0].at)
  }

  match statement {
    :grades => declarations.add_grades(statements.parse_grades(line.tokens))
    :peaks => declarations.add_peaks(statements.parse_peaks(line.tokens))
    :code | :service => declarations.add_code(statements.parse_code(line.tokens))
    :pipe => {
      pipe = statements.parse_pipe(line.tokens)
      thresholds = declarations.add_pipe(pipe)
      self = :inside(Block.new(pipe, thresholds, declarations))
    }
    :observation => {
      :inside(open) = edit self else never
      open.observe(statements.parse_observation(line.tokens), declarations)
    }
    :end => {
      statements.parse_end(line.tokens)
      pipes.push(@take_block().close())
    }
    :abandon => {
      distance = statements.parse_abandon(line.tokens)

      // R18: what's left of a distance that has lost its last digits is still a distance.
      if not line.has_lf { fail Diagnostic(:cut_short, distance.at) }
      pipes.push(@take_block().abandon(distance, declarations))
    }
  }
}

// Leaves the current block, and returns it.
fn Place.take_block(edit self) -> Block {
  proved require self is :inside(_)

  :inside(open) = replace(edit self, :outside) else never
  open
}
