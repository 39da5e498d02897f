// Checks a whole log, a line at a time. It knows where each statement belongs, and how to go on
// after an error (R1 to R3, and R12).
import ./block { Block, GradedPipe }
import ./declarations { Declarations }
import ./diagnostics { Diagnostic }
import ./statements { Statement }
import ./tokens { Token, tokenize }

// P5: there's no way to report both.
pub type Report = graded(List<GradedPipe>) | rejected(List<Diagnostic>)

// `skipping` is the rest of a block that has had its one error.
type Place = outside | inside(Block) | skipping

pub type Checker {
  line_number: Int,
  place: Place,
  declarations: Declarations,
  pipes: List<GradedPipe>,

  // These are found in position order. `unended` and `unclosed` point back, but only into a block
  // that has no other error.
  diagnostics: List<Diagnostic>,
}
  claim if @place is :inside(open) { open.written().code_lines == @declarations.code_lines }

pub fn Checker.new() -> Checker {
  Checker {
    line_number: 0,
    place: :outside,
    declarations: Declarations.new(),
    pipes: [],
    diagnostics: [],
  }
}

// The line comes without its LF.
pub fn Checker.add_line(edit self, line: [u8]) {
  @line_number += 1
  line_tokens = tokenize(line, @line_number)
  first = line_tokens.first() else return
  statement = Statement.picked_by(first)
  if statement == :pipe { @abandon_block() }

  if @place is not :skipping {
    @apply(statement, line_tokens) catch diagnostic {
      @diagnostics.push(diagnostic)
      if statement == :pipe or @place is :inside(_) { @place = :skipping }
    }
  }

  // Even a wrong or a skipped `end` closes the block.
  if statement == :end { @place = :outside }
}

pub fn Checker.finish(take self) -> Report {
  @abandon_block()
  if @diagnostics.is_empty() { :graded(@pipes) } else { :rejected(@diagnostics) }
}

// Leaves the current block, if there is one, without its `end`.
fn Checker.abandon_block(edit self) {
  if @place is :inside(open) { @diagnostics.push(Diagnostic(:unended, open.opened_at)) }
  @place = :outside
}

fn Checker.apply(edit self, statement: Statement?, line_tokens: [Token]) {
  require line_tokens.size > 0

  at = line_tokens[0].at
  match statement else fail Diagnostic(:unknown_word, at) {
    :grades => {
      if @place is :inside(_) { fail Diagnostic(:misplaced, at) }
      @declarations.add_grades(statements.parse_grades(line_tokens))
    }
    :code => {
      if @place is :inside(_) { fail Diagnostic(:misplaced, at) }
      @declarations.add_code(statements.parse_code(line_tokens))
    }
    :pipe => {
      line = statements.parse_pipe(line_tokens)
      thresholds = @declarations.add_pipe(line)
      @place = :inside(Block.new(line, thresholds, @declarations))
    }
    :observation => {
      :inside(open) = edit @place else fail Diagnostic(:misplaced, at)
      open.observe(statements.parse_observation(line_tokens), @declarations)
    }
    :end => {
      :inside(open) = @place else fail Diagnostic(:misplaced, at)
      statements.parse_end(line_tokens)
      @pipes.push(open.close())
    }
  }
}
