// What the spec says of a whole log: when it's valid, and which pipes it has. Only claims use this,
// and it has to stay apart from the code that it judges.
part proofs/written_log

import ./declarations { may_add_code, may_add_grades, may_add_peaks, may_add_pipe, thresholds_in }
import ./scoring { Distance }
import ./statements { CodeLine, GradesLine, ObservationLine, PeaksLine, PipeLine, Statement }
import ./survey { Observation }
import ./tokens {
  Token, are_tokens_of, are_too_many, cut_keeps_first_byte, has_bad_comment, some_token_has,
}
import ./written_pipe { ClosedPipe, WrittenPipe, written_observation }

// What one line says. It's `wrong` if it breaks R1, R4, R18 or R19.
pub spec type Entry =
  | blank
  | grades(GradesLine)
  | peaks(PeaksLine)
  | code(CodeLine)
  | pipe(PipeLine)
  | observation(ObservationLine)
  | end
  | abandon(distance: Distance)
  | wrong

pub spec fn entry_in(text: [u8], tokens: [Token], has_lf: Bool) -> Entry {
  if has_bad_comment(text) { return :wrong }
  first = tokens.first() else return :blank
  statement = Statement.picked_by(first) else return :wrong
  match statement {
    :grades => if statements.parse_grades(tokens) returns line { :grades(line) } else { :wrong }
    :peaks => if statements.parse_peaks(tokens) returns line { :peaks(line) } else { :wrong }
    :code | :service => if statements.parse_code(tokens) returns line {
      :code(line)
    } else {
      :wrong
    }
    :pipe => if statements.parse_pipe(tokens) returns line { :pipe(line) } else { :wrong }
    :observation => if statements.parse_observation(tokens) returns line {
      :observation(line)
    } else {
      :wrong
    }
    :end => if statements.parse_end(tokens) succeeds { :end } else { :wrong }
    :abandon => if has_lf and statements.parse_abandon(tokens) returns distance {
      :abandon(distance.value)
    } else {
      :wrong
    }
  }
}

// P12: whether a line, without its LF, has a zero byte anywhere, or a CR anywhere but at its end.
pub spec fn is_damaged(line: [u8]) -> Bool {
  any at in 0..line.size { line[at] == 0 or (line[at] == '\r' and at < line.size - 1) }
}

// P12: no statement can hold such a byte, in a token or in its comment.
pub proof fn damaged_line_is_wrong(line: [u8], tokens: [Token], has_lf: Bool) {
  require are_tokens_of(line, tokens)
  claim if is_damaged(line) { entry_in(line, tokens, has_lf) is :wrong }

  if entry_in(line, tokens, has_lf) is :wrong { return }
  statements_are_clean(line, tokens, has_lf)
  prove every at in 0..line.size {
    line[at] != 0 and (line[at] != '\r' or at == line.size - 1)
  } by {
    if line[at] == 0 or (line[at] == '\r' and at < line.size - 1) {
      some_token_has(line, tokens, at)
    }
  }
}

// Some lines that break no rule so far.
pub spec data WrittenLog {
  grades_line: GradesLine? = none,
  peaks_lines: [PeaksLine] = [],
  code_lines: [CodeLine] = [],
  pipe_lines: [PipeLine] = [],
  ended: [ClosedPipe] = [],
  open: WrittenPipe? = none,
}

// This is none if the line breaks a rule.
pub spec fn WrittenLog.followed_by(self, entry: Entry) -> WrittenLog? {
  if entry is :blank { return self }
  if @open is some(pipe) {
    return match entry {
      :observation(line) if pipe.allows(line) => WrittenLog { ..self, open: pipe.followed_by(line) }
      :end if pipe.is_paired() => @closed_with(ClosedPipe { written: pipe, abandoned_at: none })
      :abandon(distance) if pipe.may_stop_at(distance) =>
        @closed_with(ClosedPipe { written: pipe, abandoned_at: distance })
      else => none
    }
  }

  match entry {
    :grades(line) if may_add_grades(@grades_line, line) => WrittenLog { ..self, grades_line: line }
    :peaks(line) if may_add_peaks(@peaks_lines, line) => WrittenLog {
      ..self,
      peaks_lines: @peaks_lines + [line],
    }
    :code(line) if may_add_code(@code_lines, line) => WrittenLog {
      ..self,
      code_lines: @code_lines + [line],
    }
    :pipe(line) if may_add_pipe(@grades_line, @pipe_lines, line) => {
      pipe = WrittenPipe {
        id: line.id.value,
        direction: line.direction,
        length: line.length.value,
        thresholds: thresholds_in((try @grades_line).thresholds),
        peaks_lines: @peaks_lines,
        code_lines: @code_lines,
        observations: [],
      }

      WrittenLog { ..self, pipe_lines: @pipe_lines + [line], open: pipe }
    }
    else => none
  }
}

spec fn WrittenLog.closed_with(self, pipe: ClosedPipe) -> WrittenLog {
  WrittenLog { ..self, ended: @ended + [pipe], open: none }
}

pub spec fn written_log(entries: [Entry]) -> WrittenLog? {
  last = entries.last() else return WrittenLog {}
  (try written_log(entries[..entries.size - 1])).followed_by(last)
}

// A whole log's pipes, in file order, or none if it isn't valid.
pub spec fn pipes_in(entries: [Entry]) -> [ClosedPipe]? {
  log = try written_log(entries)
  if log.open is none { log.ended } else { none }
}

// No pipe and no observation of a valid log is left out, or counted twice.
pub proof fn nothing_is_left_out(entries: [Entry]) {
  claim if pipes_in(entries) is some(closed) {
    pipes = closed.map(pipe => pipe.written)
    pipes.map(pipe => pipe.id) == entries.flat_map(entry => ids_in(entry))
      and pipes.flat_map(pipe => pipe.observations)
        == entries.flat_map(entry => observations_in(entry))
  }

  nothing_is_left_out_so_far(entries)
}

spec fn ids_in(entry: Entry) -> [Text] {
  if entry is :pipe(line) { [line.id.value] } else { [] }
}

spec fn observations_in(entry: Entry) -> [Observation] {
  if entry is :observation(line) { [written_observation(line)] } else { [] }
}

proof fn nothing_is_left_out_so_far(entries: [Entry]) {
  claim if written_log(entries) is some(log) {
    ended = log.ended.map(pipe => pipe.written)
    pipes = if log.open is some(pipe) { ended + [pipe] } else { ended }
    pipes.map(pipe => pipe.id) == entries.flat_map(entry => ids_in(entry))
      and pipes.flat_map(pipe => pipe.observations)
        == entries.flat_map(entry => observations_in(entry))
  }

  if entries.size > 0 { nothing_is_left_out_so_far(entries[..entries.size - 1]) }
}

// P9: the pipes are closed by the log's `end` and `abandon` lines, one each and in turn. So a
// half-seen pipe never passes as a whole one, nor the other way around.
pub proof fn closings_are_as_written(entries: [Entry]) {
  claim if written_log(entries) is some(log) {
    log.ended.map(pipe => pipe.abandoned_at is not none)
      == entries.flat_map(entry => closings_in(entry))
  }

  if entries.size > 0 { closings_are_as_written(entries[..entries.size - 1]) }
}

// For a line that closes a block, whether it abandons it.
spec fn closings_in(entry: Entry) -> [Bool] {
  match entry {
    :end => [false]
    :abandon(_) => [true]
    else => []
  }
}

// Whether a cut log is rejected, or else has just the first few of a valid log's pipes, unchanged.
spec fn is_harmless_cut(cut: [Entry], whole: [Entry]) -> Bool {
  if pipes_in(whole) is some(pipes) and pipes_in(cut) is some(kept) {
    kept.is_prefix_of(pipes)
  } else {
    true
  }
}

// P11: a cut is harmless, whether it comes just before the line at `index` or leaves `size` of that
// line's bytes.
pub proof fn cuts_are_harmless(
  entries: [Entry],
  index: Int,
  line: [u8],
  tokens: [Token],
  has_lf: Bool,
  size: Int,
  cut_tokens: [Token],
) {
  require 0 <= index < entries.size, entries[index] == entry_in(line, tokens, has_lf)
  require 0 <= size <= line.size,
    are_tokens_of(line, tokens),
    are_tokens_of(line[..size], cut_tokens)

  spec cut_entry = entry_in(line[..size], cut_tokens, has_lf: false)
  claim is_harmless_cut(entries[..index], entries)
  claim is_harmless_cut(entries[..index] + [cut_entry], entries)

  pipes_are_only_added(entries, index)
  pipes_are_only_added(entries, index + 1)

  // Without an LF, only `end` closes a block, and no other statement begins as it does.
  if cut_entry is :end {
    cut_keeps_first_byte(line, tokens, size, cut_tokens)
    prove tokens[0].bytes[0] == 'e'
    prove entries[index] is :end | :wrong
  }
}
