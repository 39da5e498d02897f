// Splits a line into tokens, and checks its comment.
part proofs/tokens

import ./diagnostics { Diagnostic, Position }

const blanks = ascii_set(" \t")
const bad_bytes = ascii_set("\u{0}\r")

// The longest statement has six tokens, and only the first extra one is ever reported.
const max_tokens = 7

pub data Token { bytes: [u8], at: Position } where at.column <= Int.max_value() - bytes.size

pub fn Token.just_after(self) -> Position {
  // R4: `missing` points one column past a token's last byte.
  spec last_column = @at.column + @bytes.size - 1
  claim result.line == @at.line and result.column == last_column + 1

  Position { ..@at, column: @at.column + @bytes.size }
}

// What's left of a line without its final CR and its comment.
spec fn content_of(line: [u8]) -> [u8] {
  size = if line.last() == '\r' { line.size - 1 } else { line.size }
  line[..line[..size].find('#') else size]
}

spec fn is_blank(byte: u8) -> Bool { byte == ' ' or byte == '\t' }

spec fn is_blank_between(content: [u8], from: Int, to: Int) -> Bool {
  0 <= from <= to <= content.size and every at in from..to { is_blank(content[at]) }
}

// The offset just after the first `count` tokens.
spec fn end_of(tokens: [Token], count: Int) -> Int {
  if 0 < count <= tokens.size {
    tokens[count - 1].at.column - 1 + tokens[count - 1].bytes.size
  } else {
    0
  }
}

// Whether this is the whole of the first token from an offset on, at its own column.
spec fn is_next_token(content: [u8], offset: Int, token: Token) -> Bool {
  from = token.at.column - 1
  to = from + token.bytes.size
  is_blank_between(content, offset, from)
    and from < to <= content.size
    and token.bytes == content[from..to]
    and (every byte in token.bytes { not is_blank(byte) })
    and (to == content.size or is_blank(content[to]))
}

// Whether these are more tokens than the spec's longest statement has, which is `peaks` with six.
// The claims don't use `max_tokens`, since they'd still hold if that were set too low.
pub spec fn are_too_many(tokens: [Token]) -> Bool { tokens.size > 6 }

// Whether these are a line's first tokens, in turn. They have to be all of its tokens, unless
// they're already too many for any statement.
pub spec fn are_tokens_of(line: [u8], tokens: [Token]) -> Bool {
  text = content_of(line)
  (every index, token in tokens { is_next_token(text, end_of(tokens, index), token) })
    and (are_too_many(tokens) or is_blank_between(text, end_of(tokens, tokens.size), text.size))
}

// Returns what comes before and after a line's first `#`, without the final CR.
fn cut_at_comment(line: [u8]) -> ([u8], [u8]?) { (line.strip_suffix("\r") else line).cut('#') }

// Returns a line's first `max_tokens` tokens. The line comes without its LF.
pub fn tokenize(line: [u8], line_number: Int) -> List<Token> {
  claim every token in result { token.at.line == line_number }
  claim are_tokens_of(line, result)

  (content, _) = cut_at_comment(line)
  var tokens = List<Token>(), offset = content.skip(0, blanks)
  while offset < content.size and tokens.size < max_tokens {
    invariant is_blank_between(content, end_of(tokens, tokens.size), offset)
    invariant offset == content.size or not is_blank(content[offset])

    // Each token so far is the next one after the token before it.
    invariant every index, token in tokens { is_next_token(content, end_of(tokens, index), token) }

    rest = content[offset..]
    bytes = rest[..rest.find_in(blanks) else rest.size]
    tokens.push(Token { bytes, at: Position { line: line_number, column: offset + 1 } })
    offset = content.skip(offset + bytes.size, blanks)
  }

  tokens
}

// R19: whether the byte at this offset is in a comment, and isn't allowed there.
spec fn is_bad_byte(line: [u8], offset: Int) -> Bool {
  content_of(line).size <= offset < line.size
    and (line[offset] == 0 or (line[offset] == '\r' and offset < line.size - 1))
}

pub spec fn has_bad_comment(line: [u8]) -> Bool {
  any offset in 0..line.size { is_bad_byte(line, offset) }
}

// A comment with a zero byte or a lone CR may have swallowed other lines. The line comes without
// its LF.
pub fn check_comment(line: [u8], line_number: Int) {
  claim fails == has_bad_comment(line)
  claim if fails Diagnostic(error) {
    error.problem == :bad_byte
      and error.at.line == line_number
      and is_bad_byte(line, error.at.column - 1)
      and every offset in 0..error.at.column - 1 { not is_bad_byte(line, offset) }
  }

  (content, some(comment)) = cut_at_comment(line) else return
  offset = comment.find_in(bad_bytes) else return
  hash_column = content.size + 1
  fail Diagnostic(:bad_byte, Position { line: line_number, column: hash_column + 1 + offset })
}
