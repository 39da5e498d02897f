// Splits a line into tokens.
import ./diagnostics { Position }

const blanks = ascii_set(" \t")

// The longest statement has six tokens, and only the first extra one is ever reported.
const max_tokens = 7

pub data Token { bytes: [u8], at: Position } where at.column <= Int.max_value() - bytes.size

pub fn Token.just_after(self) -> Position {
  // R4: `missing` points one column past a token's last byte.
  spec last_column = @at.column + @bytes.size - 1
  claim result.line == @at.line and result.column == last_column + 1

  Position { ..@at, column: @at.column + @bytes.size }
}

// What's left of a line without its final CR and its comment.
spec fn content_of(line: [u8]) -> [u8] {
  size = if line.last() == '\r' { line.size - 1 } else { line.size }
  line[..line[..size].find('#') else size]
}

spec fn is_blank(byte: u8) -> Bool { byte == ' ' or byte == '\t' }

spec fn is_blank_between(content: [u8], from: Int, to: Int) -> Bool {
  0 <= from <= to <= content.size and every at in from..to { is_blank(content[at]) }
}

// The offset just after the first `count` tokens.
spec fn end_of(tokens: [Token], count: Int) -> Int {
  if 0 < count <= tokens.size {
    tokens[count - 1].at.column - 1 + tokens[count - 1].bytes.size
  } else {
    0
  }
}

// Whether this is the whole of the first token from an offset on, at its own column.
spec fn is_next_token(content: [u8], offset: Int, token: Token) -> Bool {
  from = token.at.column - 1
  to = from + token.bytes.size
  is_blank_between(content, offset, from)
    and from < to <= content.size
    and token.bytes == content[from..to]
    and (every byte in token.bytes { not is_blank(byte) })
    and (to == content.size or is_blank(content[to]))
}

// Returns a line's first `max_tokens` tokens. The line comes without its LF.
pub fn tokenize(line: [u8], line_number: Int) -> List<Token> {
  spec text = content_of(line)
  claim every token in result { token.at.line == line_number }
  claim every index, token in result { is_next_token(text, end_of(result, index), token) }

  // Nothing is overlooked in a line that's short enough to be a statement.
  claim result.size >= 7 or is_blank_between(text, end_of(result, result.size), text.size)

  (content, _) = (line.strip_suffix("\r") else line).cut('#')
  var tokens = List<Token>(), offset = content.skip(0, blanks)
  while offset < content.size and tokens.size < max_tokens {
    invariant is_blank_between(content, end_of(tokens, tokens.size), offset)
    invariant offset == content.size or not is_blank(content[offset])

    // Each token so far is the next one after the token before it.
    invariant every index, token in tokens { is_next_token(content, end_of(tokens, index), token) }

    rest = content[offset..]
    bytes = rest[..rest.find_in(blanks) else rest.size]
    tokens.push(Token { bytes, at: Position { line: line_number, column: offset + 1 } })
    offset = content.skip(offset + bytes.size, blanks)
  }

  tokens
}
