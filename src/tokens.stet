// Splits a line into tokens.
import ./diagnostics { Position }

const blanks = ascii_set(" \t")

// The longest statement has five tokens, and only the first extra one is ever reported.
const max_tokens = 6

pub data Token { bytes: [u8], at: Position } where at.column <= Int.max_value() - bytes.size

pub fn Token.just_after(self) -> Position { Position { ..@at, column: @at.column + @bytes.size } }

// Returns a line's first `max_tokens` tokens. The line comes without its LF.
pub fn tokenize(line: [u8], line_number: Int) -> List<Token> {
  (content, _) = (line.strip_suffix("\r") else line).cut('#')
  var tokens = List<Token>(), offset = content.skip(0, blanks)
  while offset < content.size and tokens.size < max_tokens {
    rest = content[offset..]
    bytes = rest[..rest.find_in(blanks) else rest.size]
    tokens.push(Token { bytes, at: Position { line: line_number, column: offset + 1 } })
    offset = content.skip(offset + bytes.size, blanks)
  }

  tokens
}
