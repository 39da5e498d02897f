// Lemmas on what a line's bytes say about its tokens.
part of tokens

// What `tokenize` claims of its result.
pub spec fn are_tokens_of(line: [u8], tokens: [Token]) -> Bool {
  text = content_of(line)
  (every index, token in tokens { is_next_token(text, end_of(tokens, index), token) })
    and (tokens.size >= 7 or is_blank_between(text, end_of(tokens, tokens.size), text.size))
}

// A zero byte or a lone CR that's not in the comment is in a token.
pub proof fn some_token_has(line: [u8], tokens: [Token], offset: Int) {
  require are_tokens_of(line, tokens), tokens.size < 7, not has_bad_comment(line)
  require 0 <= offset < line.size
  require line[offset] == 0 or (line[offset] == '\r' and offset < line.size - 1)
  claim any token in tokens { token.bytes.has(line[offset]) }

  prove not is_bad_byte(line, offset)

  some_early_token_has(content_of(line), tokens, tokens.size, offset)
}

proof fn some_early_token_has(text: [u8], tokens: [Token], count: Int, offset: Int) {
  require every index, token in tokens { is_next_token(text, end_of(tokens, index), token) }
  require 0 <= count <= tokens.size, 0 <= offset < end_of(tokens, count)
  require offset < text.size, not is_blank(text[offset])
  decreases count
  claim any token in tokens { token.bytes.has(text[offset]) }

  if offset < end_of(tokens, count - 1) {
    some_early_token_has(text, tokens, count - 1, offset)
  } else {
    last = tokens[count - 1]
    prove is_next_token(text, end_of(tokens, count - 1), last)
    prove last.bytes[offset - (last.at.column - 1)] == text[offset]
  }
}
