// Lemmas on what a line's bytes say about its tokens.
part of tokens

// A zero byte or a lone CR that's not in the comment is in a token.
pub proof fn some_token_has(line: [u8], tokens: [Token], offset: Int) {
  require are_tokens_of(line, tokens), not are_too_many(tokens), not has_bad_comment(line)
  require 0 <= offset < line.size
  require line[offset] == 0 or (line[offset] == '\r' and offset < line.size - 1)
  claim any token in tokens { token.bytes.has(line[offset]) }
}

// If a line's first `size` bytes have a token, the whole line's first token begins in the same way.
pub proof fn cut_keeps_first_byte(line: [u8], tokens: [Token], size: Int, cut_tokens: [Token]) {
  require 0 <= size <= line.size, are_tokens_of(line, tokens)
  require are_tokens_of(line[..size], cut_tokens), cut_tokens.size > 0
  claim tokens.size > 0 and tokens[0].bytes.first() == cut_tokens[0].bytes.first()

  (text, cut_text) = (content_of(line), content_of(line[..size]))
  prove cut_text.is_prefix_of(text)
}
