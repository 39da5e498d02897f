// Lemmas for the claims on damaged logs.
part of written_log

spec fn is_clean(token: Token) -> Bool {
  every byte in token.bytes { byte != 0 and byte != '\r' }
}

proof fn statements_are_clean(line: [u8], tokens: [Token], has_lf: Bool) {
  require entry_in(line, tokens, has_lf) is not :wrong
  claim not are_too_many(tokens) and every token in tokens { is_clean(token) }
}

proof fn pipes_are_only_added(entries: [Entry], count: Int) {
  require 0 <= count <= entries.size
  claim if written_log(entries) is some(log) {
    written_log(entries[..count]) is some(earlier) and earlier.ended.is_prefix_of(log.ended)
  }

  if count < entries.size { pipes_are_only_added(entries[..entries.size - 1], count) }
}
