import ./tokens { tokenize }

fn picked(line: Str) -> Statement? { Statement.picked_by(tokenize(line, 1)[0]) }

fn parsed(line: Str) -> Text {
  line_tokens = tokenize(line, 1)
  match picked(line) else panic("the test's line has no statement") {
    :grades => _ = parse_grades(line_tokens)
    :peaks => _ = parse_peaks(line_tokens)
    :code | :service => _ = parse_code(line_tokens)
    :pipe => _ = parse_pipe(line_tokens)
    :observation => _ = parse_observation(line_tokens)
    :end => parse_end(line_tokens)
    :abandon => _ = parse_abandon(line_tokens)
  } catch diagnostic {
    return diagnostic.text()
  }

  "ok"
}

test "R1: the first token picks the statement" {
  expect picked("grades") == :grades and picked("code") == :code
  expect picked("peaks") == :peaks and picked("service") == :service
  expect picked("pipe") == :pipe and picked("end") == :end
  expect picked(each("0", "9x")) == :observation
  expect picked(each("End", "ends", "observation", ".5", "-1", "CR")) == none
}

test "each statement is accepted with and without its optional token" {
  line = each("grades 1 2 3 4", "code A 1", "code A 1 run", "pipe p up 1", "1 A", "1 A S1", "end")
  expect parsed(line) == "ok"
}

test "R4: too few tokens are missing just after the last one" {
  expect parsed("grades 1 2 3  # 4") == "1:13: missing"
  expect parsed("code ??") == "1:8: missing"
  expect parsed("pipe B up") == "1:10: missing"
  expect parsed("\t1x ") == "1:4: missing"
}

test "R4: too many tokens are surplus at the first extra one" {
  expect parsed("grades 1 2 3 x 5 6 7") == "1:16: surplus"
  expect parsed("code A 1 run run") == "1:14: surplus"
  expect parsed("pipe p up 1 m") == "1:13: surplus"
  expect parsed("1 A S1 F1") == "1:8: surplus"
  expect parsed("end end") == "1:5: surplus"
}

test "R4: the leftmost token of the wrong shape is malformed" {
  expect parsed("grades 1 x y 4") == "1:10: malformed"
  expect parsed("code a x y") == "1:6: malformed"
  expect parsed("code A x y") == "1:8: malformed"
  expect parsed("code A 1 Run") == "1:10: malformed"
  expect parsed("pipe _ x y") == "1:6: malformed"
  expect parsed("pipe p x y") == "1:8: malformed"
  expect parsed("pipe p up y") == "1:11: malformed"
  expect parsed("1. a x") == "1:1: malformed"
  expect parsed("1 a x") == "1:3: malformed"
  expect parsed("1 A x") == "1:5: malformed"
}

test "a service line is shaped like a code line, and declares the other kind" {
  expect parse_code(tokenize("code A 1", 1)).kind == :structural
  expect parse_code(tokenize("service A 1 run", 1)).kind == :service
  expect parsed("service A") == "1:10: missing"
  expect parsed("service A 1 run run") == "1:17: surplus"
  expect parsed("service A 1 runs") == "1:13: malformed"
}

test "R4: a peaks line has a kind and four numbers" {
  expect parsed("peaks structural 1 2 3 4") == "ok"
  expect parsed("peaks service 1 2 3") == "1:20: missing"
  expect parsed("peaks x 1 2 3 4 5 6") == "1:17: surplus"
  expect parsed("peaks Service x 2 3 4") == "1:7: malformed"
  expect parsed("peaks service 1 2 3 1000000") == "1:21: malformed"
}

test "R4: an abandon line has one distance" {
  expect parse_abandon(tokenize("abandon 05.1", 1)).value == 510
  expect parsed("abandon # 5") == "1:8: missing"
  expect parsed("abandon x CR") == "1:11: surplus"
  expect parsed("abandon {each("5.001", "10000", "5.", "-1", "CR")}") == "1:9: malformed"
  expect picked(each("Abandon", "abandoned")) == none
}
