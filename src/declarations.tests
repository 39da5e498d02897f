import ./statements { parse_code, parse_grades, parse_peaks, parse_pipe }
import ./tokens { tokenize }

// Declares each line in turn, and returns the errors.
fn errors(lines: [Str]) -> Text {
  var declarations = Declarations.new(), found = List<Text>()
  for index, line in lines {
    line_tokens = tokenize(line, index + 1)
    {
      match line_tokens[0].bytes {
        "grades" => declarations.add_grades(parse_grades(line_tokens))
        "peaks" => declarations.add_peaks(parse_peaks(line_tokens))
        "code" | "service" => declarations.add_code(parse_code(line_tokens))
        else => _ = declarations.add_pipe(parse_pipe(line_tokens))
      }
    } catch diagnostic {
      found.push(diagnostic.text())
    }
  }

  found.join(", ")
}

test "R6: thresholds rise from 1, and the first offender is reported" {
  expect errors(["grades 1 2 3 999999"]) == ""
  expect errors(["grades 0 0 0 0"]) == "1:8: range"
  expect errors(["grades 2 2 1 4"]) == "1:10: range"
  expect errors(["grades 1 3 2 4"]) == "1:12: range"
  expect errors(["grades 1 2 3 3"]) == "1:14: range"
}

test "R6: only a valid grades line makes the next a repeat, whatever that one's numbers" {
  expect errors(["grades 0 2 3 4", "grades 1 2 3 4", " grades 1 2 3 4", "grades 0 2 3 4"])
    == "1:8: range, 3:2: repeat, 4:1: repeat"
}

test "R7: a name is declared once, with a score from 1 to 100" {
  expect errors(["code A 0", "code A 101", "code A 100", "code B 1 run", "code A 0 run"])
    == "1:8: range, 2:8: range, 5:6: repeat"
}

test "R7: both kinds of code share one set of names" {
  expect errors(["code A 3", "service A 3", "service B 101", "service B 5", "code B 5"])
    == "2:9: repeat, 3:11: range, 5:6: repeat"
}

test "R8: a pipe needs grades, a new ID and a length" {
  expect errors(["pipe p up 0", "grades 1 2 3 4", "pipe p up 0.0", "pipe p up 0.01", "pipe p up 0"])
    == "1:1: no-grades, 3:11: range, 5:6: repeat"
  expect errors(["grades 1 2 3 4", "code P 1", "pipe P up 1", "pipe p up 1"]) == ""
}

test "R14: each kind has one valid peaks line, whose numbers rise from 1" {
  expect errors(["peaks service 0 2 3 4", "peaks service 1 2 2 4", "peaks service 1 2 3 4"])
    == "1:15: range, 2:19: range"
  expect errors(["peaks service 1 2 3 4", "peaks structural 1 2 3 4", "peaks service 0 0 0 0"])
    == "3:7: repeat"
}

test "R14: peaks don't stand in for grades" {
  expect errors(["peaks structural 1 2 3 4", "pipe p up 1", "grades 1 2 3 4"]) == "2:1: no-grades"
}
