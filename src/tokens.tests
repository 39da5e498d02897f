fn listed(line: [u8]) -> Text {
  tokenize(line, 1).map(token => "{token.at.column}={token.bytes.utf8_lossy()}").join(" ")
}

test "spaces and tabs separate tokens, and each is one column" {
  expect listed("\t 1.5\tCR  S1 ") == "3=1.5 7=CR 11=S1"
  expect listed(each("", " \t", "\r")) == ""
}

test "no other byte separates tokens" { expect listed("a\u{b}b\u{c}c") == "1=a\u{b}b\u{c}c" }

test "a column counts bytes" { expect listed("é x") == "1=é 4=x" }

test "a comment can start anywhere, and has no tokens, whatever its bytes" {
  expect listed("1 CR#S1 # x") == "1=1 3=CR"
  expect listed(['#', 0, 0xff, '\r', 'x']) == ""
}

test "R19: a comment may hold any byte but a zero or a CR" {
  byte = u8(each(0..256))
  line = concat(["1 # é", [byte], "#\r"])
  if byte == 0 or byte == '\r' {
    expect check_comment(line, 3) fails Diagnostic {
      problem: :bad_byte,
      at: Position { line: 3, column: 7 },
    }
  } else {
    expect check_comment(line, 3) succeeds
  }
}

test "one CR is dropped, and only at the line's end" {
  expect listed("end\r") == "1=end"
  expect listed("end\r\r") == "1=end\r"
  expect listed("end\r# x") == "1=end\r"
  expect listed("end \r ") == "1=end 5=\r"
}

test "a long line gives no tokens after the first that has to be extra" {
  expect listed("a b c d e f g h") == "1=a 3=b 5=c 7=d 9=e 11=f 13=g"
}

expect tokenize(" up # x", 7)[0].just_after() == Position { line: 7, column: 4 }
