test "a number is 1 to 6 digits" {
  expect number("0") == 0 and number("000012") == 12 and number("999999") == 999_999
  expect number(each("", "0000001", "+1", "-1", "1.0", "1_0", "1a", "٣")) == none
}

test "a name is 1 to 4 capitals" {
  expect name("A") == "A" and name("WXYZ") == "WXYZ"
  expect name(each("", "ABCDE", "Cr", "C1", "C-", "@", "[", "É")) == none
}

test "an ID is 1 to 16 letters, digits or hyphens" {
  valid = each("-", "0", "end", "azAZ09-azAZ09-az")
  expect id(valid) == valid
  expect id(each("", "azAZ09-azAZ09-azA", "a_b", "a.b", "é")) == none
}

test "a direction is in lower case" {
  expect direction("down") == :down and direction("up") == :up
  expect direction(each("Down", "UP", "upstream")) == none
  expect direction([0xff]) == none
}

test "a kind is in lower case" {
  expect code_kind("structural") == :structural and code_kind("service") == :service
  expect code_kind(each("Service", "code", "services")) == none
}

test "a distance is 1 to 4 digits, with up to 2 places" {
  expect distance("0") == 0 and distance("0030") == 3000 and distance("9999.99") == 999_999
  expect distance("1.5") == 150 and distance("1.50") == 150 and distance("1.05") == 105
  expect distance(each("", ".", "1.", ".5", "1.234", "00001", "1.2.3", "1..2", "1,5", "1.-5", "1m"))
    == none
}

test "a mark is S or F and 1 to 99, with no leading zero" {
  expect mark("S1") == :start(1) and mark("S10") == :start(10) and mark("F99") == :finish(99)
  expect mark(each("", "S", "S0", "S01", "F100", "s1", "X1", "1", "SF1", "S+1", "S1x")) == none
}
