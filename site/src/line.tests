test "a line is taken apart" {
  line = "> >   - check the disk"
  expect margin(line) == "> >   " and body(line) == "- check the disk"
  expect quote(line) == "> > " and unquoted(line) == "  - check the disk"
  expect depth(line) == 2 and indent(line) == 2
  expect line[lead_size(line)..] == "check the disk"
}

test "only the marks in the margin count toward the depth" {
  expect depth("a > b") == 0 and depth(">>tight") == 2 and depth(" > loose > er") == 1
  expect quote(">>tight") == ">>" and quote("  plain") == ""
  expect is_wordless("") and is_wordless("> >") and not is_wordless("> .")
}

test "these words are markers" {
  expect is_marker(each("-", "*", "+", "•", "1.", "137.", "2)", "(3)", "a)", "(b)", "[4]"))
  expect is_marker(each("–", "a.", "z.", "iv.", "iv)", "(iv)", "xviii.", "(xx)"))
}

test "these words aren't markers" {
  expect not is_marker(each("", "--", "-j8", "2027.", "1.5", ".", "()", "[]", "(ok)", "7"))
  expect not is_marker(each("J.", "IV.", "xxi.", "iiii.", "vx.", "[iv]", "(a.", "e.g.", "é.", "—"))
}

expect begins_item("> - one") and begins_item("-") and not begins_item("one - two")

test "columns count wide characters and tab stops" {
  expect columns("naïve") == 5 and columns("構築") == 4
  expect columns("ab\tc") == 9 and columns("\t\t") == 16 and columns("a\tb", from: 7) == 17
}
