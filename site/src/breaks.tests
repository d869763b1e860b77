expect lines_of("a\r\nb\rc\n") == ["a", "b", "c", ""]
expect lines_of("") == [""] and lines_of("\r\r\n\n\r") == ["", "", "", "", ""]
