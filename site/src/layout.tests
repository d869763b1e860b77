import ./reader { read_text }

const message = "> one two three four\n\n$ make all of it --now\n\n- five six seven"

test "prose is wrapped, and a log isn't" {
  expect lay_out(read_text(message), 12).text
    == "> one two\n> three four\n\n$ make all of it --now\n\n- five six\n  seven"
}

test "a spot follows its word from one width to another" {
  three = Spot { block: 0, offset: 10 }
  expect lay_out(read_text(message), 72).position(three) == 10
  expect lay_out(read_text(message), 12).position(three) == 12
}

expect lay_out(read_text(message), 12).place(Spot { block: 4, offset: 13 })
  == Place { row: 6, column: 4 }

test "a position in a later row's margin is at the start of its words" {
  expect lay_out(read_text(message), 12).spot_at(each(10, 11, 12)) == Spot { block: 0, offset: 10 }
}

test "every spot has a position of its own" {
  blocks = read_text(message)
  layout = lay_out(blocks, each(1..25))
  for index, block in blocks {
    for offset in 0..=block.text.size {
      spot = Spot { block: index, offset }
      expect layout.spot_at(layout.position(spot)) == spot
    }
  }
}
