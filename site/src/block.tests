import json
import ./drawn { Lines, text_of }
import ./quoting { quote_all }
import ./reader { read_text }

test "a block that an earlier version saved is read, and keeps its fields when it's saved" {
  saved = `{"text":"> a b","kind":"item","is_chosen":true,"is_typed":false,"is_dense":true,"pasted":["> a","b"]}`
  block = json.decode<Block>(saved)
  expect block.is_mended() and block.is_chosen and block.is_dense and not block.is_typed
  expect json.encode(block) == saved.replace(`"pasted"`, `"is_guessed_alone":false,"pasted"`)
}

test "any message reads back as it was saved" (lines: Lines) {
  blocks = read_text(text_of(lines))
  for message in [blocks, quote_all(blocks).blocks] {
    expect json.decode<List<Block>>(json.encode(message)) == message
  }
}

test "so do the rows of a paragraph, and where its lines came from" {
  var block = Block.pasted_as("a b", :log, false)
  block.is_later_row = true
  block.origins = [each(Origin.all)]
  expect json.decode<Block>(json.encode(block)) == block
}

test "the lines of a typed block that an earlier version saved don't count as pasted" {
  block = json.decode<Block>(`{"text":"a b","is_typed":true,"pasted":["a","b"]}`)
  expect block.origin(each(0, 1)) == :edited
}

test "saved lines that don't match a block's words or depth are forgotten" {
  pasted = each(`["> a"]`, `["> b","a"]`, `["a","b"]`, `["> a",">> b"]`, `["> a\nb"]`)
  expect json.decode<Block>("\{\"text\":\"> a b\",\"pasted\":{pasted}}") == Block("> a b")
}

expect json.decode<Block>(`{"text":"a\nb"}`) == Block("a b")
