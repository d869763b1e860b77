import json
import ./drawn { Lines, text_of }
import ./quoting { quote_all }
import ./reader { read_text }

test "a block that an earlier version saved is read, and keeps its fields when it's saved" {
  saved = `{"text":"> a b","kind":"item","is_chosen":true,"is_typed":false,"is_dense":true,"pasted":["> a","b"]}`
  block = json.decode<Block>(saved)
  expect block.is_mended() and block.is_chosen and block.is_dense and not block.is_by_writer
  expect json.encode(block) == saved.replace(`"pasted"`, `"is_guessed_alone":false,"pasted"`)
}

test "any message reads back as it was saved" (lines: Lines) {
  blocks = read_text(text_of(lines))
  for message in [blocks, quote_all(blocks).blocks] {
    expect json.decode<List<Block>>(json.encode(message)) == message
  }
}

test "so do the rows of a paragraph, and where its lines came from" {
  source = Source { line: "a b", origin: each(Origin.pasted, :retouched, :written) }
  var block = Block("a b", is_by_writer: each(false, true)).part(source).with_kind(:log)
  block.is_later_row = true
  expect json.decode<Block>(json.encode(block)) == block
}

test "origins are saved under the names that they've always had" {
  saved = `{"text":"a b c","kind":"prose","is_chosen":false,"is_typed":false,"is_dense":false,"is_guessed_alone":false,"pasted":["a","b","c"],"origins":["pasted","edited","typed"]}`
  block = json.decode<Block>(saved)
  expect block.sources().map(source => source.origin) == [:pasted, :retouched, :written]
  expect json.encode(block) == saved
}

fn origin_saved_as(kind: Str, is_guessed_alone: Bool) -> Origin {
  json.decode<Block>(
    "\{\"text\":\"a\",\"kind\":\"{kind}\",\"is_guessed_alone\":{is_guessed_alone}}"
  ).origin()
}

test "an edited block that was saved is retouched only if it kept the kind of a log or the like" {
  expect origin_saved_as("log", false) == :retouched and origin_saved_as("log", true) == :written
  expect origin_saved_as("prose", each(false, true)) == :written
}

test "the lines of a typed block that an earlier version saved don't count as pasted" {
  block = json.decode<Block>(`{"text":"a b","is_typed":true,"pasted":["a","b"]}`)
  expect block.part(block.sources()[each(0, 1)]).origin() == :retouched
  expect json.decode<Block>(json.encode(block)) == block

  // Once they're quoted, nothing is left to tell them by.
  expect quote_all([block]).blocks[0].is_as_pasted() and not block.is_as_pasted()
}

test "saved lines that don't match a block's words or depth are forgotten" {
  pasted = each(`["> a"]`, `["> b","a"]`, `["a","b"]`, `["> a",">> b"]`, `["> a\nb"]`)
  expect json.decode<Block>("\{\"text\":\"> a b\",\"pasted\":{pasted}}") == Block("> a b")
}

expect json.decode<Block>(`{"text":"a\nb"}`) == Block("a b")
