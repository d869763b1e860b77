// Where a block's text came from.
import json { Json }
import ./block { Kind }

// Where one line came from.
pub type Origin =
  // It's just as it was pasted.
  | pasted
  // It was pasted as a line of a log or the like, and edits have left it that kind. So it may owe
  // its kind to the lines around it.
  | retouched
  // It was typed, or edited as a paragraph, or edited into another kind. So it's guessed alone.
  | written
  // It's the writer's, and was saved before origins were. Only block.stet has to know about these.
  | unrecorded

Origin is Json {
  retouched as "edited"
  written as "typed"
}

pub data Source { line: Text, origin: Origin }

pub type Past =
  // Nothing has edited it since a paste, or a choice in the margin, made it from these lines. Only
  // a choice in the margin makes one from lines that weren't `pasted`. If it `is_guessed_alone`, it
  // owes its kind to no other line, and so any edit leaves it `written`.
  | intact(sources: List<Source>, is_guessed_alone: Bool)
  // An edit makes a block forget its sources. All that's left is its text, which has this origin.
  | retouched
  | written

// The past of a block that has just been edited, and is now of this kind.
pub fn edited_past(kind: Kind, is_guessed_alone: Bool) -> Past {
  if kind.wraps or is_guessed_alone { :written } else { :retouched }
}

pub fn Past.sources(self) -> [Source] {
  match self {
    :intact(sources, _) => sources
    :retouched | :written => []
  }
}

pub fn Past.is_guessed_alone(self) -> Bool {
  match self {
    :intact(_, is_guessed_alone) => is_guessed_alone
    :retouched => false
    :written => true
  }
}

pub fn lines_in(sources: [Source]) -> List<Text> { sources.map(source => source.line) }
