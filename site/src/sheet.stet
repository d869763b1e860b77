// The message as it's shown, in color and with its margin marks.
import ./editor
import ./field { Field }
import ./marks { Mark }
import ./ruler { Ruler }
import ./sections { Ink, Section, section }

pub view Sheet() {
  <div class="scroller" style.--columns="{editor.width}">
    <Ruler/>
    <div class="sheet" class.is-composing={field.composition is not none}>
      <Field/>
      for index, span in editor.passages key index {
        <Passage
          passage={section(editor.blocks, editor.laid_out, span)}
          is_current={span == editor.cursor_span}
          on.mark={marks.open_at_pointer(span, value)}
        />
      }
    </div>
  </div>
}

view Passage(passage: Section, is_current: Bool, on.mark: PointerEvent) {
  <div
    class="passage"
    data-kind={passage.kind?.name}
    class.is-mended={passage.is_mended}
    class.is-current={is_current}
  >
    if passage.kind is some(kind) {
      <Mark kind={kind} passage={passage} on.click={on.mark(value)}/>
    }
    for index, row in passage.rows key index {
      <div class="line level-{hue(row.depth)}" class.trim-mark={row.is_muted} aria-hidden="true">
        for at, piece in row.pieces key at {
          <span class={ink_class(piece.ink)}>{piece.text}</span>
        }
      </div>
    }
  </div>
}

// Quotations take turns at three colors, and the writer's own text has none.
fn hue(depth: Int) -> Int {
  if depth == 0 { 0 } else { (depth - 1) % 3 + 1 }
}

fn ink_class(ink: Ink) -> HtmlName? {
  match ink {
    :plain => none
    :marker => "marker"
    :mended => "mended"
    :level(depth) => "level-{hue(depth)}"
  }
}
