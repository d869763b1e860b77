// The marks in the margin, which say what each passage was taken for, and the menu that overrules
// it.
import icons { Icon }
import unicode
import widgets/floating
import widgets/menus { ContextMenu, MenuItem, RadioItem, Submenu }
import ./block { Kind }
import ./editor
import ./field
import ./line { body }
import ./overrule { Ruling, can_join_above }
import ./sections { Section, reason }
import ./span { Span }

// `index` is the one block of the span that was pointed at. The menu closes if the message changes.
data Opened { span: Span, index: Size, anchor: floating.Anchor, revision: Int }

var opened: Opened? = none

pub view KindIcon(kind: Kind, is_mended: Bool = false) {
  match kind {
    _ if is_mended => <Icon name={icons.wrench}/>
    :prose => <Icon name={icons.pilcrow}/>
    :item => <Icon name={icons.list}/>
    :tabular => <Icon name={icons.table_2}/>
    :log => <Icon name={icons.terminal}/>
    :signature => <Icon name={icons.signature}/>
  }
}

// Tab skips the marks, since there may be hundreds. The status bar has a button for the current
// one.
pub view Mark(kind: Kind, passage: Section, on.click: PointerEvent) {
  name = if passage.is_mended { "Mended quotation" } else { kind.label }

  <button
    class="mark plain"
    class.is-chosen={passage.is_chosen}
    tabindex="-1"
    aria-haspopup="menu"
    aria-label="{name} mark"
    title={name}
    on.click={on.click(event)}
  >
    <KindIcon kind={kind} is_mended={passage.is_mended}/>
  </button>
}

pub fn open_at_pointer(span: Span, event: PointerEvent) {
  count = span.end - span.first
  line = (F64(count) * event.y / event.height).floor().to_int_clamped(0, count - 1)
  anchor = floating.Anchor.point(event.client_x - event.x + event.width, event.client_y + 8.0)
  @opened = Opened { span, index: span.first + line, anchor, revision: editor.revision }
}

pub fn open_at_cursor() {
  (span, index) = (editor.cursor_span, editor.draft.caret.block)
  Window.scroll_into_view("cursor")
  @opened = Opened { span, index, anchor: :element("#cursor"), revision: editor.revision }
}

fn rule(span: Span, ruling: Ruling) {
  editor.rule(span, ruling)
  field.focus()
}

pub view MarkMenu() {
  if @opened is some(menu) and menu.revision == editor.revision {
    <ContextMenu
      anchor={menu.anchor}
      popup_label="Margin mark"
      popup_class="mark-menu"
      on.close={@opened = none}
    >
      <Choices span={menu.span} index={menu.index}/>
    </ContextMenu>
  }
}

view Choices(span: Span, index: Size) {
  block = editor.blocks[index]
  blocks = editor.blocks[span.first..span.end]

  <p>{reason(blocks)}</p>
  <Kinds span={span} current={block.kind}/>
  <hr/>
  if blocks.size > 1 {
    <Submenu>
      view label() { "Only “{unicode.truncate(body(block.text), 22)}”" }
      <Kinds span={Span { first: index, end: index + 1 }} current={block.kind}/>
    </Submenu>
  }
  if block.sources().size > 1 {
    <MenuItem on.click={rule(span, :unjoin)}>
      if block.is_mended() { "Don’t mend it" } else { "Put the line breaks back" }
    </MenuItem>
  }
  if can_join_above(editor.blocks, index) {
    is_scrap = block.depth() < editor.blocks[index - 1].depth()
    <MenuItem on.click={rule(span, :join_above)}>
      if is_scrap { "Mend it into the quotation above" } else { "Join it to the paragraph above" }
    </MenuItem>
  }
  <MenuItem disabled={not blocks.any(each => each.is_chosen)} on.click={rule(span, :guess_again)}>
    "Guess again"
  </MenuItem>
}

view Kinds(span: Span, current: Kind) {
  for kind in Kind.all {
    <RadioItem
      aria-label={kind.label}
      checked={kind == current}
      on.click={rule(span, :treat_as(kind))}
    >
      <KindIcon kind={kind}/>
      {kind.label}
      <small>{kind.treatment}</small>
    </RadioItem>
  }
}
