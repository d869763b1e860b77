// The bar under the sheet, which says where the cursor is and what it's in.
import ./editor
import ./marks { KindIcon }
import ./toolbar { DeedButton }

pub view StatusBar() {
  block = editor.draft.block()
  place = editor.cursor_place

  <footer class="status-bar">
    <DeedButton deed={:overrule} class="ghost small">
      if block.is_wordless() {
        "Blank line"
      } else {
        <KindIcon kind={block.kind}/>
        "{block.kind.label}, {block.kind.treatment}"
      }
    </DeedButton>
    if block.depth() > 0 { <span class="depth">"Quote depth {block.depth()}"</span> }
    <span class="place">"Line {place.row + 1}, column {place.column + 1}"</span>
  </footer>
}
