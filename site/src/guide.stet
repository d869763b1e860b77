// The panel beside the sheet: what was found in the message, and what to try.
import widgets/shortcuts { KeyCaps }
import ./block { Kind }
import ./commands { Deed }
import ./editor
import ./marks { KindIcon }

live firsts =
  editor.passages.map(span => editor.blocks[span.first]).filter(block => not block.is_wordless())

pub view Guide() {
  <aside class="guide">
    <h2>"Try this"</h2>
    <ol>
      <li><strong>"Type in the middle of a quotation."</strong>" It opens up for your answer."</li>
      <li>
        <strong>"Trim a quotation."</strong>
        " Select what you aren’t answering, and press the scissors."
      </li>
      <li><strong>"Drag the stop on the ruler."</strong>" Prose flows, and logs hold still."</li>
      <li>
        <strong>"Click a mark in the margin"</strong>" to see why, and to overrule the guess."
      </li>
      <li><strong>"Paste a ragged thread"</strong>" of your own. It never leaves this browser."</li>
    </ol>
    <h2>"In this message"</h2>
    <ul class="legend">
      for kind in Kind.all {
        <Tally
          label={kind.label}
          note={kind.treatment}
          count={@firsts.count(block => block.kind == kind)}
        >
          <KindIcon kind={kind}/>
        </Tally>
      }
      <Tally label="Mended" note="" count={@firsts.count(block => block.is_mended())}>
        <KindIcon kind={:prose} is_mended={true}/>
      </Tally>
    </ul>
    <button class="ghost small" on.click={commands.run(:palette)}>
      {Deed.palette.label}
      <KeyCaps keys={Deed.palette.keys}/>
    </button>
  </aside>
}

view Tally(label: Str, note: Str, count: Int, children: view()) {
  <li class.is-absent={count == 0}>
    children()
    <span>"{label} "<small>{note}</small></span>
    <b>"{count}"</b>
  </li>
}
