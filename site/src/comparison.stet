// Shows what rewrapping and mending have done to the text that was pasted.
import icons { Icon }
import extra/code_view { Code }
import widgets/dialog { Dialog }
import ./editor
import ./parts { shown_parts }

pub view Comparison(on.close) {
  live pasted = shown_parts(editor.blocks, editor.width).map(part => part.text).join("\n")

  <Dialog class="comparison" aria-label="Before and after" on.close={on.close()}>
    <header>
      <hgroup>
        <h2>"Before and after"</h2>
        <p>"A passage that you’ve edited is the same in both."</p>
      </hgroup>
      <button class="ghost icon" aria-label="Close" on.click={on.close()}>
        <Icon name={icons.x}/>
      </button>
    </header>
    <div class="sides">
      <Code title="As pasted" text={@pasted} line_numbers={false}/>
      <Code title="As it is now" text={editor.laid_out.text} line_numbers={false}/>
    </div>
  </Dialog>
}
