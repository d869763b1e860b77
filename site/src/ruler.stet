// A typewriter's ruler, whose stop sets the width.
import ./editor
import ./field
import ./saved { narrowest, widest }

pub view Ruler() {
  <div class="ruler" style.--narrowest="{narrowest}" style.--widest="{widest}">
    for column in 10..widest by 10 if (column - editor.width).abs() > 3 {
      <span class="numeral" style.--at="{column}" aria-hidden="true">"{column}"</span>
    }
    <input
      type="range"
      aria-label="Width in columns"
      min={narrowest}
      max={widest}
      value={editor.width}
      on.input={editor.set_width(value)}
      on.pointerup={if not event.touch { field.focus() }}
    />
    <span class="stop" aria-hidden="true">"{editor.width}"</span>
  </div>
}
