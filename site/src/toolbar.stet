import icons { Icon }
import ./commands { Deed }
import ./editor

pub view Toolbar() {
  <div class="toolbar">
    <DeedButton deed={:undo} class="ghost icon small"><Icon name={icons.undo_2}/></DeedButton>
    <DeedButton deed={:redo} class="ghost icon small"><Icon name={icons.redo_2}/></DeedButton>
    <span class="divider"></span>
    <DeedButton deed={:quote} class="ghost icon small">
      <Icon name={icons.chevrons_right}/>
    </DeedButton>
    <DeedButton deed={:unquote} class="ghost icon small">
      <Icon name={icons.chevrons_left}/>
    </DeedButton>
    <DeedButton deed={:reply} class="ghost small">
      <Icon name={icons.reply}/><span class="wide-only">{Deed.reply.label}</span>
    </DeedButton>
    <DeedButton deed={:trim} class="ghost small">
      <Icon name={icons.scissors}/><span class="wide-only">{Deed.trim.label}</span>
    </DeedButton>
    <DeedButton deed={:compare} class="ghost small">
      <Icon name={icons.columns_2}/>
      <span class="wide-only">{Deed.compare.label}</span>
    </DeedButton>
    <label
      class="end"
      data-tip="Typing in a quotation splits it for an answer. Turn this off to edit the quotation itself."
    >
      <input
        type="checkbox"
        role="switch"
        checked={editor.answers}
        on.change={editor.set_answers(checked)}
      />
      "Split quotes"
    </label>
  </div>
}

pub view DeedButton(deed: Deed, children: view(), ...button) {
  <button
    aria-label={deed.label}
    data-tip={deed.label}
    disabled={not commands.is_possible(deed)}
    on.click={commands.run(deed)}
    ...
  >
    children()
  </button>
}
