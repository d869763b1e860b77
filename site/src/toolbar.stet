import icons { Icon }
import ./commands { Deed }
import ./editor

pub view Toolbar() {
  <div class="toolbar">
    <DeedButton deed={:undo} class="ghost icon small"><Icon name={icons.undo_2}/></DeedButton>
    <DeedButton deed={:redo} class="ghost icon small"><Icon name={icons.redo_2}/></DeedButton>
    <span class="divider"></span>
    <DeedButton deed={:quote} class="ghost icon small">
      <Icon name={icons.chevrons_right}/>
    </DeedButton>
    <DeedButton deed={:unquote} class="ghost icon small">
      <Icon name={icons.chevrons_left}/>
    </DeedButton>
    <DeedButton deed={:reply} class="ghost small">
      <Icon name={icons.reply}/><span class="wide-only">{Deed.reply.label}</span>
    </DeedButton>
    <label class="end" data-tip="Turn this off to edit a quotation itself.">
      <input
        type="checkbox"
        role="switch"
        checked={editor.answers}
        on.change={editor.set_answers(checked)}
      />
      "Typing splits quotes"
    </label>
  </div>
}

pub view DeedButton(deed: Deed, children: view(), ...button) {
  <button
    aria-label={deed.label}
    data-tip={deed.label}
    disabled={not commands.is_possible(deed)}
    on.click={commands.run(deed)}
    ...
  >
    children()
  </button>
}
