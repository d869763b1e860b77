import icons { Icon }
import ./commands { Deed }

pub view Toolbar() {
  <div class="toolbar">
    <DeedButton deed={:undo} class="ghost icon small"><Icon name={icons.undo_2}/></DeedButton>
    <DeedButton deed={:redo} class="ghost icon small"><Icon name={icons.redo_2}/></DeedButton>
  </div>
}

pub view DeedButton(deed: Deed, children: view(), ...button) {
  <button
    aria-label={deed.label}
    data-tip={deed.label}
    disabled={not commands.is_possible(deed)}
    on.click={commands.run(deed)}
    ...
  >
    children()
  </button>
}
