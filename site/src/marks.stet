// The marks in the margin, which say what each passage was taken for.
import icons { Icon }
import ./block { Kind }

pub view KindIcon(kind: Kind) {
  match kind {
    :prose => <Icon name={icons.pilcrow}/>
    :item => <Icon name={icons.list}/>
    :tabular => <Icon name={icons.table_2}/>
    :log => <Icon name={icons.terminal}/>
    :signature => <Icon name={icons.signature}/>
  }
}

pub view Mark(kind: Kind, is_mended: Bool) {
  <span class="mark">
    if is_mended { <Icon name={icons.bandage}/> } else { <KindIcon kind={kind}/> }
  </span>
}
