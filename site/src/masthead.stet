// The top of the page, with the ways to get a message in and out.
import icons { Icon }
import uploads
import widgets/menus { Menu, MenuItem }
import ./samples { Sample }
import ./toolbar { DeedButton }
import ./transfer

pub view Masthead() {
  <header class="masthead">
    <span class="logo" aria-hidden="true">">¶"</span>
    <hgroup><h1>"Rewrap"</h1><p>"Plain text mail that stays tidy as you type"</p></hgroup>
    <Menu class="ghost" aria-label="Examples">
      view label() {
        <Icon name={icons.mails}/><span class="wide-only">"Examples"</span>
      }
      for sample in Sample.all {
        <MenuItem on.click={transfer.start_with(sample.text)}>{sample.title}</MenuItem>
      }
    </Menu>
    <DeedButton deed={:clear} class="ghost">
      <Icon name={icons.file_plus}/><span class="wide-only">"New"</span>
    </DeedButton>
    <uploads.FileButton class="ghost wide-only" multiple={false} on.files={transfer.open(value)}>
      <Icon name={icons.folder_open}/>"Open"
    </uploads.FileButton>
    <DeedButton deed={:download} class="ghost wide-only">
      <Icon name={icons.download}/>"Download"
    </DeedButton>
    <DeedButton deed={:copy_all} class="primary">
      <Icon name={icons.clipboard_copy}/>"Copy"
    </DeedButton>
  </header>
}
