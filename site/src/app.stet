import widgets/shortcuts
import widgets/tooltips
import ./commands
import ./marks { MarkMenu }
import ./sheet { Sheet }
import ./status { StatusBar }
import ./toolbar { Toolbar }

view Page() {
  var listener = shortcuts.Listener()

  <div
    class="app"
    on.keydown={if @listener.press(event, commands.list) is some(id) { commands.run(id) }}
  >
    <header class="masthead">
      <span class="logo" aria-hidden="true">">¶"</span>
      <hgroup><h1>"Rewrap"</h1><p>"Plain text mail that stays tidy as you type"</p></hgroup>
    </header>
    <main class="desk">
      <section class="paper" aria-label="Editor">
        <Toolbar/>
        <Sheet/>
        <StatusBar/>
      </section>
    </main>
    <MarkMenu/>
    <tooltips.Tooltips/>
  </div>
}
