import widgets/shortcuts
import widgets/toasts
import widgets/tooltips
import ./commands
import ./marks { MarkMenu }
import ./masthead { Masthead }
import ./sheet { Sheet }
import ./status { StatusBar }
import ./toolbar { Toolbar }

view Page() {
  var listener = shortcuts.Listener()

  <div
    class="app"
    on.keydown={if @listener.press(event, commands.list) is some(id) { commands.run(id) }}
  >
    <Masthead/>
    <main class="desk">
      <section class="paper" aria-label="Editor">
        <Toolbar/>
        <Sheet/>
        <StatusBar/>
      </section>
    </main>
    <MarkMenu/>
    <toasts.ToastList/>
    <tooltips.Tooltips/>
  </div>
}
