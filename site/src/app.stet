import widgets/shortcuts
import widgets/toasts
import widgets/tooltips
import ./commands
import ./comparison { Comparison }
import ./guide { Guide }
import ./marks { MarkMenu }
import ./masthead { Masthead }
import ./sheet { Sheet }
import ./status { StatusBar }
import ./toolbar { Toolbar }

view Page() {
  var listener = shortcuts.Listener()

  <div
    class="app"
    on.keydown={if @listener.press(event, commands.list) is some(id) { commands.run(id) }}
  >
    <Masthead/>
    <main class="desk">
      <section class="paper" aria-label="Editor">
        <Toolbar/>
        <Sheet/>
        <StatusBar/>
      </section>
      <Guide/>
    </main>
    if commands.overlay == :comparison { <Comparison on.close={commands.show(none)}/> }
    if commands.overlay == :palette {
      <shortcuts.Palette
        commands={commands.list}
        on.run={commands.run(value)}
        on.close={commands.show(none)}
      />
    }
    <MarkMenu/>
    <toasts.ToastList/>
    <tooltips.Tooltips/>
  </div>
}
