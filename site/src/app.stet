import widgets/shortcuts
import widgets/toasts
import widgets/tooltips
import ./desk
import ./views/toolbar { Toolbar }
import ./views/trial { TrialBar }
import ./views/workspace { Workspace }
import ./views/dialogs { Dialogs }

type Command = undo | redo

const commands = [
  shortcuts.Command { id: Command.undo, label: "Undo", keys: "mod+z" },
  shortcuts.Command { id: Command.redo, label: "Redo", keys: "mod+shift+z" },
]

view Page() {
  var listener = shortcuts.Listener()

  fn hear(key: KeyEvent) {
    command = @listener.press(key, commands) else return
    match command {
      :undo => desk.undo()
      :redo => desk.redo()
    }
  }

  <div class="page" on.keydown={hear(event)}>
    <header class="top">
      <img src="/icon.svg" alt="" width="36" height="36"/>
      <hgroup>
        <h1>"Linked Home Closings"</h1>
        <p>"See how far one delay will spread."</p>
      </hgroup>
      <Toolbar/>
    </header>
    <Workspace/>
    <TrialBar/>
    <Dialogs/>
    <toasts.ToastList/>
    <tooltips.Tooltips/>
  </div>
}
