import widgets/dialog
import widgets/shortcuts
import widgets/toasts
import widgets/tooltips
import ./desk
import ./panels
import ./saved
import ./supposed
import ./views/board_menu { SampleNotice }
import ./views/dialogs { Dialogs }
import ./views/toolbar { Toolbar }
import ./views/what_if_bar { WhatIfBar }
import ./views/workspace { Workspace }

type Command = undo | redo

const commands = [
  shortcuts.Command { id: Command.undo, label: "Undo", keys: "mod+z" },
  shortcuts.Command { id: Command.redo, label: "Redo", keys: "mod+shift+z" },
]

view Page() {
  var listener = shortcuts.Listener()

  fn hear(key: KeyEvent) {
    command = @listener.press(key, commands) else return
    match command {
      :undo => desk.undo()
      :redo => desk.redo()
    }
  }

  <div class="page" on.keydown={hear(event)}>
    <header class="top">
      <img src="/icon.svg" alt="" width="36" height="36"/>
      <hgroup>
        <h1>"Linked Home Closings"</h1>
        <p>"See how far one delay will spread."</p>
      </hgroup>
      <SampleNotice/>
      <Toolbar/>
    </header>
    if saved.board.deals.is_empty() { <Welcome/> } else { <Workspace/> }
    if supposed.is_anything { <WhatIfBar/> }
    <Dialogs/>
    <dialog.ConfirmDialog/>
    <toasts.ToastList/>
    <tooltips.Tooltips/>
  </div>
}

view Welcome() {
  <main class="panel empty">
    <h2>"No deals yet"</h2>
    <p>"Add a family's sale, then the purchase that it pays for, and link the two into a chain."</p>
    <button on.click={panels.show(:adding)}>"Add the first deal"</button>
  </main>
}
