// Backups, tidying up and starting over.
import browser
import icons { Icon }
import uploads
import widgets/dialog
import widgets/menus
import widgets/toasts
import ../clock
import ../desk
import ../panels
import ../rules/backup
import ../rules/board { Board }
import ../rules/clearing { closed_chains, finished_deals }
import ../rules/sample
import ../saved
import ../supposed

pub view BoardMenu() {
  <menus.Menu class="ghost">
    view label() { "Board" <Icon name={icons.chevron_down}/> }
    <menus.MenuItem on.click={download()}>"Download a backup"</menus.MenuItem>
    <menus.MenuItem on.click={panels.show(:restoring)}>"Open a backup"</menus.MenuItem>
    <menus.MenuItem on.click={clear_finished()}>"Clear finished chains"</menus.MenuItem>
    <menus.MenuItem on.click={replace_board(sample.board(clock.today))}>
      "Load the sample"
    </menus.MenuItem>
    <menus.MenuItem on.click={replace_board(Board())}>"Start an empty board"</menus.MenuItem>
  </menus.Menu>
}

pub view SampleNotice() {
  if saved.is_unreadable {
    <p class="alert warning" role="alert">
      "The board that was saved in this browser can't be read, so this is the sample."
    </p>
  } else if saved.is_untouched {
    <p class="muted">
      "These deals are a sample. "
      <button class="link" on.click={replace_board(Board())}>"Start your own"</button>
    </p>
  }
}

pub view RestoreDialog() {
  <dialog.Dialog aria-label="Open a backup" on.close={panels.hide()}>
    <div class="stack">
      <h2>"Open a backup"</h2>
      <uploads.DropZone class="empty" on.files={if value.first() is some(file) { restore(file) }}>
        <p>"Drop a backup here. It takes the place of this board."</p>
        <uploads.FileButton
          accept=".json"
          multiple={false}
          on.files={if value.first() is some(file) { restore(file) }}
        >
          "Choose a file"
        </uploads.FileButton>
      </uploads.DropZone>
      <button on.click={panels.hide()}>"Cancel"</button>
    </div>
  </dialog.Dialog>
}

fn download() {
  Files.download(File([backup.write(saved.board)], "closings.json"))
}

action restore(file: File) {
  skip if running

  text = await Files.read_text(file)
  if text is some(contents) and backup.parse(contents) is some(restored) {
    replace_board(restored)
  } else {
    toasts.show("That file isn't a sound backup, so nothing has changed.", kind: :error)
  }
}

action replace_board(next: Board) {
  skip if running

  panels.hide()
  if not saved.is_untouched and not saved.board.deals.is_empty() {
    question = "Replace the {saved.board.deals.size.with_noun("deal", "deals")} on this board?"
    if not await dialog.confirm(question, accept: "Replace", is_destructive: true) { return }
  }

  supposed.discard()
  desk.change(it => it = next)
}

fn clear_finished() {
  closed = closed_chains(saved.plan).sum(ids => ids.size)
  if closed == 0 { return toasts.show("No chain has finished closing yet.") }
  finished = finished_deals(saved.plan)
  if not desk.change(it => it.remove(finished)) { return }
  if not finished.is_empty() { toasts.show("Cleared {closed_deals(finished.size)}.") }
  if finished.size < closed {
    toasts.show(
      "Kept {closed_deals(closed - finished.size)}, for someone who has nowhere to stay or another purchase on the board."
    )
  }
}

fn closed_deals(count: Int) -> Text { count.with_noun("closed deal", "closed deals") }
