// The buttons that act on the whole board.
import icons { Icon }
import ../desk
import ../panels
import ./board_menu { BoardMenu }

pub view Toolbar() {
  <div class="row">
    <button
      class="ghost icon"
      aria-label="Undo"
      data-tip="Undo"
      disabled={not desk.can_undo}
      on.click={desk.undo()}
    >
      <Icon name={icons.undo_2}/>
    </button>
    <button
      class="ghost icon"
      aria-label="Redo"
      data-tip="Redo"
      disabled={not desk.can_redo}
      on.click={desk.redo()}
    >
      <Icon name={icons.redo_2}/>
    </button>
    <BoardMenu/>
    <button class="primary" on.click={panels.show(:adding)}>
      <Icon name={icons.plus}/>"Add deal"
    </button>
  </div>
}
