// The board as it's saved in this browser, where other tabs can change it too, and its forecast.
import storage
import tab
import widgets/toasts
import ./clock
import ./desk
import ./rules/board { Board }
import ./rules/forecast { Forecast }
import ./rules/sample
import ./rules/troubles { find_all }

// The sample is dated once, so that its deals stay put as the days go by.
var first_board = sample.board(clock.today)
live slot = storage.slot("board", @first_board, on.outside_change: desk.forget_past())

pub live board = @slot.value
pub live is_untouched = @slot.found is none
pub live is_unreadable = @slot.is_unreadable
pub live plan = Forecast(@board, clock.today)
pub live troubles = find_all(@plan)

// A tab that's frozen, or that the Back button returns to, isn't told of what others have saved.
task catch_up {
  run while tab.visible

  @slot.read_again()
}

// Every save asks this first, since it was meant for the board that's on the screen. If that's out
// of date, this says so and shows the new one.
pub fn confirm_up_to_date() -> Bool {
  shown = copy @board
  @slot.read_again()
  if @board == shown { return true }
  toasts.show("Another tab had changed the board, so that wasn't saved.", kind: :warning)
  false
}

// This is for the desk. A view calls `desk.change`, so that Undo hears of it.
pub fn write(next: Board) { @slot.set(next) }
