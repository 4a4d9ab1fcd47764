// The form that mends a closing's day and payoff, without reopening it.
import time { Date }
import widgets/dialog
import widgets/toasts
import ../clock
import ../desk
import ../rules/deal { DealId }
import ../rules/dollars { Dollars, or_zero }
import ../rules/entry { day_of }
import ../saved
import ../words
import ./closing_day { ClosingDayField, obstacle }
import ./inputs { MoneyField, Warning }

pub view CorrectionForm(id: DealId, on.close) {
  var original = saved.board.deal(id)
  var date: Date? = Date.from_day_number(saved.board.deal(id).day)
  var payoff: Dollars? = Dollars(saved.board.deal(id).payoff)
  live warning =
    obstacle(@date, day => saved.board.check_correction(id, day, or_zero(@payoff), clock.today))
  live joint = saved.plan.closing(id).joint.size

  // The browser doesn't submit a form while its payoff can't be read.
  fn submit() {
    day = day_of(@date) else return
    if @warning is not none { return }
    if desk.change(board => board.correct(id, day, or_zero(@payoff), clock.today)) {
      on.close()
      toasts.show("The closing is corrected.", kind: :success)
    }
  }

  <dialog.AlertDialog
    class="correction"
    aria-label="Correct the closing"
    on.keydown.escape.prevent={on.close()}
    on.close={on.close()}
  >
    <form on.submit={submit()}>
      <h2>"Correct the closing"</h2>
      if saved.board.deal(id) != @original and saved.board.deal(id).is_closed() {
        <Warning text={words.changed_elsewhere}/>
      }
      <ClosingDayField date={edit @date}/>
      if @joint > 1 {
        <p class="muted">
          "The {@joint} deals in its circle closed together, so all get this day."
        </p>
      }
      <MoneyField label="Mortgage payoff and costs" amount={edit @payoff}/>
      <Warning text={@warning}/>
      <footer>
        <button type="button" on.click={on.close()}>"Cancel"</button>
        <button class="primary">"Save correction"</button>
      </footer>
    </form>
  </dialog.AlertDialog>
}
