// The form that mends a closing's day and payoff, without reopening it.
import time { Date }
import widgets/dialog
import widgets/toasts
import ../clock
import ../desk
import ../rules/deal { Amount, Day, DealId }
import ../rules/dollars { Dollars, or_zero }
import ../saved
import ../words
import ./inputs { DateInput, MoneyField }
import ./progress { ask_for_day, day_of }

pub view CorrectionForm(id: DealId, on.close) {
  var original = saved.board.deal(id)
  var date: Date? = Date.from_day_number(saved.board.deal(id).day)
  var payoff: Dollars? = Dollars(saved.board.deal(id).payoff)
  live problem = obstacle(id, @date, or_zero(@payoff))
  live joint = saved.plan.closing(id).joint.size

  // The browser doesn't submit a form while its payoff can't be read.
  fn submit() {
    day = day_of(@date) else return
    if @problem is not none { return }
    if desk.change(board => board.correct(id, day, or_zero(@payoff), clock.today)) {
      on.close()
      toasts.show("The closing is corrected.", kind: :success)
    }
  }

  <dialog.AlertDialog
    class="correction"
    aria-label="Correct the closing"
    on.keydown.escape.prevent={on.close()}
    on.close={on.close()}
  >
    <form on.submit={submit()}>
      <h2>"Correct the closing"</h2>
      if saved.board.deal(id) != @original and saved.board.deal(id).is_closed() {
        <p class="alert warning" role="alert">{words.changed_elsewhere}</p>
      }
      <label>"Day it closed" <DateInput date={edit @date}/></label>
      if @joint > 1 {
        <p class="muted">
          "The {@joint} deals in its circle closed together, so all get this day."
        </p>
      }
      <MoneyField label="Mortgage payoff and costs" amount={edit @payoff}/>
      if @problem is some(problem) { <p class="alert warning" role="alert">{problem}</p> }
      <footer>
        <button type="button" on.click={on.close()}>"Cancel"</button>
        <button class="primary">"Save correction"</button>
      </footer>
    </form>
  </dialog.AlertDialog>
}

fn obstacle(id: DealId, date: Date?, payoff: Amount) -> Text? {
  day = day_of(date) else return ask_for_day(date)
  saved.board.check_correction(id, day, payoff, clock.today) catch refusal {
    return words.refusal(saved.board, refusal, clock.today)
  }

  none
}
