// Moves a deal from stage to stage, and records its closing.
import time { Date }
import widgets/dialog
import widgets/toasts
import ../clock
import ../desk
import ../panels
import ../rules/deal { Day, Deal, DealId, Stage }
import ../rules/entry { day_of }
import ../saved
import ../words
import ./closing_day { ClosingDayField, obstacle }
import ./inputs { Warning }

pub fn move_to_stage(id: DealId, stage: Stage) {
  before = copy saved.board.deals.get(id) else return
  if stage == before.stage { return }
  if stage == :closed { return panels.ask_to_close(id) }
  is_moved = desk.change(board => {
    if before.is_closed() { board.reopen(id) }
    board.revise(id, Deal { ..board.deal(id), stage })
  })

  // Whoever has only reopened it to mend a figure will need this day again.
  if is_moved and before.is_closed() {
    taken_back = "The closing on {words.date(before.day, clock.today)} was taken back"
    toasts.show(
      if saved.plan.closing(id).is_joint() {
        "{taken_back}, for its whole circle."
      } else {
        "{taken_back}."
      }
    )
  }
}

pub view StagePicker(id: DealId) {
  <div class="segmented" role="group" aria-label="Stage">
    for stage in Stage.all {
      <button
        aria-pressed={saved.board.deal(id).stage == stage}
        on.click={move_to_stage(id, stage)}
      >
        {stage.label}
      </button>
    }
  </div>
}

pub view ClosingDialog(id: DealId) {
  var date: Date? = Date.from_day_number(clock.today)
  live members = saved.plan.closing(id).joint
  live warning = obstacle(@date, day => saved.board.check_closing(id, day, clock.today))
  live title = if @members.size > 1 { "Record a joint closing" } else { "Record the closing" }

  <dialog.AlertDialog class="closing" aria-label={@title} on.close={panels.stop_closing()}>
    <form on.submit={if day_of(@date) is some(day) { close(id, day) }}>
      <h2>{@title}</h2>
      <ul class="list">
        for member in @members { <Transfers purchase={member}/> }
      </ul>
      <ClosingDayField date={edit @date}/>
      <Warning text={@warning}/>
      <footer>
        <button type="button" on.click={panels.stop_closing()}>"Cancel"</button>
        <button class="primary" disabled={@warning is not none}>
          if @members.size > 1 { "Close {@members.size} deals together" } else { "Close the deal" }
        </button>
      </footer>
    </form>
  </dialog.AlertDialog>
}

view Transfers(purchase: DealId) {
  <li>
    <div>
      <strong>{saved.board.deal(purchase).address}</strong>
      for link in saved.plan.paid.filter(each => each.purchase == purchase) key link.sale {
        <small>
          "Spends {words.money(link.amount)} from {saved.board.deal(link.sale).address}"
        </small>
      }
    </div>
  </li>
}

fn close(id: DealId, day: Day) {
  if desk.change(board => board.close(id, day, clock.today)) {
    panels.stop_closing()
    toasts.show("The closing is recorded.", kind: :success)
  }
}
