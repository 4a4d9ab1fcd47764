// Moves a deal from stage to stage, and records its closing.
import time { Date }
import widgets/dialog
import widgets/toasts
import ../clock
import ../desk
import ../panels
import ../rules/deal { Day, Deal, DealId, Stage, first_day }
import ../saved
import ../words
import ./inputs { DateInput }

pub fn move_to_stage(id: DealId, stage: Stage) {
  before = copy saved.board.deals.get(id) else return
  if stage == before.stage { return }
  if stage == :closed { return panels.ask_to_close(id) }
  is_moved = desk.change(board => {
    if before.is_closed() { board.reopen(id) }
    board.revise(id, Deal { ..board.deal(id), stage })
  })

  // Whoever has only reopened it to mend a figure will need this day again.
  if is_moved and before.is_closed() {
    taken_back = "The closing on {words.date(before.day, clock.today)} was taken back"
    toasts.show(
      if saved.plan.closing(id).is_joint() {
        "{taken_back}, for its whole circle."
      } else {
        "{taken_back}."
      }
    )
  }
}

pub view StagePicker(id: DealId) {
  <div class="segmented" role="group" aria-label="Stage">
    for stage in Stage.all {
      <button
        aria-pressed={saved.board.deal(id).stage == stage}
        on.click={move_to_stage(id, stage)}
      >
        {stage.label}
      </button>
    }
  </div>
}

pub view ClosingDialog(id: DealId) {
  var date: Date? = Date.from_day_number(clock.today)
  live day = day_of(@date)
  live members = saved.plan.closing(id).joint
  live problem: Text? = if @day is some(day) { obstacle(id, day) } else { ask_for_day(@date) }

  live title = if @members.size > 1 { "Record a joint closing" } else { "Record the closing" }

  <dialog.AlertDialog class="closing" aria-label={@title} on.close={panels.stop_closing()}>
    <form on.submit={if @day is some(day) { close(id, day) }}>
      <h2>{@title}</h2>
      <ul class="list">
        for member in @members { <Transfers purchase={member}/> }
      </ul>
      <label>"Day it closed" <DateInput date={edit @date}/></label>
      if @problem is some(problem) { <p class="alert warning" role="alert">{problem}</p> }
      <footer>
        <button type="button" on.click={panels.stop_closing()}>"Cancel"</button>
        <button class="primary" disabled={@problem is not none}>
          if @members.size > 1 { "Close {@members.size} deals together" } else { "Close the deal" }
        </button>
      </footer>
    </form>
  </dialog.AlertDialog>
}

view Transfers(purchase: DealId) {
  <li>
    <div>
      <strong>{saved.board.deal(purchase).address}</strong>
      for link in saved.plan.paid.filter(each => each.purchase == purchase) key link.sale {
        <small>
          "Spends {words.money(link.amount)} from {saved.board.deal(link.sale).address}"
        </small>
      }
    </div>
  </li>
}

pub fn day_of(date: Date?) -> Day? { Day.of((try date).day_number()) }

// What's said of a date that `day_of` turns down.
pub fn ask_for_day(date: Date?) -> Text {
  is_too_early = date is some(typed) and typed.day_number() < first_day
  if is_too_early { "Enter a date in 2000 or later." } else { words.ask_for_closing_day }
}

fn obstacle(id: DealId, day: Day) -> Text? {
  saved.board.check_closing(id, day, clock.today) catch refusal {
    return words.refusal(saved.board, refusal, clock.today)
  }

  none
}

fn close(id: DealId, day: Day) {
  if desk.change(board => board.close(id, day, clock.today)) {
    panels.stop_closing()
    toasts.show("The closing is recorded.", kind: :success)
  }
}
