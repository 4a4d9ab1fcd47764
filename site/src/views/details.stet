// Everything about one deal, as it's saved.
import icons { Icon }
import widgets/dialog
import widgets/toasts
import ../clock
import ../desk
import ../panels
import ../rules/deal { Deal, DealId }
import ../saved
import ../supposed
import ../words
import ./correction { CorrectionForm }
import ./linking { Suggestions }
import ./progress { StagePicker }
import ./statement { BuyerStatement, SellerStatement }

pub view Details(id: DealId) {
  var is_correcting = false
  deal = saved.board.deal(id)
  standing = saved.plan.standing(id)

  <dialog.Sheet side={:right} class="details" aria-label={deal.address} on.close={panels.hide()}>
    <div class="body">
      <header>
        <h2>{deal.address}</h2>
        <button class="ghost icon" aria-label="Done" on.click={panels.hide()}>
          <Icon name={icons.x}/>
        </button>
      </header>
      <p class="status {words.tone(standing)}">{words.standing(saved.plan, standing)}</p>
      if supposed.is_anything {
        <p class="alert">"These are the saved figures, without your what-if."</p>
      }
      <StagePicker id={id}/>
      <Dates id={id}/>
      <Suggestions id={id}/>
      <BuyerStatement id={id}/>
      <SellerStatement id={id}/>
      <Actions id={id} on.correct={@is_correcting = true}/>
    </div>
  </dialog.Sheet>
  if @is_correcting {
    <CorrectionForm id={id} on.close={@is_correcting = false}/>
  }
}

view Dates(id: DealId) {
  deal = saved.board.deal(id)
  expected = saved.plan.closing(id).day

  <dl class="dates">
    <Dated label={if deal.is_closed() { "Closed on" } else { "Agreed for" }} day={deal.day}/>
    if expected is some(day) {
      if day != deal.day { <Dated label="Expected" day={day}/> }
      if deal.stay_days > 0 {
        <Dated label="Keys handed over" day={day + deal.stay_days}/>
      }
    }
    if deal.deadline is some(day) { <Dated label="Deadline" day={day}/> }
    if deal.housed_until is some(day) { <Dated label="Buyer's lodging ends" day={day}/> }
  </dl>
}

view Dated(label: Str, day: Int) {
  <div><dt>{label}</dt><dd>{words.date(day, clock.today)}</dd></div>
}

view Actions(id: DealId, on.correct) {
  deal = saved.board.deal(id)

  <div class="row actions">
    if deal.is_closed() {
      <button on.click={on.correct()}><Icon name={icons.pencil}/>"Correct"</button>
    } else {
      <button on.click={panels.show(:editing(id))}><Icon name={icons.pencil}/>"Edit"</button>
      <button on.click={set_collapsed(id, not deal.has_collapsed)}>
        if deal.has_collapsed { "It's back on" } else { "It fell through" }
      </button>
    }
    <button class="ghost danger end" on.click={remove(id)}>"Remove"</button>
  </div>
}

fn set_collapsed(id: DealId, has_collapsed: Bool) {
  desk.change(board => board.revise(id, Deal { ..board.deal(id), has_collapsed }))
}

fn remove(id: DealId) {
  address = copy saved.board.deal(id).address
  if desk.change(board => board.remove([id])) {
    panels.hide()
    toasts.show("Removed {address}. Undo brings it back.")
  }
}
