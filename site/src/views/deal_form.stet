// The form that adds a deal, or edits one.
import browser
import time { Date }
import widgets/dialog
import ../clock
import ../desk
import ../panels
import ../rules/deal { Deal, DealId, StayDays }
import ../rules/dollars { or_zero }
import ../rules/entry { Entry }
import ../saved
import ../words
import ./inputs { DateInput, FormFigure, MoneyField, Warning }

pub view DealForm(id: DealId?) {
  live latest = saved_deal(id)
  var original = saved_deal(id)
  var entry = entry_for(saved_deal(id))
  live title = if id is none { "Add a deal" } else { "Edit the deal" }
  var warning: Text? = none
  var is_asking = false

  fn submit() {
    deal = @entry.to_deal() else return
    @warning = none
    save(id, deal) catch refusal {
      @warning = words.refusal(saved.board, refusal, clock.today)
      Window.scroll_into_view("deal-refusal")
    }
  }

  fn escape() {
    if @entry != entry_for(@original) or has_unreadable_field() {
      @is_asking = true
    } else {
      leave(id)
    }
  }

  <dialog.AlertDialog
    class="deal-form"
    aria-label={@title}
    on.keydown.escape.prevent={escape()}
    on.close={escape()}
  >
    <form on.submit={submit()}>
      <h2>{@title}</h2>
      if @latest != @original {
        <Warning text={words.changed_elsewhere}/>
      }
      <Name label="Address" text={edit @entry.address}/>
      <div class="pair">
        <DateField label="Closing date" date={edit @entry.day} required/>
        <DateField
          label="Deadline"
          hint="When the contract or rate lock runs out"
          date={edit @entry.deadline}
        />
      </div>
      <div class="pair"><SellerFields entry={edit @entry}/><BuyerFields entry={edit @entry}/></div>
      <Warning id="deal-refusal" text={@warning}/>
      <footer>
        <button type="button" on.click={leave(id)}>"Cancel"</button>
        <button class="primary">"Save deal"</button>
      </footer>
    </form>
  </dialog.AlertDialog>
  if @is_asking {
    <DiscardQuestion on.discard={leave(id)} on.decline={@is_asking = false}/>
  }
}

// After a few Escapes in a row, the browser sends one to every open dialog. So this and the form
// take it as a key, which `dialog.confirm` doesn't.
view DiscardQuestion(on.discard, on.decline) {
  question = "Discard what you typed?"

  <dialog.AlertDialog
    aria-label={question}
    on.keydown.escape.prevent={on.decline()}
    on.close={on.decline()}
  >
    <h2>{question}</h2>
    <footer>
      <button type="button" on.click={on.decline()}>"Keep editing"</button>
      <button type="button" class="danger" on.click={on.discard()}>"Discard"</button>
    </footer>
  </dialog.AlertDialog>
}

fn saved_deal(id: DealId?) -> Deal? { saved.board.deals.get(try id) }

fn entry_for(deal: Deal?) -> Entry { deal.map(known => Entry.from(known)) else Entry {} }

// A half-typed date, or a sum with a mistake in it, stays in its field and never reaches the entry.
fn has_unreadable_field() -> Bool {
  document.query_selector_all(".deal-form input")
    .filter_map(field => field.as<HTMLInputElement>()?.validity)
    .any(validity => validity.bad_input or validity.custom_error)
}

fn leave(id: DealId?) {
  if id is some(known) { panels.show(:details(known)) } else { panels.hide() }
}

fn save(id: DealId?, deal: Deal) {
  known = id else {
    if desk.attempt((board, _) => _ = board.add(deal)) { leave(saved.board.deals.keys().last()) }
    return
  }

  // What was supposed about the old figures doesn't carry over to the new ones.
  is_saved = desk.attempt((board, what_if) => {
    was = board.deal(known)
    board.revise(known, Deal { ..deal, stage: was.stage, has_collapsed: was.has_collapsed })
    what_if.retain((other, _) => other != known)
  })

  if is_saved { leave(known) }
}

view SellerFields(edit entry: Entry) {
  proceeds = or_zero(@entry.price) - or_zero(@entry.payoff)

  <div class="party">
    <Name label="Seller" text={edit @entry.seller}/>
    <MoneyField label="Sale price" amount={edit @entry.price} required/>
    <MoneyField label="Mortgage payoff and costs" amount={edit @entry.payoff}/>
    <label>
      "Days the seller stays after closing"
      <FormFigure
        inputmode="numeric"
        placeholder="0"
        figure={edit @entry.stay_days}
        read={read_stay}
        mistake="Enter from 0 to 365 days."
      />
    </label>
    <p>"Sale proceeds" <output>{words.money(proceeds)}</output></p>
  </div>
}

fn read_stay(text: Str) -> StayDays? { StayDays.of(try text.to_int()) }

view BuyerFields(edit entry: Entry) {
  gap = max(or_zero(@entry.cash_needed) - or_zero(@entry.own_cash), 0)

  <div class="party">
    <Name label="Buyer" text={edit @entry.buyer}/>
    <MoneyField label="Cash needed to close" amount={edit @entry.cash_needed}/>
    <MoneyField label="Buyer's own cash" amount={edit @entry.own_cash}/>
    <DateField label="Buyer's lease or lodging ends" date={edit @entry.housed_until}/>
    <p>"Needed from a sale" <output>{words.money(gap)}</output></p>
  </div>
}

view Name(label: Str, edit text: Text) {
  <label>{label}<input required pattern={`.*\S.*`} autocomplete="off" value={edit @text}/></label>
}

view DateField(label: Str, edit date: Date?, hint: Str? = none, required: Bool = false) {
  <label>
    {label}
    <DateInput
      aria-label={label}
      min="2000-01-01"
      max="2199-12-31"
      required={required}
      date={edit @date}
    />
    if hint is some(text) { <small>{text}</small> }
  </label>
}
