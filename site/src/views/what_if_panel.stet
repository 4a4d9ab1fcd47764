// The controls that suppose a delay, a price cut or a collapse, and say how far each can go.
import ../clock
import ../desk
import ../rules/calendar { Direction, step_from }
import ../rules/deal { DealId, Usd }
import ../rules/dollars { Dollars, or_zero }
import ../rules/headroom { measure }
import ../saved
import ../supposed
import ../words
import ./inputs { Checked, InstantFigure, ask_for_sum }
import ./typed_cut { cut_field, enter_cut_at_a_press }

const longest_slide = 60

pub view WhatIfPanel() {
  id = supposed.subject else return

  <section class="what-if panel" aria-label="What if">
    <header>
      <h2>"What if"</h2>
      <select aria-label="Deal to try" value={Int(id)} on.change={supposed.choose(DealId(value))}>
        for other in supposed.pending {
          <option value={Int(other)}>{saved.board.deal(other).address}</option>
        }
      </select>
    </header>
    <Controls id={id} key={id}/>
  </section>
}

view Controls(id: DealId) {
  live room = measure(saved.plan, id)

  if @room is some(room) and saved.plan.closing(id).day is some(expected) {
    if desk.what_if.any((other, _) => other != id) {
      <p class="alert">
        "The limits below are for this deal alone, without the rest of your what-if."
      </p>
    }
    <Delay id={id} expected={expected} safe={room.days}/>
    <Cut id={id} safe={room.cut}/>
    <Collapse id={id} stalls={room.stalls}/>
  } else {
    <p class="muted">"This deal is stalled already, by a sale that fell through."</p>
  }
}

view Delay(id: DealId, expected: Int, safe: Int?) {
  // The slider has the day that's asked for, but the deal may still have to wait for another.
  live asked: Int = supposed.about(id).day else expected
  live delay = @asked - expected
  live least = min(@delay, max(clock.today - expected, -longest_slide))
  live most = max(@delay, longest_slide)

  // The slider's own step is a calendar day, which would never get back past a weekend.
  fn nudge(press: KeyEvent) {
    direction: Direction = match press.key {
      "ArrowLeft" | "ArrowDown" => :earlier
      "ArrowRight" | "ArrowUp" => :later
      else => return
    }

    press.prevent_default()
    slide((step_from(@asked, direction) - expected).clamp(@least, @most))
  }

  fn slide(days: Int) { supposed.set_day(id, expected, expected + days) }

  day = supposed.outlook.closing(id).day

  <div class="control">
    <label for="delay">"…closes on"</label>
    <output>
      {words.closing_date(day, clock.today)}
      if day is some(moved) and moved != expected {
        ", {words.days((moved - expected).abs())} {if moved > expected { "later" } else { "sooner" }}"
      }
    </output>
    <input
      id="delay"
      type="range"
      aria-label="Days of delay"
      min={@least}
      max={@most}
      value={@delay}
      on.input={slide(value)}
      on.keydown={nudge(event)}
    />
    <small>
      match safe {
        none => "A delay would hurt nobody."
        some(0) => "Any delay leaves someone worse off."
        some(count) => "It can slip {words.days(count)} with nobody worse off."
      }
    </small>
  </div>
}

view Cut(id: DealId, safe: Usd?) {
  live early_entry = enter_cut_at_a_press()

  cut = supposed.about(id).cut
  typed: Dollars? = if cut == 0 { none } else { Dollars(cut) }

  <div class="control">
    <label for={cut_field}>"…has its price cut by"</label>
    <Checked expected={ask_for_sum}>
      <span class="input">
        <span>"$"</span>
        <InstantFigure
          inputmode="decimal"
          id={cut_field}
          aria-label="Price cut"
          placeholder="0.00"
          figure={typed}
          read={Dollars.read}
          on.enter={supposed.set_cut(id, or_zero(value))}
        />
      </span>
    </Checked>
    <input
      type="range"
      aria-label="Price cut in dollars"
      min="0"
      step="500"
      max={saved.board.deal(id).price.to_int(:down) / 5}
      value={cut.to_int(:down)}
      on.input={supposed.set_cut(id, Usd(value))}
    />
    <small>
      match safe {
        none => "A cut would leave nobody short."
        some(amount) if amount == 0 => "Any cut leaves someone worse off."
        some(amount) => "It can lose {words.money(amount)} with nobody worse off."
      }
    </small>
  </div>
}

view Collapse(id: DealId, stalls: Int) {
  <div class="control">
    <label for="collapse">"…falls through"</label>
    <input
      id="collapse"
      type="checkbox"
      role="switch"
      checked={supposed.about(id).collapses}
      on.change={supposed.set_collapse(id, checked)}
    />
    <small>
      if stalls == 0 {
        "No other deal depends on it."
      } else {
        "That would stall {stalls.with_noun("other deal", "other deals")}."
      }
    </small>
  </div>
}
