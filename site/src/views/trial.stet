// The controls of a what-if, and the bar that offers to keep it.
import browser
import ../desk
import ../rules/calendar { Direction, step_from }
import ../rules/deal { DealId, Usd }
import ../rules/dollars { Dollars, or_zero }
import ../rules/headroom { Headroom, measure }
import ../rules/what_if { solved, worse_off }
import ../words
import ./sums { CheckedSum, SumInput }

const longest_slide = 60

pub view WhatIfPanel() {
  id = desk.subject else return

  <section class="what-if panel" aria-label="What if">
    <header>
      <h2>"What if"</h2>
      <select aria-label="Deal to try" value={Int(id)} on.change={desk.choose(DealId(value))}>
        for other in desk.pending {
          <option value={Int(other)}>{desk.board.deal(other).address}</option>
        }
      </select>
    </header>
    <Controls id={id} key={id}/>
  </section>
}

view Controls(id: DealId) {
  live room = measure(desk.plan, id)

  if @room is some(room) and desk.plan.closing(id).day is some(expected) {
    if desk.what_if.any((other, _) => other != id) {
      <p class="alert">
        "The limits below are for this deal alone, without the rest of your what-if."
      </p>
    }
    <Delay id={id} expected={expected} safe={room.days}/>
    <Cut id={id} safe={room.cut}/>
    <Collapse id={id} stalls={room.stalls}/>
  } else {
    <p class="muted">"This deal is stalled already, by a sale that fell through."</p>
  }
}

view Delay(id: DealId, expected: Int, safe: Int?) {
  // The slider has the day that's asked for, but the deal may still have to wait for another.
  live asked: Int = desk.supposition_about(id).day else expected
  live delay = @asked - expected
  live least = min(@delay, max(desk.today - expected, -longest_slide))
  live most = max(@delay, longest_slide)

  // The slider's own step is a calendar day, which would never get back past a weekend.
  fn nudge(press: KeyEvent) {
    direction: Direction = match press.key {
      "ArrowLeft" | "ArrowDown" => :earlier
      "ArrowRight" | "ArrowUp" => :later
      else => return
    }

    press.prevent_default()
    slide((step_from(@asked, direction) - expected).clamp(@least, @most))
  }

  fn slide(days: Int) { desk.suppose_day(id, expected, expected + days) }

  day = desk.outlook.closing(id).day

  <div class="control">
    <label for="delay">"…closes on"</label>
    <output>
      {words.closing_date(day, desk.today)}
      if day is some(moved) and moved != expected {
        ", {words.days((moved - expected).abs())} {if moved > expected { "later" } else { "sooner" }}"
      }
    </output>
    <input
      id="delay"
      type="range"
      aria-label="Days of delay"
      min={@least}
      max={@most}
      value={@delay}
      on.input={slide(value)}
      on.keydown={nudge(event)}
    />
    <small>
      match safe {
        none => "A delay would hurt nobody."
        some(0) => "Any delay leaves someone worse off."
        some(count) => "It can slip {words.days(count)} with nobody worse off."
      }
    </small>
  </div>
}

view Cut(id: DealId, safe: Usd?) {
  // A cut is entered as its field is left, but a drag or a finger doesn't take the focus, and may
  // swap this deal for another. So the field is left before anything else hears of the press.
  task leave_at_a_press {
    document.on_pointerdown(press => leave_cut(press.target), capture: true)
  }

  cut = desk.supposition_about(id).cut
  typed: Dollars? = if cut == 0 { none } else { Dollars(cut) }

  <div class="control">
    <label for="cut">"…has its price cut by"</label>
    <CheckedSum>
      <span class="input">
        <span>"$"</span>
        <SumInput
          id="cut"
          aria-label="Price cut"
          placeholder="0.00"
          amount={typed}
          on.enter={desk.suppose_cut(id, or_zero(value))}
        />
      </span>
    </CheckedSum>
    <input
      type="range"
      aria-label="Price cut in dollars"
      min="0"
      step="500"
      max={desk.board.deal(id).price.to_int(:down) / 5}
      value={cut.to_int(:down)}
      on.input={desk.suppose_cut(id, Usd(value))}
    />
    <small>
      match safe {
        none => "A cut would leave nobody short."
        some(amount) if amount == 0 => "Any cut leaves someone worse off."
        some(amount) => "It can lose {words.money(amount)} with nobody worse off."
      }
    </small>
  </div>
}

fn leave_cut(pressed: EventTarget?) {
  field = document.active_element?.as<HTMLElement>() else return
  if field.id == "cut" and pressed?.as<Element>()?.id != "cut" { field.blur() }
}

view Collapse(id: DealId, stalls: Int) {
  <div class="control">
    <label for="collapse">"…falls through"</label>
    <input
      id="collapse"
      type="checkbox"
      role="switch"
      checked={desk.supposition_about(id).collapses}
      on.change={desk.suppose_collapse(id, checked)}
    />
    <small>
      if stalls == 0 {
        "No other deal depends on it."
      } else {
        "That would stall {stalls.with_noun("other deal", "other deals")}."
      }
    </small>
  </div>
}

pub view TrialBar() {
  if desk.is_supposing { <Bar/> }
}

view Bar() {
  // A finger clicks whatever is under it as it lifts, and its press may have brought up this bar.
  var was_pressed = false

  fn is_meant(click: PointerEvent) -> Bool { @was_pressed or not (click.touch or click.pen) }

  <section class="trial-bar" aria-label="Unsaved what-if" on.pointerdown={@was_pressed = true}>
    <div role="status">
      <strong>{consequences()}</strong>
      <small>"Not saved. Supposing {suppositions().join("; ")}."</small>
    </div>
    <button on.click={if is_meant(event) { desk.discard() }}>
      "Discard"
    </button>
    <button class="primary" on.click={if is_meant(event) { desk.keep() }}>
      "Keep changes"
    </button>
  </section>
}

fn suppositions() -> List<Text> {
  var parts = List<Text>()
  for id, supposition in desk.what_if {
    address = desk.board.deals.get(id)?.address else continue
    if supposition.day is some(day) {
      parts.push("{address} is set for {words.date(day, desk.today)}")
    }

    if supposition.cut > 0 {
      parts.push("{address} sells for {words.money(supposition.cut)} less")
    }

    if supposition.collapses { parts.push("{address} falls through") }
  }

  parts
}

fn consequences() -> Text {
  changed = desk.outlook.closings.values()
    .filter(closing => closing.day != desk.plan.closing(closing.id).day)
  lost = changed.count(closing => closing.day is none)
  hurt = worse_off(desk.plan_troubles, desk.troubles)
  mended = solved(desk.plan_troubles, desk.troubles, desk.outlook.board).size

  var parts = List<Text>()
  if changed.size > lost {
    parts.push((changed.size - lost).with_noun("closing moves", "closings move"))
  }

  if lost > 0 { parts.push("{lost.with_noun("deal", "deals")} can't close") }
  parts.push(
    if hurt.is_empty() { "Nobody is worse off" } else { "{words.households(hurt.size)} worse off" }
  )
  if mended > 0 {
    parts.push(mended.with_noun("problem goes away", "problems go away"))
  }

  parts.join(" · ")
}
