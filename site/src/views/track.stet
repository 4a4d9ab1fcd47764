// One deal's row of a timeline: its closing, its deadline and any nights without a home.
import icons { Icon }
import ../clock
import ../rules/deal { DealId }
import ../rules/span { Span }
import ../saved
import ../supposed
import ../words
import ./marker { Marker }

// A stalled deal has no day of its own, so it's drawn at the one that was agreed.
pub fn marker_day(id: DealId) -> Int {
  supposed.outlook.closing(id).day else supposed.outlook.deal(id).day
}

pub view Track(id: DealId, span: Span, on.hold: Bool) {
  live deal = supposed.outlook.deal(id)
  live day = marker_day(id)
  live origin = if saved.plan.closing(id).day is some(planned) and planned != @day {
    planned
  } else {
    @deal.day
  }

  live standing = supposed.outlook.standing(id)
  live harms = supposed.troubles.filter(trouble => trouble.deal == id).map(trouble => trouble.harm)

  <div class="track" id="track-{Int(id)}">
    if @origin != @day { <Slip from={@origin} to={@day} span={span}/> }
    if @deal.is_pending() and @deal.deadline is some(deadline) and span.has(deadline) {
      <span
        class="deadline"
        class.missed={@harms.any(harm => harm is :late(_))}
        style.--at={span.percent(deadline)}
      >
        <span class="caption">
          <Icon name={icons.flag}/>"Deadline {words.date(deadline, clock.today)}"
        </span>
      </span>
    }
    for i, harm in @harms key i {
      if harm is :unhoused(from, nights) { <Gap from={from} nights={nights} span={span}/> }
    }
    <div class="place {words.tone(@standing)}" style.--at={span.percent(@day)}>
      <Marker id={id} span={span} on.hold={on.hold(value)}/>
    </div>
    if @standing is not :on_track | :closed {
      <div
        class="beside {words.tone(@standing)}"
        class.flipped={span.percent(@day) > 74.0}
        style.--at={span.percent(@day)}
      >
        <span class="note">{words.standing(supposed.outlook, @standing)}</span>
      </div>
    }
  </div>
}

// A trail from where a closing was to where it is now.
view Slip(from: Int, to: Int, span: Span) {
  (start, end) = (span.percent(min(from, to)), span.percent(max(from, to)))

  <div class="slip" style.left="{start}%" style.width="{end - start}%"></div>
  <div class="origin" style.left="{span.percent(from)}%"></div>
}

view Gap(from: Int, nights: Int?, span: Span) {
  start = span.percent(from)
  end = nights.map(count => span.percent(from + count)) else 100.0

  <div class="gap" style.--at={start} style.width="{max(end - start, 0.0)}%">
    <span class="caption">
      <Icon name={icons.luggage}/>
      {nights.map(count => count.with_noun("night", "nights")) else "Nowhere to stay"}
    </span>
  </div>
}
