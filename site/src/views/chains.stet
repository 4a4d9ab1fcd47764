// Each chain as a timeline, with a row for every deal in the order that they close.
import icons { Icon }
import locale
import ../clock
import ../rules/deal { DealId, Stage }
import ../rules/span { Span }
import ../saved
import ../supposed
import ../words
import ./deal_button { DealButton }
import ./track { Track, marker_day }

pub view Chains() {
  // The rows keep the saved order during a what-if, so that they don't jump about.
  live chains = saved.plan.chains()
  live groups = @chains.filter(ids => ids.any(id => needs_watching(id)))
  live unlinked = saved.plan.closings.keys().filter(id => @groups.has([id]))

  <div class="stack">
    for ids in @groups key ids.min() else 0 {
      if ids.size > 1 {
        <Timeline title="The {supposed.outlook.deal(ids[0]).address} chain" ids={ids}/>
      }
    }
    if not @unlinked.is_empty() { <Timeline title="Not linked to anything" ids={@unlinked}/> }
    if @groups.is_empty() {
      <p class="empty">"Every deal has closed. You'll find them under Stages."</p>
    }
  </div>
}

// The buyer of a deal that has closed may have nowhere to stay until its seller leaves.
fn needs_watching(id: DealId) -> Bool {
  not saved.plan.deal(id).is_closed()
    or saved.troubles.any(trouble => trouble.deal == id)
    or supposed.troubles.any(trouble => trouble.deal == id)
}

view Timeline(title: Str, ids: List<DealId>) {
  var held_span: Span? = none
  live span = @held_span else Span.covering(supposed.outlook, ids)
  live circles = supposed.outlook.joint_closings().filter(members => ids.has(members[0]))

  <section class="chain panel" aria-label={title}>
    <header>
      <h2>{title}</h2>
      <p class="muted">{summary(ids)}</p>
    </header>
    for members in @circles key members[0] {
      addresses = locale.list(members.map(id => supposed.outlook.deal(id).address))
      <p class="joint-flag">
        <Icon name={icons.refresh_cw}/>
        <span>
          <strong>"Needs a joint closing. "</strong>
          "{addresses} fund each other, so none can go first."
        </span>
      </p>
    }
    <div class="scroller">
      <div class="timeline" style.--days={@span.size()}>
        <Calendar span={@span}/>
        <div class="drawing" aria-hidden="true">
          <Flows ids={ids} span={@span}/>
          for members in @circles key members[0] {
            <Ring members={members} ids={ids} span={@span}/>
          }
        </div>
        <ol>
          for id in ids {
            <li>
              <Heading id={id}/>
              <Track id={id} span={@span} on.hold={@held_span = if value { @span } else { none }}/>
            </li>
          }
        </ol>
      </div>
    </div>
  </section>
}

fn summary(ids: [DealId]) -> Text {
  deals = ids.size.with_noun("deal", "deals")
  days = ids.filter_map(id => supposed.outlook.closing(id).day)
  if days.size == ids.size and days.max() is some(last) {
    "{deals}, done by {words.date(last, clock.today)}"
  } else {
    "{deals}, {ids.size - days.size} can't close"
  }
}

view Heading(id: DealId) {
  deal = supposed.outlook.deal(id)

  <div class="heading">
    <DealButton id={id}/>
    <small>"{deal.seller} → {deal.buyer}"</small>
    <small class="progress">
      for stage in Stage.all { <i class.reached={Int(stage) <= Int(deal.stage)}></i> }
      <span>{deal.stage.label}</span>
    </small>
  </div>
}

view Calendar(span: Span) {
  <div class="calendar" aria-hidden="true">
    for saturday in span.each_week(6) {
      <div class="weekend" style.left="{span.percent(saturday)}%"></div>
    }
    for holiday in span.holidays() {
      <div class="holiday" style.left="{span.percent(holiday)}%"></div>
    }
    for monday in span.each_week(1) {
      // A label is left out where it would run into "Today" or be cut by an edge.
      if (monday - clock.today).abs() > 5 and span.first + 2 < monday < span.last - 2 {
        <span style.left="{span.percent(monday)}%">{words.date(monday, clock.today)}</span>
      }
    }
    <div class="today" style.left="{span.percent(clock.today)}%"><span>"Today"</span></div>
  </div>
}

// A line runs from each sale to the purchase that it funds. A row is one unit high.
view Flows(ids: List<DealId>, span: Span) {
  <svg viewBox="0 0 100 {ids.size}" preserveAspectRatio="none">
    for link in supposed.outlook.paid key "{link.sale}-{link.purchase}" {
      from_row = ids.find(link.sale) else continue
      to_row = ids.find(link.purchase) else continue
      (from, to) = (span.percent(marker_day(link.sale)), span.percent(marker_day(link.purchase)))
      <path
        class="flow-line"
        class.broken={
          supposed.outlook.closing(link.purchase).day is none
            or supposed.outlook.shortfall(link.purchase) > 0
        }
        d="M{from.to_fixed(2)} {from_row}.5 V{to_row}.5 H{to.to_fixed(2)}"
      />
    }
  </svg>
}

// A circle's deals are in rows next to each other, and on one day, so one ring holds them all.
view Ring(members: List<DealId>, ids: List<DealId>, span: Span) {
  row = ids.find_where(id => members.has(id)) else return

  <div
    class="ring"
    style.left="{span.percent(marker_day(ids[row]))}%"
    style.--from={row}
    style.--rows={members.size}
  ></div>
}
