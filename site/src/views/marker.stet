// A closing's place on the timeline, which is dragged or moved with the arrow keys.
import icons { Icon }
import page
import extra/sortable/dragging
import ../clock
import ../rules/calendar { Direction, step_from }
import ../rules/deal { DealId }
import ../rules/span { Span }
import ../rules/what_if { Supposition }
import ../supposed
import ../words

// `on.hold` says when a drag begins and ends, so that the calendar can keep still meanwhile.
pub view Marker(id: DealId, span: Span, on.hold: Bool) {
  match supposed.outlook.closing(id).day {
    none => <span class="marker stalled">"No date"</span>
    some(day) if supposed.outlook.deal(id).is_closed() => <span class="marker closed">
      <Icon name={icons.check}/>{words.date(day, clock.today)}
    </span>
    some(day) => <Handle id={id} day={day} span={span} on.hold={on.hold(value)}/>
  }
}

// How things stood when the marker was pressed.
data Grip { x: F64, day: Int, supposition: Supposition }

view Handle(id: DealId, day: Int, span: Span, on.hold: Bool) {
  var grip: Grip? = none
  live drag = dragging.drag<DealId>(
    on.lift: lift(),
    on.follow: follow(),
    on.drop: on.hold(false),
    on.cancel: put_back(),
  )

  fn press(pointer: PointerEvent) {
    if @drag.begin(id, pointer.handle, on_handle: true) {
      supposed.choose(id)
      @grip = Grip { x: pointer.client_x, day, supposition: supposed.about(id) }
    }
  }

  fn lift() {
    on.hold(true)
    follow()
  }

  fn follow() {
    start = @grip else return
    track = page.rect("#track-{Int(id)}") else return
    days = (@drag.pointer.x - start.x) * F64(span.size()) / track.width
    wanted = start.day + days.round().to_int_clamped(-span.size(), span.size())
    furthest = max(span.last - 1, start.day)
    supposed.set_day(id, start.day, min(wanted, furthest))
  }

  fn put_back() {
    if @grip is some(start) { supposed.set(id, start.supposition) }
    on.hold(false)
  }

  task cancel_on_escape {
    run while @drag.is_lifted

    await Window.wait_for_key("Escape")
    @drag.stop()
    put_back()
  }

  fn nudge(direction: Direction) {
    supposed.choose(id)
    supposed.set_day(id, day, step_from(day, direction))
  }

  <button
    class="marker plain"
    class.chosen={supposed.subject == id}
    class.held={@drag.is_lifted}
    aria-label="{supposed.outlook.deal(id).address} closes {words.date(day, clock.today)}. Move it with the arrow keys."
    on.pointerdown={press(event)}
    on.click={supposed.choose(id)}
    on.keydown.left.prevent={nudge(:earlier)}
    on.keydown.right.prevent={nudge(:later)}
  >
    <Icon name={icons.grip_vertical}/>{words.date(day, clock.today)}
  </button>
}
