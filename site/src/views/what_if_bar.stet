// The bar that sums up a what-if, and offers to keep it.
import ../desk
import ../rules/what_if { consequences }
import ../saved
import ../supposed
import ../words
import ./typed_cut { tap_guard }

pub view WhatIfBar() {
  live taps = tap_guard()
  live found = consequences(saved.plan, saved.troubles, supposed.outlook, supposed.troubles)

  <section class="what-if-bar" aria-label="Unsaved what-if" on.pointerdown={@taps.note_press()}>
    <div role="status">
      <strong>{words.consequences(@found)}</strong>
      <small>"Not saved. Supposing {words.suppositions(saved.plan, desk.what_if)}."</small>
    </div>
    <button on.click={if @taps.is_meant(event) { supposed.discard() }}>
      "Discard"
    </button>
    <button class="primary" on.click={if @taps.is_meant(event) { supposed.keep() }}>
      "Keep changes"
    </button>
  </section>
}
