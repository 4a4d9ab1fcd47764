// Fields for sums of money.
import unicode
import ../rules/dollars { Dollars }

// Goes round a field of Dollars. While what's typed can't be read, the field is marked, and has a
// line under it that says what's expected.
pub view CheckedSum(children: view()) {
  <div class="checked-sum">
    children()
    <small role="alert">"Enter dollars and cents from $0 to $10 billion, such as 1,250.50."</small>
  </div>
}

// A sum outside a form, which takes effect as soon as it's entered. It keeps its own text, since
// there a field of Dollars would drop a mistake as the person leaves, and not stay marked.
pub view SumInput(amount: Dollars?, on.enter: Dollars?, ...input) {
  live shown = amount.map(sum => "{sum}") else ""
  var text = @shown
  live figure: Text = unicode.trim(@text)
  live is_unreadable = @figure != "" and Dollars.read(@figure) is none

  task follow_amount {
    restart on @shown

    @text = @shown
  }

  fn enter() {
    if @is_unreadable { return }
    on.enter(Dollars.read(@figure))

    // The amount may stay as it was, and then the field has to go back to it.
    @text = @shown
  }

  <input
    inputmode="decimal"
    aria-invalid={@is_unreadable}
    value={edit @text}
    on.change={enter()}
    ...
  />
}
