// The fields that the forms and panels share.
//
// A figure is a sum or a count. Its field keeps its own text, since one that's tied to a number
// drops a mistake at a click elsewhere, such as on "Keep editing". There are two kinds:
//
// - A FormFigure waits for its form to be saved. It's read at each key, stops the form while it has
//   a mistake, and ignores what's saved meanwhile.
// - An InstantFigure has no form. It takes effect at Enter or as it's left, does nothing while it
//   has a mistake, and follows its figure when something else changes that.
import browser
import time { Date }
import unicode
import ../rules/dollars { Dollars }

pub const ask_for_sum = "Enter dollars and cents from $0 to $10 billion, such as 1,250.50."

fn text_of<T: Shown>(value: T?) -> Text { value.map(known => "{known}") else "" }

// A blank field has no figure, but isn't a mistake.
data Reading<T> { figure: T?, is_mistake: Bool }

fn reading_of<T: Owned>(text: Str, read: fn(Str) -> T?) -> Reading<T> {
  typed = unicode.trim(text)
  figure = read(typed)
  Reading { is_mistake: typed != "" and figure is none, figure }
}

// `mistake` is what the browser says if the form is saved with one.
pub view FormFigure<T: Shown + Copy + Owned>(
  edit figure: T?,
  read: fn(Str) -> T?,
  mistake: Str,
  ...input,
) {
  var text = text_of(@figure)

  fn enter(input: Event?) {
    field = input?.target?.as<HTMLInputElement>() else panic("the event is the field's")
    reading = reading_of(@text, read)
    @figure = reading.figure
    field.set_custom_validity(if reading.is_mistake { mistake } else { "" })
  }

  <input value={edit @text} on.input={enter(browser.event_of(event.handle))} .../>
}

pub view InstantFigure<T: Shown + Copy + Owned>(
  figure: T?,
  read: fn(Str) -> T?,
  on.enter: T?,
  ...input,
) {
  live shown = text_of(figure)
  var text = @shown
  live reading = reading_of(@text, read)

  task follow_figure {
    restart on @shown

    @text = @shown
  }

  fn enter() {
    if @reading.is_mistake { return }
    on.enter(@reading.figure)

    // The figure may stay as it was, and then the field has to go back to it.
    @text = @shown
  }

  <input aria-invalid={@reading.is_mistake} value={edit @text} on.change={enter()} .../>
}

// Goes round a figure of either kind. While that has a mistake, it's marked, and `expected` shows.
pub view Checked(expected: Str, children: view()) {
  <div class="checked">
    children()
    <small role="alert">{expected}</small>
  </div>
}

// A form's sum, with its label.
pub view MoneyField(label: Str, edit amount: Dollars?, required: Bool = false) {
  <div>
    <Checked expected={ask_for_sum}>
      <label>
        {label}
        <span class="input">
          <span>"$"</span>
          <FormFigure
            mistake="This {Dollars.misfit}."
            aria-label={label}
            inputmode="decimal"
            placeholder="0.00"
            required={required}
            figure={edit @amount}
            read={Dollars.read}
          />
        </span>
      </label>
    </Checked>
  </div>
}

// The field is filled in once, and after that it's only read. One that's tied to a var is emptied
// by a click elsewhere, such as on "Keep editing", while its date is half typed or doesn't exist.
// It also gives no date for a year such as 27.
pub view DateInput(edit date: Date?, ...input) {
  fn fill_in(field: HTMLInputElement) { field.value = text_of(@date) }

  <input type="date" on.mount={fill_in(element)} on.input={@date = Date.parse(value)} .../>
}

// A form's warning, while it has one.
pub view Warning(text: Str?, ...p) {
  if text is some(shown) { <p class="alert warning" role="alert" ...>{shown}</p> }
}
