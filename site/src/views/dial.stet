// A number, with a slider to try values and a field for an exact one.
import ../rules/settings { Range }

// `on.slide` comes for each value that the slider passes, and `on.settle` when it's let go.
pub view Dial(label: Str, range: Range, amount: Int, on.slide: Int, on.settle) {
  var is_refused = false

  fn enter(typed: F64?) {
    accepted = if typed is some(number) { range.read(number) } else { none }
    @is_refused = accepted is none
    on.slide(accepted else return)
    on.settle()
  }

  live shown: F64? = range.shown(amount)

  <div class="dial">
    <span aria-hidden="true">{label}</span>
    <input
      class="exact"
      inputmode="decimal"
      aria-label={label}
      value={@shown}
      on.change={enter(value)}
    />
    <span class="unit">{range.unit.symbol}</span>
    <input
      type="range"
      aria-label="{label} slider"
      min={range.least}
      max={range.most}
      step={range.step}
      value={amount}
      on.input={
        @is_refused = false
        on.slide(value)
      }
      on.change={on.settle()}
      on.pointerup={on.settle()}
      on.pointercancel={on.settle()}
    />
    if @is_refused {
      <small role="alert">
        "Enter a number from {plain(range.shown(range.least))} to {plain(range.shown(range.most))}."
      </small>
    }
  </div>
}

fn plain(number: F64) -> Text {
  number.to_fixed(if number == number.round() { 0 } else { 1 })
}
