import /site/src/rules/units { Unit }

// A field that takes a length when it's left or Enter is pressed. One that's refused is put back,
// so the field always shows what the poster is using.
pub view LengthField(label: Str, length: Int?, unit: Unit, least: Int, most: Int, on.enter: Int) {
  var is_refused = false
  live shown: Text = if length is some(known) { unit.number(known) } else { "" }

  task forget_refusal {
    restart on @shown, unit

    @is_refused = false
  }

  fn enter(text: Str) {
    entered = unit.read(text) else -1
    @is_refused = not (least <= entered <= most)
    if not @is_refused { on.enter(entered) }
  }

  <label class="length">
    <span>{label}</span>
    <span class="input">
      <input
        aria-label={label}
        inputmode="decimal"
        autocomplete="off"
        value={@shown}
        on.change={enter(value)}
      />
      <span>{unit.symbol}</span>
    </span>
  </label>
  if @is_refused {
    <small class="refusal danger" role="alert">
      "{label} must be {unit.show_range(least, most)}, so it hasn't changed."
    </small>
  }
}
