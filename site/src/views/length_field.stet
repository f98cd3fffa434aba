import /site/src/rules/units { Unit }

type Refusal = unreadable | out_of_range

// A field that takes a length when it's left or Enter is pressed. One that's refused is put back,
// so the field always shows what the poster is using.
pub view LengthField(label: Str, length: Int?, unit: Unit, least: Int, most: Int, on.enter: Int) {
  var refusal: Refusal? = none
  live shown: Text = if length is some(known) { unit.number(known) } else { "" }

  task forget_refusal {
    restart on @shown, unit

    @refusal = none
  }

  fn enter(text: Str) {
    match unit.read(text) {
      none => @refusal = :unreadable
      some(entered) if least <= entered <= most => {
        @refusal = none
        on.enter(entered)
      }
      some(_) => @refusal = :out_of_range
    }
  }

  <label class="length">
    <span>{label}</span>
    <span class="input">
      <input
        aria-label={label}
        inputmode="decimal"
        autocomplete="off"
        value={@shown}
        on.change={enter(value)}
      />
      <span>{unit.symbol}</span>
    </span>
  </label>
  if @refusal is some(refusal) {
    <small class="refusal danger" role="alert">
      match refusal {
        :unreadable => "That isn't a length in {unit.name}, so {label} hasn't changed."
        :out_of_range => "{label} must be {unit.show_range(least, most)}, so it hasn't changed."
      }
    </small>
  }
}
