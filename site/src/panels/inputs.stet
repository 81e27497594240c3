// The fields that the panels share. Each hands on a value only once it's whole and in range.
import widgets/menus
import ../parts
import ../rules/catalog { Band }
import ../rules/kit { Part }
import ./refusals { FieldName }

type Metres = Decimal(2)

// A second lower limit on a field, which has a reason of its own.
pub data Floor { least: Int, reason: Text }

// Both number fields read the text themselves, so that a blank or a fraction is refused like any
// other entry.
pub view WholeField(
  label: Str,
  owner: Text? = none,
  unit: Str,
  amount: Int,
  low: Int,
  high: Int,
  floor: Floor? = none,
  on.enter: Int,
) {
  live name = FieldName { label, owner }
  live refusal = refusals.keeper()

  fn enter(text: Str) {
    @refusal.begin_entry(@name)
    typed =
      text.to_int() else return @refusal.refuse(@name, "Enter a whole number from {low} to {high}.")
    var reasons = List<Text>()
    if not (low <= typed <= high) { reasons.push("Enter {low} to {high}.") }
    if floor is some(limit) and typed < limit.least { reasons.push(limit.reason) }
    if reasons.is_empty() { on.enter(typed) } else { @refusal.refuse(@name, reasons.join(" ")) }
  }

  <label>
    {label}
    <span class="input">
      <input
        type="number"
        aria-label={label}
        min={low}
        max={high}
        value={"{amount}"}
        on.change={enter(value)}
      />
      <span class="muted">{unit}</span>
    </span>
    if @refusal.reason is some(reason) { <small class="danger" role="alert">{reason}</small> }
  </label>
}

// It shows metres, but its parameters and its answer are in centimetres.
pub view HeightField(
  label: Str,
  owner: Text? = none,
  amount: Int,
  low: Int,
  high: Int,
  on.enter: Int,
) {
  live name = FieldName { label, owner }
  live refusal = refusals.keeper()

  fn enter(text: Str) {
    @refusal.begin_entry(@name)
    range = "Enter {Metres.units(low)} to {Metres.units(high)}"
    typed =
      Metres.read(text) else return @refusal.refuse(@name, "{range}, to two decimals at most.")
    if low <= typed.units <= high {
      on.enter(typed.units)
    } else {
      @refusal.refuse(@name, "{range}.")
    }
  }

  <label>
    {label}
    <span class="input">
      <input
        type="number"
        aria-label={label}
        step="0.1"
        value={"{Metres.units(amount)}"}
        on.change={enter(value)}
      />
      <span class="muted">"m"</span>
    </span>
    if @refusal.reason is some(reason) { <small class="danger" role="alert">{reason}</small> }
  </label>
}

pub view PartPicker(label: Str, choices: [Part], chosen: Part, band: Band, on.pick: Part) {
  <div class="picker">
    <span aria-hidden="true">{label}</span>
    <menus.Select aria-label={label} popup_label={label} popup_class="part-choices">
      view label() { <PartCard part={chosen} band={band}/> }
      for index, part in choices key index {
        <menus.Option
          aria-label={parts.name(part)}
          selected={part == chosen}
          on.click={on.pick(part)}
        >
          <PartCard part={part} band={band}/>
        </menus.Option>
      }
    </menus.Select>
  </div>
}

view PartCard(part: Part, band: Band) {
  <span class="part">
    <b>{parts.name(part)}</b>
    <span class="muted">{parts.price(part)}</span>
    <small class="muted">{parts.facts(part, band)}</small>
  </span>
}
