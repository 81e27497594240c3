// The fields that the panels share.
import widgets/menus
import ../parts
import ../rules/catalog { Band }
import ../rules/kit { Part }
import ./numbers { Range }
import ./refusals { FieldName }

// It hands on a number only if that's in its range.
pub view NumberField(
  label: Str,
  owner: Text? = none,
  unit: Str,
  amount: Int,
  range: Range,
  on.enter: Int,
) {
  live keeper = refusals.keeper()
  live is_whole = range.notation == :whole

  fn enter(text: Str) {
    @keeper.attempt(FieldName { label, owner }, () => on.enter(range.read(text)))
  }

  <label>
    {label}
    <span class="input">
      <input
        type="number"
        aria-label={label}
        min={if @is_whole { some(range.low) } else { none }}
        max={if @is_whole { some(range.high) } else { none }}
        step={if @is_whole { none } else { some("0.1") }}
        value={range.write(amount)}
        on.change={enter(value)}
      />
      <span class="muted">{unit}</span>
    </span>
    if @keeper.reason is some(reason) { <small class="danger" role="alert">{reason}</small> }
  </label>
}

pub view PartPicker(label: Str, choices: [Part], chosen: Part, band: Band, on.pick: Part) {
  <div class="picker">
    <span aria-hidden="true">{label}</span>
    <menus.Select aria-label={label} popup_label={label} popup_class="part-choices">
      view label() { <PartCard part={chosen} band={band}/> }
      for index, part in choices key index {
        <menus.Option
          aria-label={parts.name(part)}
          selected={part == chosen}
          on.click={on.pick(part)}
        >
          <PartCard part={part} band={band}/>
        </menus.Option>
      }
    </menus.Select>
  </div>
}

view PartCard(part: Part, band: Band) {
  <span class="part">
    <b>{parts.name(part)}</b>
    <span class="muted">{parts.price(part)}</span>
    <small class="muted">{parts.facts(part, band)}</small>
  </span>
}
