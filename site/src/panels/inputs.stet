// The fields that the panels share. Each hands on a value only once it's whole and in range.
import widgets/menus
import ../parts
import ../rules/catalog { Band }
import ../rules/kit { Part }

type Metres = Decimal(2)

pub view WholeField(label: Str, unit: Str, amount: Int, low: Int, high: Int, on.enter: Int) {
  var is_refused = false

  fn enter(typed: Int) {
    @is_refused = not (low <= typed <= high)
    if not @is_refused { on.enter(typed) }
  }

  task forget_refusal {
    restart on amount

    @is_refused = false
  }

  <label>
    {label}
    <span class="input">
      <input
        type="number"
        aria-label={label}
        min={low}
        max={high}
        value={amount}
        on.change={enter(value)}
      />
      <span class="muted">{unit}</span>
    </span>
    if @is_refused {
      <small class="danger" role="alert">"Enter {low} to {high}."</small>
    }
  </label>
}

// It shows metres, but its parameters and its answer are in centimetres.
pub view HeightField(label: Str, amount: Int, low: Int, high: Int, on.enter: Int) {
  var is_refused = false

  fn enter(typed: Metres) {
    @is_refused = not (low <= typed.units <= high)
    if not @is_refused { on.enter(typed.units) }
  }

  task forget_refusal {
    restart on amount

    @is_refused = false
  }

  <label>
    {label}
    <span class="input">
      <input
        type="number"
        aria-label={label}
        step="0.1"
        value={Metres.units(amount)}
        on.change={enter(value)}
      />
      <span class="muted">"m"</span>
    </span>
    if @is_refused {
      <small class="danger" role="alert">
        "Enter {Metres.units(low)} to {Metres.units(high)}."
      </small>
    }
  </label>
}

pub view PartPicker(label: Str, choices: [Part], chosen: Part, band: Band, on.pick: Part) {
  <div class="picker">
    <span aria-hidden="true">{label}</span>
    <menus.Select aria-label={label} popup_label={label} popup_class="part-choices">
      view label() { <PartCard part={chosen} band={band}/> }
      for index, part in choices key index {
        <menus.Option
          aria-label={parts.name(part)}
          selected={part == chosen}
          on.click={on.pick(part)}
        >
          <PartCard part={part} band={band}/>
        </menus.Option>
      }
    </menus.Select>
  </div>
}

view PartCard(part: Part, band: Band) {
  <span class="part">
    <b>{parts.name(part)}</b>
    <span class="muted">{parts.price(part)}</span>
    <small class="muted">{parts.facts(part, band)}</small>
  </span>
}
