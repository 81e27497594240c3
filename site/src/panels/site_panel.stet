// The facts of the site and the festival.
import ../editor
import ../reasons
import ../rules/calendar { Weekday, most_days }
import ../rules/ground { Peg, highest_ground, last_peg, shortest_field }
import ../rules/obstacle { longest_field }
import ../rules/rig { least_slack, most_slack }
import ./inputs { NumberField }
import ./numbers
import ./refusals { FieldName, Warning }

pub view SitePanel() {
  live plan = editor.plan
  live lengths = numbers.Range {
    ..numbers.whole(shortest_field, longest_field),
    objection: reasons.too_short(@plan.field.widest(), _),
  }

  <label>
    "Name of the bar"
    <input maxlength="24" value={@plan.name} on.change={editor.change(it => it.name = copy value)}/>
  </label>
  <NumberField
    label="Speed needed each way"
    unit="Mbit/s"
    amount={@plan.need}
    range={numbers.whole(1, 1000)}
    on.enter={editor.change(it => it.need = value)}
  />
  <div class="pair">
    <NumberField
      label="Mast to mast"
      unit="m"
      amount={@plan.length()}
      range={@lengths}
      on.enter={editor.set_length(value)}
    />
    <NumberField
      label="Bearing to the bar"
      unit="°"
      amount={@plan.bearing}
      range={numbers.whole(0, 359)}
      on.enter={editor.change(it => it.bearing = value)}
    />
  </div>
  <div class="pair">
    <label>
      "Setup day"
      <select
        aria-describedby="setup-day-note"
        value={@plan.calendar.setup_day}
        on.change={editor.change(it => it.calendar.setup_day = value)}
      >
        for weekday in Weekday.all { <option value={weekday.name}>{weekday.label}</option> }
      </select>
    </label>
    <NumberField
      label="Days, with setup"
      unit=""
      amount={@plan.calendar.day_count}
      range={numbers.whole(2, most_days)}
      on.enter={editor.change(it => it.calendar.day_count = value)}
    />
  </div>
  <small id="setup-day-note" class="muted">
    "Days are counted from setup day, so changing it moves every arrival, but never the verdict."
  </small>
  <SlackField/>
  <GroundFields/>
}

view SlackField() {
  live field = FieldName { label: "Slack on each cable" }
  live warning = refusals.keeper()

  <NumberField
    label={@field.label}
    unit="m"
    amount={editor.plan.slack()}
    range={numbers.whole(least_slack, most_slack)}
    on.enter={@warning.attempt(@field, () => editor.change(it => it.set_slack(value)))}
  />
  <Warning reason={@warning.reason}/>
}

// Sets the ground a peg at a time, for someone with surveyed levels or without a pointer.
view GroundFields() {
  var peg: Peg = last_peg / 2
  live ground = editor.plan.field.ground

  <div class="pair">
    <label>
      "Ground at"
      <select value={edit @peg}>
        for choice in 0..=last_peg {
          <option value={choice}>"{@ground.position_of(choice)} m"</option>
        }
      </select>
    </label>
    <NumberField
      key={@peg}
      label="Ground level"
      owner="the peg at {@ground.position_of(@peg)} m"
      unit="m"
      amount={@ground.levels[@peg]}
      range={numbers.height(0, highest_ground)}
      on.enter={editor.change(it => it.field.sketch((@peg, value), (@peg, value)))}
    />
  </div>
  <button on.click={level_ground()}>"Level the ground"</button>
}

fn level_ground() {
  level = editor.plan.foot_of(:office)
  editor.change(it => it.field.sketch((0, level), (last_peg, level)))
}
