// The facts of the site and the festival.
import ../editor
import ../reasons
import ../rules/calendar { Weekday, most_days }
import ../rules/ground { Peg, highest_ground, last_peg, shortest_field }
import ../rules/obstacle { Obstacle, longest_field }
import ../rules/rig { Slack, least_slack, most_slack }
import ./inputs { Floor, HeightField, WholeField }
import ./refusals { FieldName }

pub view SitePanel() {
  live plan = editor.plan

  <label>
    "Name of the bar"
    <input maxlength="24" value={@plan.name} on.change={editor.change(it => it.name = copy value)}/>
  </label>
  <WholeField
    label="Speed needed each way"
    unit="Mbit/s"
    amount={@plan.need}
    low={1}
    high={1000}
    on.enter={editor.change(it => it.need = value)}
  />
  <div class="pair">
    <WholeField
      label="Mast to mast"
      unit="m"
      amount={@plan.length()}
      low={shortest_field}
      high={longest_field}
      floor={@plan.field.widest().map(room_for)}
      on.enter={editor.set_length(value)}
    />
    <WholeField
      label="Bearing to the bar"
      unit="°"
      amount={@plan.bearing}
      low={0}
      high={359}
      on.enter={editor.change(it => it.bearing = value)}
    />
  </div>
  <div class="pair">
    <label>
      "Setup day"
      <select
        aria-describedby="setup-day-note"
        value={@plan.calendar.setup_day}
        on.change={editor.change(it => it.calendar.setup_day = value)}
      >
        for weekday in Weekday.all { <option value={weekday.name}>{weekday.label}</option> }
      </select>
    </label>
    <WholeField
      label="Days, with setup"
      unit=""
      amount={@plan.calendar.day_count}
      low={2}
      high={most_days}
      on.enter={editor.change(it => it.calendar.day_count = value)}
    />
  </div>
  <small id="setup-day-note" class="muted">
    "Days are counted from setup day, so changing it moves every arrival, but never the verdict."
  </small>
  <SlackField/>
  <GroundFields/>
}

fn room_for(obstacle: Obstacle) -> Floor {
  reason = "{obstacle.title()} is {obstacle.width} m wide, so the field can't be shorter than that."
  Floor { least: obstacle.width, reason }
}

view SlackField() {
  live name = FieldName { label: "Slack on each cable" }
  live refusal = refusals.keeper()

  fn enter(slack: Slack) {
    @refusal.begin_entry(@name)
    editor.change(it => it.set_slack(slack)) catch reason {
      @refusal.refuse(@name, reasons.explain_slack(reason))
    }
  }

  <WholeField
    label={@name.label}
    unit="m"
    amount={editor.plan.slack()}
    low={least_slack}
    high={most_slack}
    on.enter={enter(value)}
  />
  if @refusal.reason is some(reason) { <p class="alert warning" role="alert">{reason}</p> }
}

// Sets the ground a peg at a time, for someone with surveyed levels or without a pointer.
view GroundFields() {
  var peg: Peg = last_peg / 2
  live ground = editor.plan.field.ground

  <div class="pair">
    <label>
      "Ground at"
      <select value={edit @peg}>
        for choice in 0..=last_peg {
          <option value={choice}>"{@ground.position_of(choice)} m"</option>
        }
      </select>
    </label>
    <HeightField
      key={@peg}
      label="Ground level"
      owner="the peg at {@ground.position_of(@peg)} m"
      amount={@ground.levels[@peg]}
      low={0}
      high={highest_ground}
      on.enter={editor.change(it => it.field.sketch((@peg, value), (@peg, value)))}
    />
  </div>
  <button on.click={level_ground()}>"Level the ground"</button>
}

fn level_ground() {
  level = editor.plan.foot_of(:office)
  editor.change(it => it.field.sketch((0, level), (last_peg, level)))
}
