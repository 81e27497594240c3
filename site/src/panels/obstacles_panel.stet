// Lists the obstacles, and edits the one that's selected.
import icons { Icon }
import ../editor
import ../rules/calendar { Day }
import ../rules/obstacle { Obstacle, shortest_obstacle, tallest_obstacle }
import ../words
import ./inputs { NumberField }
import ./numbers

pub view ObstaclesPanel() {
  if editor.plan.field.obstacles.is_empty() {
    <p class="empty">
      "The field is empty. Add a crowd, a truck or a stage from the row above the drawing."
    </p>
  }
  <ul tabindex="-1" aria-label="Obstacles">
    for index, obstacle in editor.plan.field.obstacles key index {
      <li class.open={editor.selected == index}>
        <Heading index={index} obstacle={obstacle}/>
        if editor.selected == index { <Details index={index} obstacle={obstacle}/> }
      </li>
    }
  </ul>
}

view Heading(index: Size, obstacle: Obstacle) {
  live is_open = editor.selected == index

  <button
    class="plain heading"
    aria-expanded={@is_open}
    on.click={if @is_open { editor.deselect() } else { editor.select(index) }}
  >
    <b>{obstacle.title()}</b>
    <small class="muted">{words.stay(editor.plan.calendar, obstacle)}</small>
    if editor.plan.relay is some(relay) and obstacle.covers(relay.position) {
      <span class="badge danger">"Covers the relay"</span>
    } else if editor.verdict.obstacles.get(index) is some(clearance) {
      <span
        class="badge"
        class.success={clearance.is_clear()}
        class.danger={not clearance.is_clear()}
      >
        {words.room(clearance)}
      </span>
    }
  </button>
}

view Details(index: Size, obstacle: Obstacle) {
  live length = editor.plan.length()

  <div class="details">
    <label>
      "Name"
      <input
        maxlength="24"
        placeholder={obstacle.kind.label}
        value={obstacle.name}
        on.change={editor.change_obstacle(index, it => Obstacle { ..it, name: value })}
      />
    </label>
    <Stay index={index} obstacle={obstacle}/>
    <div class="pair">
      <NumberField
        label="From office"
        owner={obstacle.title()}
        unit="m"
        amount={obstacle.start}
        range={numbers.whole(0, @length - obstacle.width)}
        on.enter={editor.change_obstacle(index, it => Obstacle { ..it, start: value })}
      />
      <NumberField
        label="Width"
        owner={obstacle.title()}
        unit="m"
        amount={obstacle.width}
        range={numbers.whole(1, @length - obstacle.start)}
        on.enter={editor.change_obstacle(index, it => Obstacle { ..it, width: value })}
      />
      <NumberField
        label="Height"
        owner={obstacle.title()}
        unit="m"
        amount={obstacle.height}
        range={numbers.height(shortest_obstacle, tallest_obstacle)}
        on.enter={editor.change_obstacle(index, it => Obstacle { ..it, height: value })}
      />
    </div>
    <button class="small" on.click={editor.remove_selected()}>
      <Icon name={icons.trash_2}/>"Remove"
    </button>
  </div>
}

view Stay(index: Size, obstacle: Obstacle) {
  live calendar = editor.plan.calendar

  // Its days stay on offer even if the festival has since been cut short.
  live latest: Day = max(@calendar.last_day(), obstacle.last_day else obstacle.arrives)

  <div class="pair">
    <label>
      "Arrives"
      <select
        value={obstacle.arrives}
        on.change={editor.change_obstacle(index, it => it.arriving(value))}
      >
        for day in 0..=@latest { <option value={day}>{@calendar.name(day)}</option> }
      </select>
    </label>
    <label>
      "Last day"
      <select
        value={obstacle.last_day}
        on.change={editor.change_obstacle(index, it => it.leaving(value))}
      >
        <option value="">"To the end"</option>
        // An arrow key picks each day that it passes, so an earlier one would move the arrival.
        for day in obstacle.arrives..=@latest { <option value={day}>{@calendar.name(day)}</option> }
      </select>
    </label>
  </div>
}
