// A tab for each day, with a small picture of the field, so that empty and full are side by side.
import icons { Icon }
import widgets/tabs
import ../editor
import ../rules/verdict { DayReport }
import ./frame { Frame }

pub view Days() {
  <tabs.Tabs
    id="days"
    class="days"
    aria-label="Festival days"
    items={editor.verdict.days.map(report => report.day)}
    selected={editor.day}
    on.select={editor.show_day(value)}
  >
    view label(day) {
      if editor.verdict.days.get(day) is some(report) { <DayCard report={report}/> }
    }
  </tabs.Tabs>
}

view DayCard(report: DayReport) {
  <span class="day" class.failing={not report.works} data-day={report.day}>
    <Thumbnail report={report}/>
    if report.day == 0 { <span class="setup">"Setup day"</span> }
    <span class="day-name">
      {editor.plan.calendar.name(report.day)}
      <span class="mark">
        <Icon name={if report.works { icons.circle_check } else { icons.circle_x }}/>
        <span class="sr-only">
          if report.works { "works" } else { "fails" }
        </span>
      </span>
    </span>
    <span class="speeds">
      <span class.slow={report.to_bar < editor.plan.need}>"→ {report.to_bar}"</span>
      <span class.slow={report.to_office < editor.plan.need}>"← {report.to_office}"</span>
      <span class="unit">"Mbit/s"</span>
    </span>
  </span>
}

view Thumbnail(report: DayReport) {
  live frame = Frame.around(editor.plan, 180.0, 58.0, 12.0, 4.0)
  live ground = editor.plan.field.ground

  <svg class="thumbnail" viewBox="0 0 180 58" preserveAspectRatio="none" aria-hidden="true">
    for index, obstacle in editor.plan.field.obstacles key index {
      if obstacle.is_there(report.day) {
        <polygon data-kind={obstacle.kind.name} points={@frame.obstacle_points(@ground, obstacle)}/>
      }
    }
    for end in editor.plan.hop_ends() {
      oval = editor.plan.oval(end)
      <path
        stroke="#dde3ee"
        d="M{@frame.x(oval.start)} 58V{@frame.y(oval.office)}M{@frame.x(oval.end())} 58V{@frame.y(oval.bar)}"
      />
    }
    <polygon fill="#2c6b4b" points={@frame.ground_points(@ground)}/>
    for end in editor.plan.hop_ends() {
      <polygon
        class="small-oval"
        class.blocked={not report.hop(end).clearance.is_clear()}
        points={@frame.oval_points(editor.plan.oval(end))}
      />
    }
  </svg>
}
