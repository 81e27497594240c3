// The large drawing of the field, on the day that's being looked at.
import ../editor
import ../rules/plan { Side }
import ./ends { End }
import ./frame { Frame, ticks }

pub view SideView() {
  live frame = Frame.around(editor.plan, 1000.0, 420.0, 100.0, 40.0)
  live ground = editor.plan.field.ground

  <svg
    id="side-view"
    viewBox="0 0 {@frame.width} {@frame.height}"
    role="group"
    aria-label="Side view of the field on {editor.plan.calendar.name(editor.day)}"
  >
    <Sky frame={@frame}/>
    for index, obstacle in editor.plan.field.obstacles key index {
      <polygon fill="gray" points={@frame.obstacle_points(@ground, obstacle)}/>
    }
    <polygon class="ground" points={@frame.ground_points(@ground)}/>
    <Distances frame={@frame}/>
    <Beam frame={@frame}/>
    for side in Side.all { <End frame={@frame} side={side}/> }
  </svg>
}

// It's morning while the field is quiet, and sunset once the crowd is in.
view Sky(frame: Frame) {
  live is_busy =
    editor.plan.field.obstacles.any(it => it.kind == :crowd and it.is_there(editor.day))

  <linearGradient id="sky" class.busy={@is_busy} x2="0" y2="1">
    <stop offset="0"/>
    <stop offset="0.55"/>
    <stop offset="0.92"/>
  </linearGradient>
  <rect class="sky" width={frame.width} height={frame.height}/>
  for star in 1..40 {
    <circle
      class="star"
      cx={star * star * 73 % 997}
      cy={star * 59 % 127 + 6}
      r={0.6 + F64(star % 3) * 0.3}
    />
  }
  for metres in ticks(frame.ceiling / 100 - 1, 7) {
    y = frame.y(metres * 100)
    <line class="rule" x2={frame.width} y1={y} y2={y}/>
    <text class="scale" x="8" y={y - 4.0}>"{metres} m"</text>
  }
}

view Distances(frame: Frame) {
  for metres in ticks(frame.length, if frame.width < 600.0 { 4 } else { 10 }) {
    <text class="scale distance" x={frame.x(metres)} y={frame.height - 12.0}>"{metres} m"</text>
    <path class="tick" d="M{frame.x(metres)} {frame.height}v-7"/>
  }
}

view Beam(frame: Frame) {
  live oval = editor.plan.oval()

  <g class="beam">
    <polygon class="oval" points={frame.oval_points(@oval)}/>
    <line
      class="sight"
      x1={frame.x(0)}
      y1={frame.y(@oval.office)}
      x2={frame.x(@oval.length)}
      y2={frame.y(@oval.bar)}
    />
  </g>
}
