// The large drawing of the field, on the day that's being looked at.
import ../editor
import ../rules/plan { Side }
import ../words
import ./captions { RelaySpot, Upright }
import ./ends { End, RelayMast }
import ./frame { Frame, ticks }
import ./gesture
import ./things { Caption, Handles, Thing }

var window_width = Window.size().0

task follow_window {
  loop {
    await Window.wait_for(["resize"])
    @window_width = Window.size().0
  }
}

// A phone gets a narrower drawing, so that its words are still large enough to read.
live fitted_frame = if @window_width < 640 {
  Frame.around(editor.plan, 520.0, 420.0, 64.0, 56.0)
} else {
  Frame.around(editor.plan, 1000.0, 440.0, 110.0, 56.0)
}

pub view SideView() {
  live frame = gesture.held_frame else @fitted_frame
  live ground = editor.plan.field.ground
  live mark =
    captions.mark(@frame, editor.plan.oval(editor.today.tighter_end()), editor.today.clearance)
  live spot = editor.plan.relay.map(relay => RelaySpot(@frame, editor.plan, relay, @mark))
  live uprights: List<Upright> = if @spot is some(spot) { [@mark, spot.upright] } else { [@mark] }

  <svg
    id="side-view"
    viewBox="0 0 {@frame.width} {@frame.height}"
    class.sketching={gesture.tool == :sketch}
    on.pointerenter={gesture.approach(event)}
    on.pointerdown={gesture.press(@frame, event)}
    on.pointermove={gesture.move(event)}
    on.pointerup={gesture.release(event)}
    on.pointercancel={gesture.cancel(event)}
    role="group"
    aria-label="Side view of the field on {editor.plan.calendar.name(editor.day)}"
  >
    <Sky frame={@frame}/>
    <Readout frame={@frame}/>
    for index, obstacle in editor.plan.field.obstacles key index {
      <Thing frame={@frame} index={index} obstacle={obstacle}/>
    }
    <polygon class="ground" points={@frame.ground_points(@ground)}/>
    <Distances frame={@frame}/>
    for end in editor.plan.hop_ends() { <Beam frame={@frame} end={end}/> }
    for side in Side.all { <End frame={@frame} side={side} spot={@spot}/> }
    <TightestPoint frame={@frame} spot={@spot}/>
    if editor.plan.relay is some(relay) and @spot is some(spot) {
      <RelayMast frame={@frame} relay={relay} spot={spot}/>
    }
    for index, obstacle in editor.plan.field.obstacles key index {
      <Caption frame={@frame} uprights={@uprights} obstacle={obstacle}/>
    }
    if gesture.tool == :sketch {
      for peg, level in @ground.levels key peg {
        <circle class="peg" cx={@frame.x(@ground.position_of(peg))} cy={@frame.y(level)} r="3"/>
      }
    } else if editor.selected is some(index)
        and editor.plan.field.obstacles.get(index) is some(obstacle) {
      <Handles frame={@frame} index={index} obstacle={obstacle}/>
    }
  </svg>
  <p class="hint">
    <span class="instructions">
      match gesture.tool {
        :move
          if editor.plan.relay
            is not none => "Keep both ovals clear. Drag an antenna up or down, or the relay's mast along the field."
        :move => "Keep the oval clear. Drag an antenna up or down, or an obstacle along the field."
        :sketch => "Draw across the picture to shape the ground."
      }
    </span>
    " Heights are drawn at {@frame.stretch().to_fixed(1)} times the scale of distances."
  </p>
}

// It's morning while the field is quiet, and sunset once the crowd is in.
view Sky(frame: Frame) {
  live is_busy =
    editor.plan.field.obstacles.any(it => it.kind == :crowd and it.is_there(editor.day))

  <linearGradient id="sky" class.busy={@is_busy} x2="0" y2="1">
    <stop offset="0"/>
    <stop offset="0.55"/>
    <stop offset="0.92"/>
  </linearGradient>
  <rect class="sky" width={frame.width} height={frame.height}/>
  for star in 1..40 {
    <circle
      class="star"
      cx={star * star * 73 % 997}
      cy={star * 59 % 127 + 44}
      r={0.6 + F64(star % 3) * 0.3}
    />
  }
  for metres in ticks(frame.ceiling / 100 - 1, 7) {
    y = frame.y(metres * 100)
    <line class="rule" x2={frame.width} y1={y} y2={y}/>
    // Any higher, and the label would be cut off.
    if y >= 14.0 { <text class="scale" x="8" y={y - 4.0}>"{metres} m"</text> }
  }
}

view Distances(frame: Frame) {
  for metres in ticks(frame.length, if frame.width < 600.0 { 4 } else { 10 }) {
    <text class="scale distance" x={frame.x(metres)} y={frame.height - 12.0}>"{metres} m"</text>
    <path class="tick" d="M{frame.x(metres)} {frame.height}v-7"/>
  }
}

view Beam(frame: Frame, end: Side) {
  live oval = editor.plan.oval(end)

  <g
    class="beam"
    data-beam={end.name}
    class.blocked={not editor.today.hop(end).clearance.is_clear()}
  >
    <polygon class="oval" points={frame.oval_points(@oval)}/>
    <line
      class="sight"
      x1={frame.x(@oval.start)}
      y1={frame.y(@oval.office)}
      x2={frame.x(@oval.end())}
      y2={frame.y(@oval.bar)}
    />
  </g>
}

// A gauge from the oval's underside to whatever comes nearest to it, with its reading in the
// ground.
view TightestPoint(frame: Frame, spot: RelaySpot?) {
  live clearance = editor.today.clearance
  live underside = editor.plan.oval(editor.today.tighter_end()).underside_at(@clearance.position)
  live x = frame.x(@clearance.position)
  live label_y = frame.height - frame.footer + 4.0
  live under = @x.clamp(frame.margin + 60.0, frame.width - frame.margin - 60.0)
  live label_x = spot?.place_reading(frame, @under, @label_y, 124.0) else @under

  <g class="tightest" class.blocked={not @clearance.is_clear()}>
    <path class="leader" d="M{@x} {frame.y(@underside)}V{@label_y}"/>
    <path
      class="gauge"
      d="M{@x - 6.0} {frame.y(@underside)}h12h-6V{frame.y(@underside - @clearance.room)}h-6h12"
    />
    <g transform="translate({@label_x} {@label_y})">
      <rect x="-62" width="124" height="22" rx="11"/>
      <text y="15.5">{words.room(@clearance)}</text>
    </g>
  </g>
}

// The day, and the speed each way. Each arrow is on the side that sends.
view Readout(frame: Frame) {
  live middle = frame.width / 2.0

  <text class="today" x={@middle} y="29">{editor.plan.calendar.name(editor.day)}</text>
  for side in Side.all {
    speed = editor.today.speed_from(side)
    facing = if side == :office { 1.0 } else { -1.0 }
    <g
      class="speed"
      class.blocked={speed < editor.plan.need}
      transform="translate({@middle - 166.0 * facing} 23)"
    >
      <path transform="scale({facing} 1)" d="M-90 -13H86l12 13l-12 13H-90z"/>
      <text y="4.5">"To {side.other().name}: {words.speed(speed)}"</text>
    </g>
  }
}
