// The masts in the side view, with their cables and antennas, and the building at each end.
import ../editor
import ../rules/catalog { Antenna, Mast }
import ../rules/plan { Side }
import ../rules/relay { Relay }
import ../words
import ./captions { RelaySpot, height_lift, tag_width }
import ./frame { Frame }
import ./gesture

// Both ends are drawn as the office's is, with the mast's foot at 0,0, and the bar's is mirrored.
pub view End(frame: Frame, side: Side, spot: RelaySpot?) {
  live rig = editor.plan.rig(side)
  live rise = frame.rise(@rig.height).round_to(1)
  live facing = if side == :office { 1.0 } else { -1.0 }
  live size = frame.margin / 100.0
  live height = words.metres(@rig.height)
  live baseline = frame.y(editor.plan.elevation_of(side)) - height_lift
  live nudge = spot?.nudge(frame, side, @baseline, @height) else 0.0

  <g
    data-end={side.name}
    on.pointerdown={gesture.offer(:antenna(:end(side)))}
    transform="translate({frame.x(editor.plan.position_of(side))} {frame.y(editor.plan.foot_of(side))})"
  >
    <g transform="scale({@facing} 1)">
      <g transform="scale({@size})">
        if side == :office { <Cabin/> } else { <BarTent/> }
      </g>
      <MastShape mast={@rig.mast} rise={@rise}/>
      <path class="cable" d="M{-26.0 * @size} -3H-5V{-@rise}"/>
      <g transform="translate(0 {-@rise}) rotate({frame.slope(editor.plan.oval(side), side)})">
        <path class="antenna" d={antenna_path(@rig.antenna)}/>
      </g>
    </g>
    <Grip rise={@rise}/>
    <text class="height" class.nudged={@nudge > 0.0} x={-@nudge * @facing} y={-@rise - height_lift}>
      {@height}
    </text>
    <text class="place" x={-46.0 * @facing * @size} y="18">{side.label}</text>
  </g>
}

// Its two sides are drawn back to back, each with its own cable and antenna.
pub view RelayMast(frame: Frame, relay: Relay, spot: RelaySpot) {
  live rise = frame.rise(relay.rig.height).round_to(1)

  <g
    id="relay"
    class.covered={editor.today.covered_by is not none}
    transform="translate({spot.x} {spot.foot})"
  >
    <g class="body" on.pointerdown={gesture.offer(:relay)}>
      <rect class="reach" x="-10" y={-@rise} width="20" height={@rise}/>
      <MastShape mast={relay.rig.mast} rise={@rise}/>
    </g>
    for end in Side.all {
      <g transform="scale({if end == :bar { 1 } else { -1 }} 1)">
        <path class="cable" d="M5 0V{-@rise}"/>
        <g transform="translate(3 {-@rise}) rotate({frame.slope(editor.plan.oval(end), end.other())})">
          <path class="antenna" d={antenna_path(relay.facing(end).antenna)}/>
        </g>
      </g>
    }
    <g on.pointerdown={gesture.offer(:antenna(:relay))}><Grip rise={@rise}/></g>
    <text class="height" x={spot.height_x - spot.x} y={-@rise - height_lift}>
      {words.metres(relay.rig.height)}
    </text>
    <g
      class="tag"
      transform="translate({spot.tag_x - spot.x} 0)"
      on.pointerdown={gesture.offer(:relay)}
    >
      <rect x={-tag_width / 2.0} y="4" width={tag_width} height="22" rx="11"/>
      <path d="M-25 11l-4 4l4 4M25 11l4 4l-4 4"/>
      <text class="place" y="19.5">"Relay"</text>
    </g>
  </g>
}

view Grip(rise: F64) {
  <g class="grip" transform="translate(0 {-rise})">
    <circle class="reach" r="30"/>
    <circle r="19"/>
    <path d="M-5 -23l5 -5l5 5M-5 23l5 5l5 -5"/>
  </g>
}

view Cabin() {
  <path fill="#e9e4d6" d="M-66 0v-28h42V0z"/>
  <path fill="#56627a" d="M-68 -28v-4h46v4zM-38 0v-21h10V0z"/>
  <path fill="#ffc95c" d="M-61 -21h17v10h-17z"/>
}

view BarTent() {
  <path fill="#ffc95c" d="M-76 0v-26h50V0z"/>
  <path fill="#8a5636" d="M-78 0v-11h54V0zM-66 -11v-6h4v6zM-56 -11v-6h4v6zM-40 -11v-6h4v6z"/>
  <path fill="#fff4e2" d="M-82 -24l10 -15h42l10 15z"/>
  <path fill="#e2504c" d="M-82 -24l10 -15h8l-6 15zM-57 -24l2 -15h8l2 15zM-32 -24l-6 -15h8l10 15z"/>
}

view MastShape(mast: Mast, rise: F64) {
  <g class="mast">
    match mast {
      :tripod => <path stroke-width="2.5" d="M0 0V{-rise}M-14 0L0 {-rise * 0.35}L14 0"/>
      :pole => {
        <path stroke-width="3" d="M0 0V{-rise}"/>
        <path class="guy" d="M-22 0L0 {-rise * 0.8}L22 0"/>
      }
      :pump_up => {
        <path stroke-width="2.5" d="M0 0V{-rise}"/>
        <path stroke-width="4.5" d="M0 0V{-rise * 0.66}"/>
        <path stroke-width="7" d="M0 0V{-rise * 0.33}"/>
        <path class="guy" d="M-22 0L0 {-rise * 0.66}L22 0"/>
      }
      :tower => {
        bay = rise / 16.0
        <path
          stroke-width="1.5"
          d="M-5 0V{-rise}M5 0V{-rise}M-5 0{"l10 {-bay}l-10 {-bay}".repeat(8)}"
        />
        <path stroke-width="4" d="M-19 0l5 -8h28l5 8"/>
      }
    }
  </g>
}

table antenna_path(antenna: Antenna) -> Str {
  :coaster  => "M-2 -6h8v12h-8z"
  :tea_tray => "M-2 -4h4v-8h5v24h-5v-8h-4z"
  :cymbal   => "M8 -14Q-12 0 8 14V1.5h7v-3h-7z"
}
