// A card for each mast's crew, with the figures that they need at the mast.
import ../editor
import ../rules/aim
import ../rules/plan { Bearing, Side }
import ../rules/relay { Relay }
import ../words

pub view Rigging() {
  <div class="ends">
    for side in Side.all { <EndCard side={side}/> }
  </div>
  if editor.plan.relay is some(relay) { <RelayCard relay={relay}/> }
}

view EndCard(side: Side) {
  live rig = editor.plan.rig(side)
  live bearing = aim.bearing(editor.plan, side)
  live speeds = editor.verdict.days.map(report => report.speed_from(side)).sorted()

  <section class="sheet report" data-rigging={side.name}>
    <header><h2>"Rigging the {side.name} end"</h2></header>
    <div class="figures">
      <dl>
        <dt>"Mast height"</dt>
        <dd>{words.metres(@rig.height)}</dd>
        <dt>"Bearing"</dt>
        <dd>{heading(@bearing)}</dd>
        <dt>"Tilt"</dt>
        <dd>{words.tilt(aim.tilt(editor.plan, side))}</dd>
        <dt>"Cable to cut"</dt>
        <dd>"{@rig.cable_run()} m"</dd>
        <dt>"Of which slack"</dt>
        <dd>"{@rig.slack} m"</dd>
        <dt>"Sends at"</dt>
        <dd>{words.speed_range(@speeds[0], @speeds[@speeds.size - 1])}</dd>
      </dl>
      <Compass bearing={@bearing}/>
    </div>
  </section>
}

view RelayCard(relay: Relay) {
  <section class="sheet report" data-rigging="relay">
    <header>
      <h2>"Rigging the relay"</h2>
      <p class="muted">
        "{relay.position} m from the office, and {editor.plan.length() - relay.position} m from the bar"
      </p>
    </header>
    <dl class="shared">
      <dt>"Mast height"</dt>
      <dd>{words.metres(relay.rig.height)}</dd>
      <dt>"Cables to cut"</dt>
      <dd>"2 × {relay.rig.cable_run()} m"</dd>
      <dt>"Of which slack"</dt>
      <dd>"{relay.rig.slack} m each"</dd>
    </dl>
    <div class="ends antennas">
      for end in Side.all {
        (rig, bearing) = (relay.facing(end), aim.relay_bearing(editor.plan, end))
        <div class="figures" data-facing={end.name}>
          <div>
            <h3>"Facing the {end.name}"</h3>
            <p class="muted">"{rig.radio.label}, {rig.antenna.label}"</p>
            <dl>
              <dt>"Bearing"</dt>
              <dd>{heading(bearing)}</dd>
              <dt>"Tilt"</dt>
              <dd>{words.tilt(aim.relay_tilt(editor.plan, end))}</dd>
            </dl>
          </div>
          <Compass bearing={bearing}/>
        </div>
      }
    </div>
  </section>
}

fn heading(bearing: Bearing) -> Text { "{bearing.zero_pad(3)}° {aim.compass_point(bearing)}" }

view Compass(bearing: Bearing) {
  <svg viewBox="-50 -50 100 100" aria-hidden="true">
    <circle r="49" fill="#1c2150"/>
    for degrees in 0..360 by 15 {
      <path
        stroke="#ffffff80"
        transform="rotate({degrees})"
        d="M0 -47v{if degrees % 45 == 0 { 6 } else { 3 }}"
      />
    }
    <text y="-29">"N"</text>
    <text x="33" y="4">"E"</text>
    <text y="37">"S"</text>
    <text x="-33" y="4">"W"</text>
    <path class="needle" fill="#ffd66b" transform="rotate({bearing})" d="M0 -27L9 14L0 8L-9 14z"/>
  </svg>
}
