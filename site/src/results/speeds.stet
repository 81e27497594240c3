// Each day's result, and the sum behind the speeds on the day that's showing.
import fields
import extra/data_table { column }
import ../editor
import ../rules/plan { Side }
import ../rules/signal
import ../words

data DayRow { day: Text, to_bar: Int, to_office: Int, tightest: Text, works: Bool }
DayRow is fields.Fields

pub view Speeds() {
  live rows = editor.verdict.days.map(report => DayRow {
    day: editor.plan.calendar.name(report.day),
    to_bar: report.to_bar,
    to_office: report.to_office,
    tightest: match report.covered_by {
      some(index) => words.cover(editor.plan, index)
      none => "{words.tightest(editor.plan, report)}, {words.room(report.clearance)}"
    },
    works: report.works,
  })

  live columns = [
    column("day", "Day", sortable: false),
    column("tightest", "Nearest the oval", sortable: false, cell_class: "wrap"),
    column("to_bar", Side.office.direction(), sortable: false),
    column("to_office", Side.bar.direction(), sortable: false),
    column("works", "Result", sortable: false, cell_class: "card-top"),
  ]

  live table = data_table.table(@rows, row => row.day, @columns)
  live ovals = if editor.plan.relay is none { "a clear oval" } else { "two clear ovals" }

  <section id="speeds" class="sheet report">
    <header>
      <h2>"Day by day"</h2>
      <p class="muted">"Each day needs {@ovals}, and {editor.plan.need} Mbit/s each way."</p>
    </header>
    <data_table.Table table={@table} label="Day by day">
      view cell(row, field) {
        match field {
          "to_bar" => <Speed megabits={row.to_bar}/>
          "to_office" => <Speed megabits={row.to_office}/>
          "works" if row.works => <span class="badge success">"Works"</span>
          "works" => <span class="badge danger">"Fails"</span>
          else => "{@table.cell_text(row, field)}"
        }
      }
    </data_table.Table>
    <details>
      <summary>"How {editor.plan.calendar.name(editor.day)}'s speeds are worked out"</summary>
      <Workings/>
    </details>
  </section>
}

view Speed(megabits: Int) {
  <span class.danger={megabits < editor.plan.need}>{words.speed(megabits)}</span>
}

view Workings() {
  if editor.plan.relay is none {
    <HopWorkings end={:office}/>
  } else if editor.today.covered_by is some(index) {
    <div class="workings"><p>"{words.cover(editor.plan, index)}, so nothing gets through."</p></div>
  } else {
    for end in Side.all {
      <h3 class="hop">"The {end.name}'s hop, {editor.plan.hop(end).length} m"</h3>
      <HopWorkings end={end}/>
    }
    <p class="slower">
      "Each direction gets the speed of its slower hop: {editor.today.to_bar} Mbit/s to the bar, and {editor.today.to_office} Mbit/s to the office."
    </p>
  }
}

view HopWorkings(end: Side) {
  <div class="workings" data-hop={end.name}>
    if not editor.plan.hop(end).shares_band() {
      <p>"The radios are on different bands, so nothing gets through."</p>
    } else if editor.today.hop(end).clearance.cuts_sight() {
      <p>"The antennas can't see each other, so nothing gets through."</p>
    } else {
      for side in Side.all { <Sum end={end} from={side}/> }
    }
  </div>
}

view Sum(end: Side, from: Side) {
  live hop = editor.plan.hop(end)
  live report = editor.today.hop(end)
  live budget = signal.budget(editor.plan.field, @hop, from, editor.day, @report.clearance.depth)
  live phones = @budget.noise - @hop.rig(from.other()).radio.noise
  live sender = editor.plan.station_on(end, from)
  live listener = editor.plan.station_on(end, from.other())

  <div data-sum={from.name}>
    <h3>"{@sender.label()} → {@listener.name()}"</h3>
    <ul>
      <li>"The {@sender.name()}'s radio sends"<span>"{@budget.power} dBm"</span></li>
      <li>"The two antennas add"<span>"{@budget.gain} dB"</span></li>
      <li>"The distance takes"<span>"{@budget.distance_loss} dB"</span></li>
      <li>"What's in the oval takes"<span>"{@budget.obstacle_loss} dB"</span></li>
      <li class="subtotal">
        "The {@listener.name()} hears"<span>"{@budget.received()} dBm"</span>
      </li>
      <li>"Noise, with {@phones} dB from phones"<span>"{@budget.noise} dBm"</span></li>
      <li>"Held back for rain and sway"<span>"{signal.reserve} dB"</span></li>
      <li class="subtotal">"Margin"<span>"{@budget.margin()} dB"</span></li>
    </ul>
    <p class="muted">
      "That's good for {signal.percent_of_top_speed(@budget.margin())}% of the slower radio's speed. "
      if @hop.takes_turns { "The hops take turns on one band, which halves that. " }
      "Through these cables, it comes to {@report.speed_from(from)} Mbit/s."
    </p>
  </div>
}
