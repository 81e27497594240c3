// The parts to hire, with a column for each mast.
import fields
import extra/data_table { column }
import ../editor
import ../parts
import ../rules/kit { Line, kit_list, price_of, price_of_relay }
import ../words

data KitRow {
  part: Text,
  rule: Text,
  unit: Text,
  office: Int,
  relay: Int,
  bar: Int,
  total: Int,
  price: Int,
}

KitRow is fields.Fields

fn row_for(line: Line) -> KitRow {
  KitRow {
    part: parts.name(line.part),
    rule: if line.part is :fitting(fitting) { fitting.rule } else { "" },
    unit: if line.part is :cable(_) { " m" } else { "" },
    office: line.office,
    relay: line.relay,
    bar: line.bar,
    total: line.total(),
    price: line.price(),
  }
}

pub view KitList() {
  live plan = editor.plan
  live rows = kit_list(@plan.office, @plan.bar, @plan.relay).map(row_for)
  live columns = [
    column("part", "Part", sortable: false, cell_class: "wrap"),
    column("office", "Office", sortable: false),
    column("relay", "Relay", sortable: false),
    column("bar", "Bar", sortable: false),
    column("total", if @plan.relay is none { "Both" } else { "All" }, sortable: false),
    column("price", "Hire", sortable: false),
  ].filter(it => it.field != "relay" or @plan.relay is not none)

  live table = data_table.table(@rows, row => row.part, @columns)

  <section id="kit" class="sheet report" class.relayed={@plan.relay is not none}>
    <header>
      <h2>"Kit list"</h2>
      <p>
        <span class="muted">
          "Office {words.pounds(price_of(@plan.office))} + "
          if @plan.relay is some(relay) { "relay {words.pounds(price_of_relay(relay))} + " }
          "bar {words.pounds(price_of(@plan.bar))} = "
        </span>
        <b>{words.pounds(@plan.price())}</b>
      </p>
    </header>
    if not editor.verdict.is_approved() {
      <p class="alert warning">"This link isn't approved, so don't order this kit yet."</p>
    }
    <data_table.Table table={@table} label="Kit list" cards={false}>
      view cell(row, field) {
        match field {
          "part" => <span>{row.part}" "<small class="muted wide-only">{row.rule}</small></span>
          "office" => "{quantity(row.office, row.unit)}"
          "relay" => "{quantity(row.relay, row.unit)}"
          "bar" => "{quantity(row.bar, row.unit)}"
          "total" => <b>{quantity(row.total, row.unit)}</b>
          else => "{words.pounds(row.price)}"
        }
      }
    </data_table.Table>
  </section>
}

fn quantity(count: Int, unit: Str) -> Text {
  if count == 0 { "–" } else { "{count}{unit}" }
}
