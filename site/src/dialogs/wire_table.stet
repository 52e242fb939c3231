// The dialog that lists every wire, to search, filter and sort.
import fields
import extra/data_table { DataTable, Query }
import widgets/dialog { Dialog }
import ../editing/search { Phrase }
import ../editing/subject { Subject }
import ../rules/cuts
import ../rules/sketch { Sketch }
import ../state/attention
import ../state/document
import ../words

data WireRow {
  position: Int,
  from: Text,
  verb: Text,
  to: Text,
  boundary: Text,
  plan: Text,
  rate: Int,
}

WireRow is fields.Fields

fn rows_of(sketch: Sketch) -> List<WireRow> {
  List.filled_by(sketch.wires.size, position => {
    wire = sketch.wires[position]
    (from, to) = (sketch.home(wire.route.from), sketch.home(wire.route.to))
    WireRow {
      position,
      from: sketch.box_name(wire.route.from),
      verb: wire.route.kind.verb,
      to: sketch.box_name(wire.route.to),
      boundary: if cuts.crosses(sketch, wire) {
        "{sketch.service_name(from)} → {sketch.service_name(to)}"
      } else {
        "Inside {sketch.service_name(from)}"
      },
      plan: words.plan_name(wire),
      rate: wire.rate,
    }
  })
}

// The wires that are most like the text come first, and then the busiest.
fn closest_first(rows: [WireRow], text: Str) -> List<WireRow> {
  typed = Phrase.of(text)
  rows.sorted_by(row => {
    (Int(search.likeness(typed, Phrase.of("{row.from} {row.verb} {row.to}"))), -row.rate)
  })
}

pub view WireTable(on.close) {
  var query = Query {}
  live rows = rows_of(document.current)
  live is_searching = not @query.search.is_blank()
  live columns = [
    data_table.column("from", "Module"),
    data_table.column("verb", "Kind", filter: true),
    data_table.column("to", "Target"),
    data_table.column("boundary", "Services", filter: true),
    data_table.column("plan", "Plan", filter: true),
    data_table.column("rate", "Times a minute", numeric: true),
  ]
  live table = data_table.table(
    if @is_searching { closest_first(@rows, @query.search) } else { @rows },
    row => "{row.position}",
    @columns,
    query: @query,
    default_sort: if @is_searching { "" } else { "-rate" },
    on.query: @query = value,
  )

  fn open(row: WireRow) {
    wire = document.current.wires.get(row.position) else return
    attention.select(Subject.of(document.current, wire.route))
    on.close()
  }

  <Dialog aria-label="All wires" class="roomy" on.close={on.close()}>
    <h2>"All wires"</h2>
    <data_table.Toolbar table={@table}/>
    <data_table.Table table={@table} label="Wires" style.max-height="55vh">
      view cell(row, field) {
        match field {
          "from" => <button
            class="link"
            aria-label="Open {row.from} {row.verb} {row.to}"
            on.click={open(row)}
          >
            {row.from}
          </button>
          "rate" => "{row.rate.with_commas()}"
          else => "{@table.cell_text(row, field)}"
        }
      }
    </data_table.Table>
    <data_table.Footer table={@table}/>
    <footer><button on.click={on.close()}>"Close"</button></footer>
  </Dialog>
}
