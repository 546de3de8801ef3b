// The cue sheet, and a list of how long each name can be read.
import extra/data_table { column }
import widgets/tabs
import ../player
import ../rules/cue_sheet
import ../rules/plan { Plan }

const rows_on_a_page = data_table.Query {}.page_size

type Report = cues | names

var report = Report.cues

pub view Reports(plan: Plan) {
  <section class="reports" aria-label="Reports">
    <tabs.Tabs
      id="reports"
      aria-label="Reports"
      items={Report.all}
      selected={@report}
      on.select={@report = value}
    >
      view label(tab) {
        if tab is :cues { "Cue sheet" } else { "Time per name" }
      }
    </tabs.Tabs>
    <tabs.Panel id="reports">
      if @report is :cues { <CueTable plan={plan}/> } else { <NameTable plan={plan}/> }
    </tabs.Panel>
  </section>
}

view CueTable(plan: Plan) {
  live rows = cue_sheet.cue_rows(plan)
  live columns = [
    column("number", "Cue", sortable: false),
    column("title", "Heading", sortable: false, cell_class: "wrap"),
    column("in_time", "In", sortable: false, cell_class: "timecode"),
    column("out_time", "Out", sortable: false, cell_class: "timecode"),
    column("frames", "Frames", sortable: false),
    column("layout", "Layout", sortable: false),
    column("names", "Names", sortable: false),
    column("captions", "Captions", sortable: false),
    column("terms", "Terms", sortable: false, cell_class: "wrap"),
    column("fade", "Fade (frames)", sortable: false),
  ]
  live table = data_table.table(@rows, row => "{row.number}", @columns)

  <p class="total">
    "{plan.cues.size.with_noun("cue", "cues")}, "
    "{@rows.sum(row => row.names).with_noun("name", "names")}, "
    "{@rows.sum(row => row.frames).with_noun("frame", "frames")} in all"
  </p>
  <data_table.Table table={@table} label="Cue sheet">
    view cell(row, field) {
      if field == "title" {
        <button
          class="link"
          aria-label="Show cue {row.number}"
          aria-current={player.on_air == row.number - 1}
          on.click={show_cue(plan, row.number - 1)}
        >
          {row.title}
        </button>
      } else {
        "{@table.cell_text(row, field)}"
      }
    }
  </data_table.Table>
  if @rows.size > rows_on_a_page { <data_table.Footer table={@table}/> }
}

fn show_cue(plan: Plan, at: Int) { show_credit((plan.cues.get(at) else return).sheet.first) }

fn show_credit(credit: Size) {
  player.show_credit(credit)
  Window.scroll_into_view("screen")
}

view NameTable(plan: Plan) {
  live rows = cue_sheet.name_rows(plan)
  live columns = [
    column("name", "Name"),
    column("credit", "Credit", cell_class: "wrap"),
    column("cue", "Cue"),
    // The timecodes wouldn't sort in order across midnight.
    column("start", "Readable from", cell_class: "timecode", also_shows: ["in_time"]),
    column("frames", "For"),
  ]
  live table = data_table.table(@rows, row => "{row.number}", @columns)

  <div class="row search">
    <data_table.Search table={@table}/>
    <p class="total">
      "The shortest is {plan.job.rate.length_text(@rows.map(row => row.frames).min() else 0)}, "
      "and the minimum is {plan.job.rate.length_text(plan.job.minimum)}."
    </p>
  </div>
  <data_table.Table table={@table} label="Time per name">
    view cell(row, field) {
      match field {
        "name" => <button class="link" on.click={show_credit(row.number - 1)}>{row.name}</button>
        "start" => "{row.in_time}"
        "frames" => "{plan.job.rate.length_text(row.frames)}"
        else => "{@table.cell_text(row, field)}"
      }
    }
  </data_table.Table>
  if @rows.size > rows_on_a_page { <data_table.Footer table={@table}/> }
}
