// The screen that shows the contents list as it will be exported.
import browser
import icons { Icon }
import unicode
import extra/data_table
import ../rules/contents { Row, as_csv, as_text, contents }
import ../state

const columns = [
  data_table.column("number", "No.", sortable: false, cell_class: "card-top"),
  data_table.column("title", "Title", sortable: false, cell_class: "wrap card-top"),
  data_table.column("reference", "Reference", sortable: false),
  data_table.column("date", "Date", sortable: false),
  data_table.column("scans", "Scans", sortable: false),
  data_table.column("status", "Status", sortable: false),
  data_table.column("notes", "Notes", sortable: false, cell_class: "wrap"),
]

live rows = contents(state.survey, state.work.notes)
live title = "Contents of {state.box.title()}"
live file_name = "{unicode.lower(state.box.name).replace(" ", "-")}-contents"

fn download(extension: Str, content_type: Str, text: Str) {
  Files.download(Files.from_bytes("{@file_name}.{extension}", content_type, text))
}

pub view ContentsList() {
  // A box can't have more rows than scans, so they all go on one page.
  live query = data_table.Query { page_size: state.scan_count }
  live table = data_table.table(@rows, row => row.scans, columns, @query)

  <header class="screen-heading">
    <hgroup>
      <h2>"Contents list"</h2>
      <p id="readiness">{readiness()}</p>
    </hgroup>
    <button on.click={Window.print()}><Icon name={icons.printer}/>"Print"</button>
    <button on.click={download("txt", "text/plain", as_text(@title, @rows))}>
      <Icon name={icons.file_text}/>"Export text"
    </button>
    <button class="primary" on.click={download("csv", "text/csv", as_csv(@rows))}>
      <Icon name={icons.download}/>"Export CSV"
    </button>
  </header>
  <article class="list-sheet">
    <header>
      <hgroup>
        if state.box.source is :made_up(_) {
          <p class="office">"Veldra State Waterworks · Records Office"</p>
        }
        <h3>{@title}</h3>
      </hgroup>
      if state.survey.is_finished() { <p class="rubber-stamp">"Divided"</p> }
    </header>
    <Totals/>
    <data_table.Table table={@table} label="Contents">
      view cell(row, field) {
        <Cell row={row} field={field} text={@table.cell_text(row, field)}/>
      }
    </data_table.Table>
  </article>
}

fn readiness() -> Text {
  waiting = state.survey.entries.size - state.survey.confirmed_count()
  if state.survey.entries.is_empty() { return "Every scan is on the unplaced pile." }
  if waiting == 0 { return "Every division is confirmed." }
  "{waiting.with_noun("document is", "documents are")} still only proposed, and the export will say so."
}

view Totals() {
  live survey = state.survey

  <dl class="totals">
    <div><dt>"Scans"</dt><dd>"{state.scan_count}"</dd></div>
    <div><dt>"Documents"</dt><dd>"{@survey.entries.size}"</dd></div>
    <div><dt>"Of which attachments"</dt><dd>"{@survey.attachment_count()}"</dd></div>
    <div><dt>"Absent sheets"</dt><dd>"{@survey.absent_count()}"</dd></div>
    <div><dt>"Duplicate scans"</dt><dd>"{@survey.duplicate_count()}"</dd></div>
    <div><dt>"Unplaced scans"</dt><dd>"{@survey.division.unplaced.size}"</dd></div>
  </dl>
}

view Cell(row: Row, field: Str, text: Str) {
  match field {
    "title" => <div
      class="title"
      class.attached={row.depth > 0}
      style.--indent="{row.depth * 14}px"
    >
      {text}
    </div>
    "status" => <span
      class="status"
      class.success={text == "Confirmed"}
      class.warning={text == "Proposed"}
    >
      {text}
    </span>
    "notes" => if not text.is_empty() { <div class="notes">{text}</div> }
    else => if not text.is_empty() { <span class="code">{text}</span> }
  }
}
