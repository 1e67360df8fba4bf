// Where an inspector pastes a whole shop's qualifications, sees what they'd come to, and saves
// them.
import fields
import locale
import router
import time { Date }
import extra/data_table
import widgets/toasts
import ../../share/welds { Source }
import ../../src/account
import ../../src/pastes { Outlook, Preview }
import ./chain_parts { StandingBadge }
import ./layout { Field, Shell }

const example = """
  Ann Smith\tGTAW\tStainless steel\t1.5\t4\t2021-03-01\tW-7\t2021-08-20\t2022-02-14
  Bo Jones\tStick\tCarbon steel\t5\t\t2022-01-10
  """

view PasteScreen() at "/paste" in Shell {
  live me = await Server.account.me()

  <title>"Bring in paper records"</title>
  <header>
    <hgroup>
      <h1>"Bring in paper records"</h1>
      <p>"Paste up to 200 rows from a spreadsheet. Each enters one qualification, in your name."</p>
    </hgroup>
  </header>
  if @me.is_inspector {
    <p>
      "The cells are the welder's name, process, metal, thinnest and thickest in mm (empty for no "
      "limit), test date and certificate number (may be empty). Any paper dates follow, one to a "
      "cell. Leave out the headings, and write dates as in this example."
    </p>
    <textarea class="example" aria-label="An example" value={example} readonly></textarea>
    <PasteForm/>
  } else {
    <p class="alert">"Only an inspector can bring in paper records."</p>
  }
}

type Step = check | save
data Checked { rows: Text, preview: Preview }

view PasteForm() {
  var rows = ""
  var checked: Checked? = none

  // What's shown, and so what can be saved, is only ever for the rows as they stand.
  live preview = if @checked is some(last) and last.rows == @rows {
    some(last.preview)
  } else {
    none
  }

  fn check(sent: Text) {
    @checked = none
    found = await Server.pastes.preview(sent)
    @checked = Checked { rows: sent, preview: found }
  }

  fn send(source: Source, step: Step = :check) {
    sent = copy @rows
    if step is :check { return await check(sent) }
    ids = await Server.pastes.save(source, sent) catch e {
      // The refusal only names the first bad line.
      if e.kind is :invalid { await check(sent) }
      fail e
    }

    toasts.show("Entered {ids.size.with_noun("qualification", "qualifications")}.", kind: :success)
    router.push("/")
  }

  // allow(unchecked-edit): the preview is only shown, and a paste replaces nothing.
  <form class="card paste" key={1} on.submit={await send(form)}>
    <Field
      label="Source, for all the rows"
      name="source"
      placeholder="Continuity binders"
      required
    />
    <div>
      <label>
        "Rows"
        <textarea name="rows" value={edit @rows} spellcheck="false" required></textarea>
      </label>
    </div>
    if @preview is some(shown) { <Findings preview={shown}/> }
    <footer>
      <button name="step" value="check" class.primary={@preview?.faults.size != 0}>
        "Check the rows"
      </button>
      if @preview is some(shown) and shown.faults.is_empty() {
        <button name="step" value="save" class="primary">
          "Save {shown.outlooks.size.with_noun("qualification", "qualifications")}"
        </button>
      }
      <button type="button" on.click={router.push("/")}>"Cancel"</button>
    </footer>
  </form>
}

view Findings(preview: Preview) {
  if preview.faults.is_empty() {
    <p role="status">"Nothing is saved yet. Once it is, a row can be withdrawn, but not edited."</p>
  } else {
    <div class="alert danger faults" role="alert">
      <b>"Nothing can be saved until every line is right."</b>
      <ul>
        for fault in preview.faults key fault.line { <li>"Line {fault.line}: {fault.message}"</li> }
      </ul>
    </div>
  }
  if not preview.outlooks.is_empty() { <OutlookTable outlooks={preview.outlooks}/> }
}

data OutlookRow {
  line: Int,
  welder: Text,
  title: Text,
  tested_on: Date,
  certificate: Text,
  paper_dates: Int,
  status: Text,
  last_day: Date,
  outlook: Outlook,
}

OutlookRow is fields.Fields

view OutlookTable(outlooks: List<Outlook>) {
  live rows = outlooks.map(outlook => OutlookRow {
    line: outlook.line,
    welder: outlook.welder,
    title: outlook.title,
    tested_on: outlook.tested_on,
    certificate: outlook.certificate,
    paper_dates: outlook.paper_dates,
    status: outlook.standing.label,
    last_day: outlook.last_day,
    outlook,
  })

  live columns = [
    data_table.column("line", "Line"),
    data_table.column("welder", "Welder"),
    data_table.column("title", "Qualification"),
    data_table.column("tested_on", "Tested on"),
    data_table.column("certificate", "Certificate"),
    data_table.column("paper_dates", "Paper dates"),
    data_table.column("status", "Status"),
    data_table.column("last_day", "Last day"),
  ]
  live table = data_table.table(@rows, row => "{row.line}", @columns)

  <data_table.Table table={@table} label="What the rows would give" class="outlooks">
    view cell(row, field) {
      match field {
        "tested_on" => "{locale.date(row.tested_on)}"
        "status" => <StandingBadge standing={row.outlook.standing}/>
        "last_day" => "{locale.date(row.last_day)}"
        else => "{@table.cell_text(row, field)}"
      }
    }
  </data_table.Table>
  if @table.page_count > 1 { <data_table.Footer table={@table}/> }
}
