// The form with which an inspector enters a qualification.
import calls
import router
import ../../share/logbook { Qualification }
import ../../share/welds { Certificate, Day, Metal, Process, Scope, number_text }
import ../../src/logbooks
import ../../src/qualifications
import ./layout { Field, Shell }

// `like` is the id of a qualification to start from, as for a retest.
view Qualify(id: Text, like: Text = "") at "/welders/{id}/qualify" in Shell {
  live book = await Server.logbooks.of_welder(id)

  <title>"Enter a qualification"</title>
  <header>
    <hgroup><h1>"Enter a qualification"</h1><p>"For {@book.welder}"</p></hgroup>
  </header>
  if @book.may_sign {
    <QualifyForm
      key={like}
      welder_id={id}
      earlier={@book.qualifications.first_where(it => it.id == like)}
    />
  } else {
    <p class="alert">"Only an inspector can enter a qualification, and never their own."</p>
  }
}

view QualifyForm(welder_id: Text, earlier: Qualification?) {
  live scope = earlier?.scope
  var has_no_limit = earlier is some(model) and model.scope.thickest is none

  fn enter(scope: Scope, tested_on: Day, certificate: Certificate) {
    // A space gets past `required`, and reads as none.
    if scope.thickest is none and not @has_no_limit {
      fail calls.invalid("This is required.", field: "thickest")
    }

    _ = await Server.qualifications.enter(welder_id, scope, tested_on, certificate)
    router.push("/welders/{welder_id}")
  }

  // allow(unchecked-edit): the earlier qualification only suggests values, and isn't replaced.
  <form class="card short-form" on.submit={await enter(form)}>
    <div class="pair">
      <Field label="Test date" name="tested_on" type="date" required/>
      <Field label="Certificate number, if any" name="certificate" autocomplete="off"/>
    </div>
    <div class="pair">
      <Choice label="Process" name="process" value={@scope?.process.name else ""}>
        for process in Process.all { <option value={process.name}>{process.label}</option> }
      </Choice>
      <Choice label="Metal" name="metal" value={@scope?.metal.name else ""}>
        for metal in Metal.all { <option value={metal.name}>{metal.label}</option> }
      </Choice>
    </div>
    <div class="pair">
      <Field
        label="From (mm)"
        name="thinnest"
        inputmode="decimal"
        value={@scope.map(it => number_text(it.thinnest)) else ""}
        required
      />
      <Field
        label="To (mm)"
        name="thickest"
        inputmode="decimal"
        value={@scope?.thickest.map(it => number_text(it)) else ""}
        disabled={@has_no_limit}
        required
      />
    </div>
    <label><input type="checkbox" checked={edit @has_no_limit}/>"It has no upper limit"</label>
    <p class="muted">
      "A qualification can't be edited. To mend a mistake, withdraw it and enter it again."
    </p>
    <footer>
      <button class="primary">"Enter the qualification"</button>
      <button type="button" on.click={router.push("/welders/{welder_id}")}>"Cancel"</button>
    </footer>
  </form>
}

view Choice(label: Str, children: view(), ...select) {
  <div>
    <label>
      {label}
      <select required ...><option value="">"Choose…"</option>children()</select>
    </label>
  </div>
}
