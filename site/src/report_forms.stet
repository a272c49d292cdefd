// The forms in which a walker says what they found.
import editing { Draft }
import widgets/toasts
import ../../share/grid { Spot }
import ../../share/survey { Report, Visibility }
import ../../src/corrections
import ../../src/walking
import ./layout { Field }

// `children` are any buttons that follow the form's own.
pub view CheckOffForm(field_id: Text, spot: Spot, children: view()) {
  var draft = Draft<Report>.blank()

  <form
    edits={edit @draft}
    key={spot.name()}
    on.submit={
      await Server.walking.check_off(field_id, spot, form)
      toasts.show("{spot.name()} is checked off. Thank you!", kind: :success)
    }
  >
    <ReportFields report={edit @draft}/>
    <footer>
      <button class="primary">"Check off {spot.name()}"</button>
      children()
    </footer>
  </form>
}

pub view CorrectionForm(field_id: Text, spot: Spot, report: Report, on.close) {
  var draft = Draft.of(report)

  <form
    edits={edit @draft}
    key={spot.name()}
    on.submit={
      await Server.corrections.correct(field_id, spot, form)
      on.close()
    }
  >
    <ReportFields report={edit @draft}/>
    <footer>
      <button class="primary">"Save"</button>
      <button type="button" class="ghost" on.click={on.close()}>"Cancel"</button>
    </footer>
  </form>
}

// Neither the count nor the visibility has a default, since a square could be called empty on one.
view ReportFields(edit report: Draft<Report>) {
  <Field label="Pieces of pottery found" inputmode="numeric" value={edit @report.finds} required/>
  <fieldset class="choices">
    <legend>"Could you see the soil clearly?"</legend>
    <label>
      <input
        type="radio"
        name="visibility"
        value={Visibility.good}
        checked={edit @report.visibility}
      />
      "Yes, clearly"
    </label>
    <label>
      <input
        type="radio"
        name="visibility"
        value={Visibility.poor}
        checked={edit @report.visibility}
      />
      "No, poorly"
    </label>
  </fieldset>
  <Field
    label="Note (optional)"
    placeholder="Two rim sherds, heavy stubble…"
    autocomplete="off"
    value={edit @report.note}
  />
}
