// The forms in which a walker says what they found. Each keeps its draft on the device until it's
// saved, since a field may have no signal.
import drafts
import editing { Draft }
import widgets/toasts
import ../../share/grid { Spot }
import ../../share/press { Press }
import ../../share/survey { Report, Visibility }
import ../../src/corrections
import ../../src/walking
import ./giving_back { give_back, keep_report }
import ./layout { LabeledInput }

fn report_draft(spot: Spot) -> Text { "report on {spot.name()}" }

pub view CheckOffForm(field_id: Text, spot: Spot) {
  var draft = Draft<Report>.blank()

  <form
    edits={edit @draft}
    key={spot.name()}
    on.input={keep_report(field_id, spot)}
    on.submit={
      await Server.walking.check_off(field_id, spot, form)
      toasts.show("{spot.name()} is checked off. Thank you!", kind: :success)
    }
  >
    <ReportInputs spot={spot} report={edit @draft}/>
    <drafts.Autosave name={report_draft(spot)}/>
    <footer>
      <button class="primary">"Check off {spot.name()}"</button>
      <button
        type="button"
        class="ghost"
        on.click={await give_back(field_id, spot, report_draft(spot))}
      >
        "Give it back"
      </button>
    </footer>
  </form>
}

pub fn correction_draft(spot: Spot) -> Text { "correction of {spot.name()}" }

pub view CorrectionForm(field_id: Text, spot: Spot, report: Report, on.close) {
  var draft = Draft.of(report)

  <form
    edits={edit @draft}
    key={spot.name()}
    on.submit={
      await Server.corrections.correct(field_id, spot, form, _press: Press())
      on.close()
    }
  >
    <ReportInputs spot={spot} report={edit @draft}/>
    <drafts.Autosave name={correction_draft(spot)}/>
    <footer>
      <button class="primary">"Save"</button>
      <button
        type="button"
        class="ghost"
        on.click={
          form.reset()
          on.close()
        }
      >
        "Cancel"
      </button>
    </footer>
  </form>
}

// Neither the count nor the visibility has a default, since a square could be called empty on one.
// Their labels name the square, because a draft whose form has gone is listed by its labels.
view ReportInputs(spot: Spot, edit report: Draft<Report>) {
  <LabeledInput
    label="Pieces of pottery found in {spot.name()}"
    inputmode="numeric"
    value={edit @report.finds}
    required
  />
  <fieldset class="choices">
    <legend>"Could you see the soil in {spot.name()} clearly?"</legend>
    <label>
      <input
        type="radio"
        name="visibility"
        value={Visibility.good}
        checked={edit @report.visibility}
      />
      "Yes, clearly"
    </label>
    <label>
      <input
        type="radio"
        name="visibility"
        value={Visibility.poor}
        checked={edit @report.visibility}
      />
      "No, poorly"
    </label>
  </fieldset>
  <LabeledInput
    label="Note (optional)"
    placeholder="Two rim sherds, heavy stubble…"
    autocomplete="off"
    value={edit @report.note}
  />
}
