// One search of a square, as its panel lists it.
import avatar { Avatar }
import calls
import drafts
import icons { Icon }
import locale
import widgets/relative_time { RelativeTime }
import ../../share/grid { Spot }
import ../../share/press { Press }
import ../../share/survey { Report }
import ../../src/board { Entry }
import ../../src/corrections
import ./report_forms { CorrectionForm, correction_draft }
import ./sortings { Breakdown, SortButton, SortingDialog }

pub fn outcome(report: Report) -> Text {
  finds = if report.finds == 0 { "Nothing" } else { report.finds.with_noun("find", "finds") }
  "{finds}, in {report.visibility.name} visibility"
}

pub view EntryRow(field_id: Text, spot: Spot, entry: Entry, may_organize: Bool) {
  live may_correct = entry.is_mine and not entry.is_struck_out
  var is_correcting = @may_correct and drafts.exists(correction_draft(spot))
  var is_sorting = false

  <li tabindex="-1" class.struck-out={entry.is_struck_out}>
    if @is_correcting {
      <CorrectionForm
        field_id={field_id}
        spot={spot}
        report={entry.report}
        on.close={@is_correcting = false}
      />
    } else {
      <Avatar name={entry.walker}/>
      <div>
        <p class="outcome">{outcome(entry.report)}</p>
        if not entry.report.note.is_blank() {
          <p class="typed">{entry.report.note}</p>
        }
        <small>"{entry.walker}, " <RelativeTime at={entry.at} is_past={true}/></small>
        <div class="sorted"><Breakdown entry={entry}/></div>
        <div class="row entry-actions">
          if entry.corrected is not none { <span class="badge">"Corrected"</span> }
          if entry.is_struck_out { <span class="badge">"Struck out"</span> }
          if @may_correct {
            <button class="link" on.click={@is_correcting = true}>"Correct"</button>
          }
          if may_organize and sortings.can_be_sorted(entry) {
            <SortButton spot={spot} entry={entry} on.click={@is_sorting = true}/>
          }
          if may_organize {
            <StrikeButton field_id={field_id} spot={spot} entry={entry}/>
          }
        </div>
        if entry.corrected is some(corrected) {
          <History
            field_id={field_id}
            spot={spot}
            walker_id={entry.walker_id}
            corrected_at={corrected.at}
          />
        }
      </div>
    }
    if @is_sorting {
      <SortingDialog field_id={field_id} spot={spot} entry={entry} on.close={@is_sorting = false}/>
    }
  </li>
}

// What a corrected search used to say, which is fetched when it's opened.
pub view History(field_id: Text, spot: Spot, walker_id: Text, corrected_at: Moment) {
  var is_open = false

  <div class="history">
    <button class="link" aria-expanded={@is_open} on.click={@is_open = not @is_open}>
      "Earlier reports"
      <Icon name={if @is_open { icons.chevron_up } else { icons.chevron_down }}/>
    </button>
    if @is_open {
      <EarlierReports field_id={field_id} spot={spot} walker_id={walker_id}/>
      <small>"Last corrected {locale.date_time(corrected_at)}"</small>
    }
  </div>
}

view EarlierReports(field_id: Text, spot: Spot, walker_id: Text) {
  live earlier = Server.board.earlier_reports(field_id, spot, walker_id)

  <ol>
    for index, saved in (@earlier else []) key index {
      <li>
        <p>{outcome(saved.report)}</p>
        if not saved.report.note.is_blank() { <p class="typed">{saved.report.note}</p> }
        <small>{locale.date_time(saved.at)}</small>
      </li>
    }
  </ol>
}

// This doesn't ask first, since the same button undoes it.
view StrikeButton(field_id: Text, spot: Spot, entry: Entry) {
  live decision = calls.deciding_on(entry.report)
  live verb = if entry.is_struck_out { "Restore" } else { "Strike out" }

  <button
    class="link"
    aria-label="{@verb} {entry.walker}'s search"
    on.click={
      await Server.corrections.set_struck_out(
        field_id,
        spot,
        entry.walker_id,
        @decision.seen,
        not entry.is_struck_out,
        Press(),
      )
    }
  >
    {@verb}
  </button>
}
