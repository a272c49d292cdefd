// One search of a square, as its panel lists it.
import avatar { Avatar }
import widgets/relative_time { RelativeTime }
import ../../share/survey { Report }
import ../../src/board { Entry }

pub fn outcome(report: Report) -> Text {
  finds = if report.finds == 0 { "Nothing" } else { report.finds.with_noun("find", "finds") }
  "{finds}, in {report.visibility.name} visibility"
}

pub view EntryRow(entry: Entry) {
  <li>
    <Avatar name={entry.walker}/>
    <div>
      <p class="outcome">{outcome(entry.report)}</p>
      if not entry.report.note.is_blank() { <p class="typed">{entry.report.note}</p> }
      <small>"{entry.walker}, " <RelativeTime at={entry.at} is_past={true}/></small>
    </div>
  </li>
}
