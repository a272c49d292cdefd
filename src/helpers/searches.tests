// Searches and squares as plain values, for the tests that need no server.
import ../../share/periods { Counts, Sorting }
import ../../share/survey { Finds, Report, Visibility }
import ../square { Search, Square }

pub fn search(finds: Finds, visibility: Visibility) -> Search {
  Search { report: Report { finds, visibility, note: "" }, at: Moment.epoch() }
}

pub fn struck_out(finds: Finds, visibility: Visibility) -> Search {
  Search { ..search(finds, visibility), is_struck_out: true }
}

pub fn sorted(finds: Finds, visibility: Visibility, counts: Counts) -> Search {
  Search {
    ..search(finds, visibility),
    sorting: Sorting { counts, sorter_id: "olive", at: Moment.epoch() },
  }
}

// The searches are by walkers whose ids are "1", "2" and so on.
pub fn searched(searches: [Search]) -> Square {
  var by_walker = Map<Text, Search>()
  for index, one in searches { by_walker["{index + 1}"] = one }
  Square { searches: by_walker }
}
