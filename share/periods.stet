// How finds are sorted by their age.
import ./survey { Finds }

// What a find can be sorted as, in the order that they're shown. The first four are periods.
pub table Kind | label: Str {
  prehistoric  | "Prehistoric"
  roman        | "Roman"
  medieval     | "Medieval"
  later        | "Later"
  undatable    | "Undatable"
}

// How many of a search's finds have been sorted as each kind.
pub data Counts {
  prehistoric: Finds = 0,
  roman: Finds = 0,
  medieval: Finds = 0,
  later: Finds = 0,
  undatable: Finds = 0,
}

pub fn Counts.sorted_as(self, kind: Kind) -> edit Finds {
  match kind {
    :prehistoric => @prehistoric
    :roman => @roman
    :medieval => @medieval
    :later => @later
    :undatable => @undatable
  }
}

pub fn Counts.total(self) -> Int { @prehistoric + @roman + @medieval + @later + @undatable }

// What an organizer made of a search's finds, and when.
pub data Sorting { counts: Counts, sorter_id: Text, at: Moment }

// A search's finds, and how they've been sorted. The form for sorting sends back the one that it
// was opened on.
pub data Tray { finds: Finds, sorting: Sorting? }

pub fn Tray.counts(self) -> Counts { @sorting?.counts else Counts {} }

pub fn Tray.unsorted(self) -> Int { @finds - @counts().total() }
