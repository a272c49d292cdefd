// How finds are sorted by their age.
import ./survey { Finds }

// How many of a search's finds have been sorted as each kind. The first four are periods.
pub data Counts {
  prehistoric: Finds = 0,
  roman: Finds = 0,
  medieval: Finds = 0,
  later: Finds = 0,
  undatable: Finds = 0,
}

pub fn Counts.total(self) -> Int { @prehistoric + @roman + @medieval + @later + @undatable }

// What an organizer made of a search's finds, and when.
pub data Sorting { counts: Counts, sorter_id: Text, at: Moment }

// What a search had when the form for sorting it was opened.
pub data Tray { finds: Finds, sorting: Sorting? }

pub fn Tray.counts(self) -> Counts { @sorting?.counts else Counts {} }

pub fn Tray.unsorted(self) -> Int { @finds - @counts().total() }
