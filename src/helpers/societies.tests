// What a scene begins with: the same people and field, with more or less of it walked.
import server/scenarios { TestClient }
import ../../share/periods { Counts }
import ./accounts { invited, signed_in }
import ./fieldwork { add_field, claim_it, sort_as, walk }

// Most scenes begin with these: an organizer, two walkers and the id of a field from A1 to D3.
pub data Society { organizer: TestClient, ann: TestClient, bo: TestClient, acre: Text }

pub fn society() -> Society {
  organizer = signed_in("organizer")
  acre = add_field(organizer)
  Society { organizer, ann: invited("Ann").0, bo: invited("Bo").0, acre }
}

// Walks the society's field until it looks like this, where a number is a count of finds:
//
//        A                B                 C        D
//     1  4 + 3            one clear look    empty    held by Bo
//     2  no clear look    2, seen poorly    -        -
//     3  -                -                 12       no clear look
pub fn half_walked() -> Society {
  everyone = society()
  Society { ann, bo, acre, .. } = everyone
  walk(ann, acre, "A1", 4, :good)
  walk(bo, acre, "A1", 3, :poor)
  walk(ann, acre, "B1", 0, :good)
  walk(ann, acre, "C1", 0, :good)
  walk(bo, acre, "C1", 0, :good)
  claim_it(bo, acre, "D1")
  walk(bo, acre, "A2", 0, :poor)
  walk(bo, acre, "B2", 2, :poor)
  walk(ann, acre, "C3", 12, :good)
  walk(ann, acre, "D3", 0, :poor)
  everyone
}

// Walks the society's field, and sorts the finds in brackets:
//
//        A                           B            C          D
//     1  Ann 6 (4 Roman, 2 Later),   Ann 0, poor  Bo 0, poor Ann 20 (20 Later)
//        Bo 2 (1 Roman)
//     2  Ann 3 (2 Later,             Bo 2, poor   -          Ann 0, Bo 0
//        1 Undatable), Bo 0
//     3  Bo 1, poor (1 Roman)        -            -          -
pub fn part_sorted() -> Society {
  everyone = society()
  Society { organizer, ann, bo, acre } = everyone
  walk(ann, acre, "A1", 6, :good)
  walk(bo, acre, "A1", 2, :good)
  walk(ann, acre, "B1", 0, :poor)
  walk(bo, acre, "C1", 0, :poor)
  walk(ann, acre, "D1", 20, :good)
  walk(ann, acre, "A2", 3, :good)
  walk(bo, acre, "A2", 0, :good)
  walk(bo, acre, "B2", 2, :poor)
  walk(ann, acre, "D2", 0, :good)
  walk(bo, acre, "D2", 0, :good)
  walk(bo, acre, "A3", 1, :poor)
  sort_as(organizer, acre, "A1", "Ann", Counts { roman: 4, later: 2 })
  sort_as(organizer, acre, "A1", "Bo", Counts { roman: 1 })
  sort_as(organizer, acre, "D1", "Ann", Counts { later: 20 })
  sort_as(organizer, acre, "A2", "Ann", Counts { later: 2, undatable: 1 })
  sort_as(organizer, acre, "A3", "Bo", Counts { roman: 1 })
  everyone
}
