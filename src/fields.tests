import test_tabs { css }
import server/scenarios { TestClient, anonymous }
import ../share/grid { Columns, Rows }
import ../share/survey { FieldName }
import ./account { joined, signed_in }
import ./main { play }
import ./people { invited }

// Returns the new field's id.
pub fn add_field(
  organizer: TestClient,
  name: FieldName = "Long Acre",
  columns: Columns = 4,
  rows: Rows = 3,
) -> Text {
  details = FieldDetails { name, directions: "" }
  organizer.send(Server.fields.add(details, Grid { columns, rows, meters: 20 }))
}

test "a walker sees the fields, newest first" with scenarios, test_tabs {
  play(() => {
    organizer = signed_in("organizer")
    _ = add_field(organizer, "Long Acre")
    _ = add_field(organizer, "Mill Piece")
    expect invited("Ann").0.open_tab("/").texts(css("li")) == ["Mill Piece", "Long Acre"]
  })
}

test "only an organizer adds a field, and only those who were let in see it" with scenarios {
  play(() => {
    expect add_field(invited("Ann").0) fails e and e.message == "Only an organizer can do that."
    expect joined("mal").send(Server.fields.list()) fails e and e.code == "waiting"
    expect anonymous().send(Server.fields.list()) fails e and e.kind is :signed_out
  })
}
