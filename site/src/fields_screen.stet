// The first screen, which lists the society's fields.
import ../../src/fields
import ./layout { Layout }

view FieldsScreen() at "/" in Layout {
  live all_fields = await Server.fields.list()

  <h1>"Fields"</h1>
  <ul class="list">
    for field in @all_fields { <li>{field.name}</li> }
  </ul>
  <button on.click={Server.sign_out("/")}>"Sign out"</button>
}
