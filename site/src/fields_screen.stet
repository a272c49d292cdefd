// The first screen, which lists the society's fields.
import ../../src/fields
import ./layout { Shell }

view FieldsScreen() at "/" in Shell {
  live all_fields = await Server.fields.list()

  <main class="flow">
    <h1>"Fields"</h1>
    <ul class="list">
      for field in @all_fields { <li><a href="/fields/{field.id}">{field.name}</a></li> }
    </ul>
  </main>
}
