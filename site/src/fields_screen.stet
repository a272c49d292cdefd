// The first screen, which lists the society's fields.
import ../../src/account
import ../../src/fields
import ./layout { Shell }

view FieldsScreen() at "/" in Shell {
  live all_fields = await Server.fields.list()
  live me = await Server.account.me()

  <main class="flow">
    <header>
      <h1>"Fields"</h1>
      if @me.role is :organizer {
        <a class="button primary" href="/new-field">"Lay out a field"</a>
      }
    </header>
    <ul class="list">
      for field in @all_fields { <li><a href="/fields/{field.id}">{field.name}</a></li> }
    </ul>
  </main>
}
