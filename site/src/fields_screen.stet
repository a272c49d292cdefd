// The first screen, which has a card for each of the society's fields.
import icons { Icon }
import ../../src/account
import ../../src/fields { FieldSummary }
import ./ground { Thumbnail }
import ./layout { RunOutBadge, Shell }

view FieldsScreen() at "/" in Shell {
  live all_fields = await Server.fields.list()
  live me = await Server.account.me()
  live is_organizer = @me.role is :organizer

  <main class="flow">
    <header>
      <h1>"Fields"</h1>
      if @is_organizer {
        <a class="button primary" href="/new-field">"Lay out a field"</a>
      }
    </header>
    <Reminders all_fields={@all_fields}/>
    if @all_fields.is_empty() {
      <div class="empty">
        <Icon name={icons.tractor}/>
        <h2>"No fields yet"</h2>
        if @is_organizer {
          <p>"Lay one out as a grid of squares, and your walkers can start claiming them."</p>
        } else {
          <p>"When an organizer has laid one out, it will appear here."</p>
        }
      </div>
    }
    <ul class="field-cards">
      for field in @all_fields { <li><FieldCard field={field}/></li> }
    </ul>
  </main>
}

view Reminders(all_fields: List<FieldSummary>) {
  if all_fields.all(field => field.my_spots.is_empty()) { return }

  <div class="aside-note mine reminders">
    <b>"Yours to check off"</b>
    for field in all_fields {
      for spot in field.my_spots key spot {
        <span>
          <a href="/fields/{field.id}?square={spot.name()}">"{spot.name()} in {field.name}"</a>
          if field.run_out_spots.has(spot) { " " <RunOutBadge/> }
        </span>
      }
    }
  </div>
}

view FieldCard(field: FieldSummary) {
  <a class="card field-card" href="/fields/{field.id}">
    <span class="picture"><Thumbnail layout={field.grid} grounds={field.grounds}/></span>
    <span class="row">
      <h2>{field.name}</h2>
      if not field.is_open { <span class="badge">"Closed"</span> }
    </span>
    <small class="muted">{ground.progress(field.grounds, :all_finds)}</small>
  </a>
}
