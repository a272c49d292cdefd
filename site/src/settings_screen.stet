// Where an organizer renames a field, gives it its shape, says what it's looking for, and closes or
// deletes it.
import editing { Draft }
import router
import widgets/dialog
import widgets/toasts
import ../../share/grid { Spot }
import ../../share/press { Press }
import ../../src/board { Board, Tile }
import ../../src/fields
import ./field_forms { DetailsInputs }
import ./field_layout { FieldLayout }
import ./field_map { FieldMap }
import ./focus_switch { FocusSwitch }
import ./tiles { tile_at }

view SettingsScreen(id: Text) at "/fields/{id}/settings" in FieldLayout {
  live field = await Server.board.of_field(id)
  live with_all_finds = @field.tiles.map(tile => Tile { ..tile, in_period: none })

  // Each waits for the one before, so that a second press undoes the first on a slow network too.
  action toggle_left_out(spot: Spot) {
    queue if running

    tile = tile_at(@field, spot) else return
    await Server.fields.set_left_out(id, spot, not tile.ground.is_left_out, Press())
  }

  if not @field.may_organize {
    <p class="empty">"Only an organizer can change a field."</p>
    return
  }

  <title>"Settings of {@field.details.name}"</title>
  <div class="map-and-panel">
    <div class="stack">
      <p class="muted">
        "Press a square to leave it out of the survey, as for a pond or the far side of a hedge. Press it again to bring it back."
      </p>
      <FieldMap
        layout={@field.grid}
        tiles={@with_all_finds}
        ignores_double_clicks={true}
        on.pick={toggle_left_out(value)}
      />
    </div>
    <aside class="stack">
      <DetailsForm field={@field}/>
      <LookingFor field={@field}/>
      <Season field={@field}/>
    </aside>
  </div>
}

view DetailsForm(field: Board) {
  var draft = Draft.of(field.details)

  <form
    class="card"
    edits={edit @draft}
    key={field.id}
    on.submit={
      await Server.fields.describe(field.id, form, _press: Press())
      toasts.show("Saved.", kind: :success)
    }
  >
    <DetailsInputs details={edit @draft}/>
    <footer><button class="primary">"Save"</button></footer>
  </form>
}

view LookingFor(field: Board) {
  <section class="card stack">
    <h2>"Looking for"</h2>
    <p class="muted">
      "Everyone's map opens on this, and so do the second looks. Walkers are offered squares by it."
    </p>
    <FocusSwitch
      label="Looking for"
      chosen={field.looking_for}
      on.choose={
        await Server.fields.set_looking_for(field.id, value, Press())
        toasts.show("Saved.", kind: :success)
      }
    />
  </section>
}

view Season(field: Board) {
  fn delete() {
    is_sure = await dialog.confirm(
      "Delete {field.details.name}?",
      detail: "Anyone whose claim has run out will no longer be able to check it off.",
      accept: "Delete",
      is_destructive: true,
    )
    if not is_sure { return }
    await Server.fields.delete(field.id)
    router.push("/")
  }

  <section class="card stack">
    <h2>
      if field.is_open { "Open for walking" } else { "Closed for walking" }
    </h2>
    <p class="muted">
      "Close the field once it's sown. That stops new claims, and those who hold a square can still check it off."
    </p>
    <div class="row">
      <button on.click={await Server.fields.set_open(field.id, not field.is_open, Press())}>
        if field.is_open { "Close the field" } else { "Open the field" }
      </button>
      if field.tiles.all(tile => tile.entries.is_empty()) {
        <button class="ghost danger" on.click={await delete()}>"Delete the field"</button>
      }
    </div>
  </section>
}
