// The screen on which an organizer lays out a new field, and the inputs that it shares with the
// settings.
import editing { Draft }
import router
import ../../share/grid { Grid }
import ../../share/survey { FieldDetails, Ground }
import ../../src/account
import ../../src/fields { Plan }
import ./ground { Thumbnail }
import ./layout { LabeledInput, Shell }

const usual_grid = Grid { columns: 10, rows: 8, meters: 20 }

const unwalked = Ground {
  focus: :all_finds,
  status: :unwalked,
  finds: 0,
  clear_looks: 0,
  is_left_out: false,
}

view NewFieldScreen() at "/new-field" in Shell {
  live me = await Server.account.me()
  var draft = Draft<Plan>.blank().preset((edit plan) => plan.grid.set(usual_grid))

  if @me.role is not :organizer {
    <main class="flow"><p class="empty">"Only an organizer can lay out a field."</p></main>
    return
  }

  <title>"Lay out a field"</title>
  <main class="flow">
    <h1>"Lay out a field"</h1>
    <div class="columns">
      <form
        class="card"
        edits={edit @draft}
        key={1}
        on.submit={
          id = await Server.fields.add(form)
          router.push("/fields/{id}")
        }
      >
        <DetailsInputs details={edit @draft.details}/>
        <div class="grid-inputs">
          <LabeledInput label="Columns" type="number" value={edit @draft.grid.columns} required/>
          <LabeledInput label="Rows" type="number" value={edit @draft.grid.rows} required/>
          <LabeledInput
            label="Square size (m)"
            type="number"
            value={edit @draft.grid.meters}
            required
          />
        </div>
        <small class="muted">
          "The grid can't be changed later. If the field isn't a rectangle, cover all of it, and then leave squares out in its settings."
        </small>
        <footer>
          <button class="primary">"Lay it out"</button>
          <button type="button" class="ghost" on.click={router.push("/")}>"Cancel"</button>
        </footer>
      </form>
      <div class="stack preview">
        if @draft.grid.value() is some(layout) { <Preview layout={layout}/> }
      </div>
    </div>
  </main>
}

view Preview(layout: Grid) {
  live last = layout.spots().last()?.name() else ""

  <Thumbnail layout={layout} grounds={List.filled(layout.columns * layout.rows, unwalked)}/>
  <p class="muted">
    "{(layout.columns * layout.rows).with_noun("square", "squares")}, from A1 to {@last}, covering {layout.columns * layout.meters} m by {layout.rows * layout.meters} m"
  </p>
}

pub view DetailsInputs(edit details: Draft<FieldDetails>) {
  <LabeledInput label="Name" value={edit @details.name} required autocomplete="off"/>
  <div>
    <label>
      "Directions for walkers"
      <textarea
        rows="3"
        placeholder="Where to park, where A1 is pegged, and what the farmer asks of us"
        value={edit @details.directions}
      ></textarea>
    </label>
  </div>
}
