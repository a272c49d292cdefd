// The organizers' list of squares that are worth a second look, best first.
import fields
import icons { Icon }
import locale
import router
import extra/data_table
import ../../share/grid { Spot }
import ../../share/survey { Focus }
import ../../src/board { Board, Tile }
import ../../src/second_looks { SecondLook }
import ./field_layout { FieldLayout }
import ./focus_switch { ViewSwitch }
import ./ground
import ./hand_menu { HandMenu }
import ./tiles { tile_at }

data RankedSquare {
  rank: Int,
  spot: Spot,
  square: Text,
  why: Text,
  finds_around: Int,
  searched_by: Text,
}

RankedSquare is fields.Fields

fn RankedSquare.new(rank: Int, look: SecondLook, tile: Tile) -> RankedSquare {
  searchers = tile.entries.filter(entry => not entry.is_struck_out).map(entry => copy entry.walker)
  RankedSquare {
    rank,
    spot: look.spot,
    square: look.spot.name(),
    why: ground.doubt(ground.in_view(tile)),
    finds_around: look.finds_around,
    searched_by: locale.list(searchers),
  }
}

view SecondLooksScreen(
  id: Text,
  show: Focus? = none,
) at "/fields/{id}/second-looks" in FieldLayout {
  live field = await Server.board.of_field(id, show)
  live looks = await Server.second_looks.list(id, show)
  live ranking = ranking_of(@field, @looks)
  live columns = [
    data_table.column("rank", "No.", sortable: false, cell_class: "wide-only"),
    data_table.column("square", "Square", sortable: false, cell_class: "card-top"),
    data_table.column(
      "finds_around",
      "{ground.finds_heading(@field.focus)} around it",
      sortable: false,
    ),
    data_table.column("why", "Why", sortable: false),
    data_table.column("searched_by", "Searched by", sortable: false, cell_class: "wrap"),
    data_table.column("walker", "Next walker", cell_class: "card-top next-walker", has_data: false),
  ]
  live table = data_table.table(@ranking, ranked => ranked.square, @columns)

  <title>"Second looks in {@field.details.name}"</title>
  <ViewSwitch chosen={@field.focus}/>
  if @ranking.is_empty() {
    <div class="empty">
      <Icon name={icons.eye}/>
      <h2>
        "Nothing needs a second look"
        if @field.focus is not :all_finds { " for {ground.finds_noun(@field.focus)}" }
      </h2>
      <p>"A square is listed here when it has been searched, but not well enough to be sure of."</p>
    </div>
  } else {
    <p class="muted">
      "Doubtful squares come first, starting with those that have the most {ground.finds_noun(@field.focus)} in the eight squares around them."
    </p>
    <data_table.Table table={@table} label="Second looks" class="second-looks">
      view cell(ranked, column) {
        match column {
          "square" => {
            <a
              class="row square-link"
              href={router.with_current_query("/fields/{id}?square={ranked.square}")}
            >
              <Surroundings field={@field} middle={ranked.spot}/>
              <b>{ranked.square}</b>
            </a>
          }
          "walker" => <NextWalker field={@field} spot={ranked.spot}/>
          else => "{@table.cell_text(ranked, column)}"
        }
      }
    </data_table.Table>
    <data_table.Footer table={@table}/>
  }
}

fn ranking_of(field: Board, looks: [SecondLook]) -> List<RankedSquare> {
  var ranking = List<RankedSquare>()
  for index, look in looks {
    if tile_at(field, look.spot) is some(tile) { ranking.push(RankedSquare(index + 1, look, tile)) }
  }

  ranking
}

// A square among its neighbors, which shows why it has its place in the list.
view Surroundings(field: Board, middle: Spot) {
  <span class="surroundings" aria-hidden="true">
    for row in middle.row - 1..=middle.row + 1 {
      for column in middle.column - 1..=middle.column + 1 {
        if field.grid.spot_at(row, column) is some(spot) and tile_at(field, spot) is some(tile) {
          <i class={ground.pattern(ground.in_view(tile))}></i>
        } else {
          <i></i>
        }
      }
    }
  </span>
}

view NextWalker(field: Board, spot: Spot) {
  tile = tile_at(field, spot) else return

  if tile.held is some(held) and not held.has_run_out {
    "{held.walker} has it"
  } else if field.is_open {
    <HandMenu field_id={field.id} tile={tile}/>
  }
}
