// Which classes were most wanted, against the places that each has.
import fields
import extra/data_table
import ../../src/demand { Demand }
import ./closure_layout { ClosureLayout }
import ./dates

data Row { id: Text, name: Text, where_and_when: Text, first: Int, ranked: Int, places: Int }

Row is fields.Fields

fn row_of(demand: Demand) -> Row {
  class = demand.class
  Row {
    id: class.id,
    name: class.slot.name,
    where_and_when: "{dates.briefly(class.slot)} · {class.branch}",
    first: demand.first_choice_of,
    ranked: demand.ranked_by,
    places: class.offer.places,
  }
}

view DemandScreen(id: Text) at "/closures/{id}/demand" in ClosureLayout {
  live demands = await Server.demand.most_wanted(id)
  live rows = @demands.map(row_of)
  live scale = @rows.map(row => max(row.ranked, row.places)).max() else 1
  live columns = [
    data_table.column("name", "Class"),
    data_table.column("bar", "Demand", has_data: false),
    data_table.column("first", "First choice"),
    data_table.column("ranked", "Ranked at all"),
    data_table.column("places", "Places"),
  ]
  live table = data_table.table(@rows, row => row.id, @columns)

  <div class="row">
    <hgroup>
      <h2>"Most wanted"</h2>
      <p>
        "Totals of everyone's rankings. A bar that passes its line has more takers than places."
      </p>
    </hgroup>
    <ul class="legend end" aria-hidden="true">
      <li><span class="first"></span>"First choice"</li>
      <li><span class="ranked"></span>"Lower choice"</li>
      <li><span class="limit"></span>"Places"</li>
    </ul>
  </div>
  <data_table.Table table={@table} label="Most wanted" empty="No classes have been listed yet.">
    view cell(row, field) {
      match field {
        "name" => <span class="class">
          <strong>{row.name}</strong><small>{row.where_and_when}</small>
        </span>
        "bar" => <Bar row={row} scale={@scale}/>
        else => "{@table.cell_text(row, field)}"
      }
    }
  </data_table.Table>
  if @table.page_count > 1 { <data_table.Footer table={@table}/> }
}

// `scale` is the count that would fill the bar. The figures are in the next cells.
view Bar(row: Row, scale: Int) {
  <span class="bar" aria-hidden="true">
    <span class="ranked" style.width="{row.ranked * 100 / scale}%"></span>
    <span class="first" style.width="{row.first * 100 / scale}%"></span>
    <span class="limit" style.left="{row.places * 100 / scale}%"></span>
  </span>
}
