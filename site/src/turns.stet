// Who gets what in a matching, and how well it has gone.
import fields
import locale
import time
import extra/data_table { DataTable }
import ../../src/matching { Preview, Turn }
import ./dates
import ./shortage { Shortage }
import ./wording { nth_choice }

pub view Outcome(preview: Preview, shortage: Shortage) {
  live turns = preview.turns
  live placed = @turns.count(it => it.class is not none)
  live silent = @turns.count(it => it.ranked_count == 0)
  live rows = List.filled_by(@turns.size, i => row_of(i + 1, @turns[i], shortage))

  <dl class="stats">
    <div><dt>"Placed"</dt><dd>"{@placed} of {@turns.size}"</dd></div>
    <div><dt>"Got their first choice"</dt><dd>"{@turns.count(it => it.choice == 1)}"</dd></div>
    <div><dt>{shortage.on_matching}</dt><dd>"{@turns.size - @placed - @silent}"</dd></div>
    <div><dt>"Ranked nothing"</dt><dd>"{@silent}"</dd></div>
    <div><dt>"Places left over"</dt><dd>"{preview.spare_places - @placed}"</dd></div>
  </dl>
  <TurnTable rows={@rows}/>
}

data Row {
  id: Text,
  turn: Int,
  name: Text,
  joined: time.Date,
  class: Text,
  slot: Text,
  result: Text,
  tone: Tone,
}

type Tone = success | plain | warning | danger

Row is fields.Fields

fn row_of(number: Int, turn: Turn, shortage: Shortage) -> Row {
  (result, tone): (Text, Tone) = match turn.choice {
    some(1) => (nth_choice(1), :success)
    some(choice) => (nth_choice(choice), :plain)
    none if turn.ranked_count == 0 => ("Ranked nothing", :warning)
    none => (shortage.on_matching, :danger)
  }

  Row {
    id: turn.member_id,
    turn: number,
    name: turn.name,
    joined: turn.joined,
    class: turn.class.map(it => "{it.slot.name} at {it.branch}") else "",
    slot: turn.class.map(it => dates.briefly(it.slot)) else "",
    result,
    tone,
  }
}

view TurnTable(rows: List<Row>) {
  live columns = [
    data_table.column("turn", "Turn", width: 88),
    data_table.column("name", "Member", cell_class: "card-top"),
    data_table.column("joined", "Member since"),
    data_table.column("class", "Class", filter: true),
    data_table.column("slot", "When", sortable: false),
    data_table.column("result", "Result", filter: true),
  ]
  live table = data_table.table(rows, row => row.id, @columns, default_sort: "turn")

  <DataTable
    table={@table}
    label="Matching"
    empty="Members appear here once their join dates are recorded."
  >
    view cell(row, field) {
      match field {
        "joined" => "{locale.date(row.joined)}"
        "result" => <span class="badge {row.tone.name}">{row.result}</span>
        else => "{@table.cell_text(row, field)}"
      }
    }
  </DataTable>
}
