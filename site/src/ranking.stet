// A member's ranking, which is saved as they change it.
import icons { Icon }
import extra/sortable { Sortable }
import ../../share/ordering
import ../../src/classes { ListedClass }
import ../../src/mine { Ballot }
import ../../src/rankings
import ./dates
import ./timetable { EndedBadge, full_name }

pub view RankingCard(closure_id: Text, ballot: Ballot) {
  live moves = Server.rankings.move.pending.filter(it => it.args.closure_id == closure_id)
  live ranked =
    classes_in_order(ballot, @moves.map(it => (copy it.args.class_id, copy it.args.before)))

  fn move(class_id: Text, before: Text?) { Server.rankings.move(closure_id, class_id, before) }

  <div class="card stack">
    <header>
      <h2>"Your ranking"</h2>
      if not @ranked.is_empty() {
        <span class="status" class.success={@moves.is_empty()} role="status">
          if @moves.is_empty() { "Saved" } else { "Saving…" }
        </span>
      }
    </header>
    if ballot.withdrawn_count > 0 {
      <p class="alert warning">
        "{ballot.withdrawn_count.with_noun("class that you ranked is", "classes that you ranked are")} no longer on offer."
      </p>
    }
    if @ranked.is_empty() {
      <p class="empty">"Add every class that you'd go to. You'll be given at most one of them."</p>
    } else {
      <Sortable
        class="ranking"
        items={@ranked}
        id={class => class.id}
        name={class => full_name(class)}
        label="Your ranking"
        on.move={move(value.id, value.before)}
      >
        view row(class) {
          position = @ranked.find_where(it => it.id == class.id) else 0
          <span class="rank">"{position + 1}"</span>
          <span class="choice">
            <strong>{class.slot.name}</strong>
            <small>"{dates.briefly(class.slot)} · {class.branch}"</small>
            if ballot.ended.has(class.id) { <EndedBadge/> }
          </span>
          if position > 0 and @ranked.get(position - 1) is some(above) {
            <button
              class="ghost icon small"
              aria-label="Move up {full_name(class)}"
              on.click={move(class.id, above.id)}
            >
              <Icon name={icons.arrow_up}/>
            </button>
          }
          <button
            class="ghost icon small"
            aria-label="Drop {full_name(class)}"
            on.click={await Server.rankings.remove(closure_id, class.id)}
          >
            <Icon name={icons.x}/>
          </button>
        }
      </Sortable>
    }
    <p class="private"><Icon name={icons.lock}/>"No other member can see your ranking."</p>
  </div>
}

// `moves` are those that the server hasn't answered yet.
fn classes_in_order(ballot: Ballot, moves: [(Text, Text?)]) -> List<ListedClass> {
  var choices = copy ballot.choices
  for (id, before) in moves { choices = ordering.moved(choices, id, before) }
  choices.filter_map(id => ballot.classes.first_where(it => it.id == id))
}
