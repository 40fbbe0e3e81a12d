// The adviser's first screen.
import fields
import time { Date }
import extra/data_table
import widgets/tabs
import ../../share/status { Status }
import ../../src/desk { Chase, Desk, DeskEntry }
import ./item_list { ItemHeading }
import ./layout { TwoLines }
import ./permission_forms { RecordButton }
import ./ready_forms { ClearAllButton }
import ./screening_list { GapCount, StatusBadge }
import ./wording

pub table Tray | label: Str {
  to_decide    | "To decide"
  to_chase     | "To chase"
  settled      | "Settled"
}

pub view DeskView(desk: Desk, edit tray: Tray) {
  live undecided = desk.entries.filter(it => it.screening.status.needs_decision())
  live settled = desk.entries.filter(it => not it.screening.status.needs_decision())
  live ready = @undecided.count(it => it.ready is not none)
  live held_up = @undecided.count(it => it.screening.gap_count > 0)

  <title>"Rights desk"</title>
  <header>
    <hgroup>
      <h1>"Rights desk"</h1><p>"Every screening that's still to come, soonest first."</p>
    </hgroup>
  </header>
  <dl class="stats">
    <div><dt>"Ready to clear"</dt><dd>"{@ready}"</dd></div>
    <div><dt>"Held up by gaps"</dt><dd>"{@held_up}"</dd></div>
    <div><dt>"Items to chase"</dt><dd>"{desk.chases.size}"</dd></div>
    <div><dt>"Cleared"</dt><dd>"{@settled.count(it => it.screening.status is :cleared)}"</dd></div>
  </dl>
  <tabs.Tabs
    id="trays"
    aria-label="Trays"
    items={Tray.all}
    selected={@tray}
    on.select={@tray = value}
  >
    view label(shown) { {shown.label} }
  </tabs.Tabs>
  <tabs.Panel id="trays" class="stack">
    match @tray {
      :to_decide => <ScreeningTable entries={@undecided} empty="No request is waiting for you.">
        <ClearAllButton entries={@undecided}/>
      </ScreeningTable>
      :to_chase => <ChaseList chases={desk.chases}/>
      :settled => <ScreeningTable entries={@settled} empty="Nothing to come has been settled."/>
    }
  </tabs.Panel>
}

// A table sorts and searches by these fields.
data Line {
  film_id: Text,
  number: Int,
  event: Text,
  film: Text,
  student: Text,
  country: Text,
  showing: Text,
  first_day: Date,
  last_day: Date,
  gaps: Int,
  status: Status,
}

Line is fields.Fields

fn Line.new(entry: DeskEntry) -> Line {
  screening = entry.screening
  Line {
    film_id: screening.film_id,
    number: screening.number,
    event: screening.event,
    film: entry.film_title,
    student: entry.student,
    country: screening.occasion.territory.label,
    showing: screening.occasion.showing.label,
    first_day: screening.occasion.first_day,
    last_day: screening.occasion.last_day,
    gaps: screening.gap_count,
    status: screening.status,
  }
}

// `children` go beside the search.
view ScreeningTable(entries: List<DeskEntry>, empty: Str, children: view() = view() {}) {
  live columns = [
    data_table.column("event", "Event", cell_class: "wrap"),
    data_table.column("film", "Film", cell_class: "wrap", also_shows: ["student"]),
    data_table.column("country", "Where", also_shows: ["showing"]),
    data_table.column("first_day", "When"),
    data_table.column("gaps", "Check", searchable: false),
    data_table.column("status", "Status", cell_class: "card-top"),
  ]
  live lines = entries.map(entry => Line(entry))
  live table =
    data_table.table(@lines, it => "{it.film_id}/{it.number}", @columns, default_sort: "first_day")

  <div class="row table-tools"><data_table.Search table={@table}/>children()</div>
  <data_table.Table table={@table} label="Screenings" empty={empty}>
    view cell(line, field) {
      match field {
        "event" => <a class="row-link" href="/films/{line.film_id}/screenings/{line.number}">
          {line.event}
        </a>
        "film" => <TwoLines first={line.film} second={line.student}/>
        "country" => <TwoLines first={line.country} second={line.showing}/>
        "first_day" => "{wording.days(line.first_day, line.last_day)}"
        "gaps" => <GapCount count={line.gaps}/>
        else => <StatusBadge status={line.status} is_over={false}/>
      }
    }
  </data_table.Table>
  <data_table.Footer table={@table}/>
}

view ChaseList(chases: List<Chase>) {
  if chases.is_empty() {
    <p class="empty">"No request is held up by a missing permission."</p>
  }
  for chase in chases key "{chase.item.film_id}/{chase.item.number}" {
    <article class="card item">
      <ItemHeading details={chase.item.details}>
        if chase.item.is_cut { <span class="badge">"Cut"</span> }
        <RecordButton item={chase.item}/>
      </ItemHeading>
      <div class="permission">
        <h4>"Needed for " <a href="/films/{chase.item.film_id}">{chase.film_title}</a></h4>
        for need in chase.needs {
          <p class="need">
            <a href="/films/{chase.item.film_id}/screenings/{need.number}">{need.event}</a>
            <span class="muted">" · {wording.occasion(need.occasion)}"</span>
          </p>
        }
        if chase.later_needs > 0 {
          <p class="muted">
            "And {chase.later_needs.with_noun("later request", "later requests")}"
          </p>
        }
      </div>
    </article>
  }
}
