// Where an adviser finds items, and applies an agreement to them. The results don't follow other
// people's changes, so what's sent is what the adviser ticked, and the server says what has
// changed.
import fields
import icons { Icon }
import extra/data_table
import widgets/toasts
import ../../share/details { ItemDetails }
import ../../src/agreements { Candidate, Candidates }
import ./layout { TwoLines }

// A table sorts by these fields. `position` is in the search's results.
data Line {
  id: Text,
  position: Int,
  title: Text,
  medium: Text,
  holder: Text,
  film: Text,
  student: Text,
}

Line is fields.Fields

// The id has the item's wording, so one that's edited into another work loses its tick.
fn Line.new(position: Int, candidate: Candidate) -> Line {
  Candidate { item, film_title, student } = candidate
  ItemDetails { medium, title, holder, usage } = item.details
  Line {
    id: "{item.film_id}/{item.number}/{medium.name}/{title}/{holder}/{usage}",
    position,
    title,
    medium: medium.label,
    holder,
    film: film_title,
    student,
  }
}

// `shown_revision` is that of the terms on the screen, which may be behind the search's.
pub view ItemSearch(id: Text, shown_revision: Int) {
  var searched = ""
  var results: Candidates? = none
  live found = @results?.found else []
  live lines = List.filled_by(@found.size, i => Line(i, @found[i]))
  live columns = [
    data_table.column("title", "Item", cell_class: "wrap"),
    data_table.column("holder", "Held by", cell_class: "wrap"),
    data_table.column("film", "Film", cell_class: "wrap"),
  ]
  live table =
    data_table.table(@lines, line => line.id, @columns, is_paged: false, selectable: true)
  live ticked = @table.selected_rows().size

  fn search(text: Text) {
    @results = await Server.agreements.search(id, text)
    @searched = text
  }

  fn apply() {
    seen = @results else return
    chosen = @table.selected_rows().map(line => copy seen.found[line.position].item)
    revision = min(seen.revision, shown_revision)
    await Server.agreements.apply(id, revision, chosen) catch refusal {
      if refusal.code == "changed_elsewhere" { await search(@searched) }
      fail refusal
    }

    toasts.show("Applied to {chosen.size.with_noun("item", "items")}.", kind: :success)
    @table.clear_selection()
    await search(@searched)
  }

  <section class="candidates">
    <h2>"Apply it to items"</h2>
    <form
      class="search-form"
      role="search"
      on.submit={
        await search(form)
        @table.clear_selection()
      }
    >
      <label>
        "Part of an item's title, its holder or its film's title"
        <input type="search" name="text" autocomplete="off"/>
      </label>
      <button><Icon name={icons.search}/>"Find items"</button>
    </form>
    if @results is some(results) {
      if results.has_more {
        <p class="alert warning">
          "There are more than these {@found.size}. Narrow the search, or apply it to these to see the next."
        </p>
      }
      <data_table.Table
        table={@table}
        label="Items found"
        empty="No item that lacks this agreement matches."
        style.max-height="60vh"
      >
        view cell(line, field) {
          match field {
            "title" => <TwoLines first={line.title} second={line.medium}/>
            "film" => <TwoLines first={line.film} second={line.student}/>
            else => "{line.holder}"
          }
        }
      </data_table.Table>
      <form on.submit={await apply()}>
        <div>
          <button class="primary" disabled={@ticked == 0}>
            "Apply to {@ticked.with_noun("item", "items")}"
          </button>
        </div>
      </form>
    }
  </section>
}
