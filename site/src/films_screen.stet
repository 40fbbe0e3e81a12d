// Every film that the user may see, as a table. Advisers have a link to it.
import fields
import extra/data_table
import ../../src/films
import ./layout { Shell }

// A table sorts and searches by these fields.
data Line {
  id: Text,
  title: Text,
  student: Text,
  items: Int,
  without_permission: Int,
  upcoming: Int,
}

Line is fields.Fields

view FilmsScreen() at "/films" in Shell {
  live listed = await Server.films.list()
  live lines = @listed.map(film => Line {
    id: film.id,
    title: film.title,
    student: film.student,
    items: film.counts.items,
    without_permission: film.counts.without_permission,
    upcoming: film.counts.upcoming,
  })

  live columns = [
    data_table.column("title", "Film", cell_class: "wrap"),
    data_table.column("student", "Student"),
    data_table.column("items", "Borrowed items"),
    data_table.column("without_permission", "With no permission"),
    data_table.column("upcoming", "Screenings to come"),
  ]
  live table = data_table.table(@lines, line => line.id, @columns)

  <title>"Films"</title>
  <header><h1>"Films"</h1><data_table.Search table={@table}/></header>
  <data_table.Table table={@table} label="Films" empty="No student has added a film yet.">
    view cell(line, field) {
      match field {
        "title" => <a class="row-link" href="/films/{line.id}">{line.title}</a>
        else => "{@table.cell_text(line, field)}"
      }
    }
  </data_table.Table>
  <data_table.Footer table={@table}/>
}
