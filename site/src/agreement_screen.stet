// One agreement: its terms, and the items that have it.
import fields
import extra/data_table
import ../../src/agreements { UsingFilm }
import ./agreement_search { ItemSearch }
import ./agreements_screen { AgreementBadge }
import ./amendment_forms { AmendButtons }
import ./layout { BackLink, Shell }
import ./terms_facts { TermsFacts }

view AgreementScreen(id: Text) at "/agreements/{id}" in Shell {
  live page = await Server.agreements.one(id)
  live agreement = @page.agreement

  <title>{@agreement.name}</title>
  <header>
    <hgroup>
      <BackLink to="/agreements" label="Agreements"/>
      <h1 class="typed">{@agreement.name}</h1>
    </hgroup>
    if not @page.is_on_own_film { <AmendButtons agreement={@agreement}/> }
  </header>
  <div class="card terms">
    <AgreementBadge is_withdrawn={@agreement.is_withdrawn} has_expired={@agreement.has_expired}/>
    <TermsFacts terms={@agreement.terms}/>
  </div>
  if not @agreement.is_withdrawn {
    if @page.is_on_own_film {
      <p class="muted">
        "It's on an item of your own film, so another adviser has to correct or withdraw it."
      </p>
    }
    <ItemSearch id={id} shown_revision={@agreement.revision}/>
  }
  <section class="uses">
    <h2>
      if @agreement.is_withdrawn {
        "Items that had it when it was withdrawn"
      } else {
        "Items that have it"
      }
    </h2>
    <FilmTable films={@page.films}/>
  </section>
}

// A table sorts and searches by these fields.
data Line { id: Text, film: Text, student: Text, items: Text }

Line is fields.Fields

view FilmTable(films: List<UsingFilm>) {
  live lines = films.map(film => Line {
    id: film.id,
    film: film.title,
    student: film.student,
    items: film.items
      .map(it => if it.is_cut { Text("{it.title} (cut)") } else { copy it.title })
      .join(" · "),
  })

  live columns = [
    data_table.column("film", "Film", cell_class: "wrap"),
    data_table.column("student", "Student"),
    data_table.column("items", "Items", sortable: false, cell_class: "wrap"),
  ]
  live table = data_table.table(@lines, line => line.id, @columns, default_sort: "film")

  <div><data_table.Search table={@table} label="Search these"/></div>
  <data_table.Table table={@table} label="Films that rely on it" empty="There are none.">
    view cell(line, field) {
      match field {
        "film" => <a class="row-link" href="/films/{line.id}">{line.film}</a>
        else => "{@table.cell_text(line, field)}"
      }
    }
  </data_table.Table>
  <data_table.Footer table={@table}/>
}
