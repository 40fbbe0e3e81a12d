// A list of films.
import icons { Icon }
import ../../src/account
import ../../src/films
import ./film_screen { NewFilmDialog }
import ./layout { Shell }

view FilmsScreen() at "/" in Shell {
  live listed = await Server.films.list()
  live is_adviser = await Server.account.is_adviser()
  var is_adding = false

  <header>
    <h1>"Films"</h1>
    if not @is_adviser {
      <button class="primary" on.click={@is_adding = true}>
        <Icon name={icons.plus}/>
        "Add a film"
      </button>
    }
  </header>
  if @listed.is_empty() {
    <div class="empty"><strong>"Start with your film"</strong></div>
  }
  for film in @listed {
    <article class="card stack">
      <h2><a href="/films/{film.id}">{film.details.title}</a></h2>
      <p class="muted">{film.details.logline}</p>
    </article>
  }
  if @is_adding { <NewFilmDialog on.close={@is_adding = false}/> }
}
