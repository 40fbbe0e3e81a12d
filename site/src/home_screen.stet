// The first screen, which is the desk for an adviser, and their own films for a student.
import icons { Icon }
import ../../src/desk
import ../../src/films { OwnFilm }
import ./desk_view { DeskView, Tray }
import ./film_forms { NewFilmDialog }
import ./layout { Shell }
import ./screening_list { ScreeningList }

view HomeScreen(edit tray: Tray = :to_decide) at "/" in Shell {
  live overview = await Server.desk.overview()
  live own_films = await Server.films.mine()

  if @overview is some(overview) {
    <DeskView desk={overview} tray={edit @tray}/>
  } else {
    <OwnFilms own_films={@own_films}/>
  }
}

view OwnFilms(own_films: List<OwnFilm>) {
  var is_adding = false

  <title>"Your films"</title>
  <header>
    <h1>"Your films"</h1>
    <button class.primary={own_films.is_empty()} on.click={@is_adding = true}>
      <Icon name={icons.plus}/>
      "Add a film"
    </button>
  </header>
  if own_films.is_empty() {
    <div class="empty">
      <Icon name={icons.clapperboard}/>
      <strong>"Start with your film"</strong>
      <p>
        "Add it, list what it borrows, and then ask about any event where you'd like it to play."
      </p>
    </div>
  }
  for film in own_films { <FilmCard film={film}/> }
  if @is_adding { <NewFilmDialog on.close={@is_adding = false}/> }
}

view FilmCard(film: OwnFilm) {
  <article class="card film-card">
    <div class="slate stack dark">
      <h2><a href="/films/{film.id}">{film.details.title}</a></h2>
      if not film.details.logline.is_blank() { <p class="typed">{film.details.logline}</p> }
      <p class="muted borrowed">
        {film.counts.items.with_noun("borrowed item", "borrowed items")}
        if film.counts.without_permission > 0 {
          ", {film.counts.without_permission} with no permission"
        }
      </p>
      <div class="row">
        <a class="button" href="/films/{film.id}">"Open the list"</a>
        <a class="button primary" href="/films/{film.id}/check">"Can I screen it there?"</a>
      </div>
    </div>
    <div>
      <h3>"Screenings to come"</h3>
      if film.upcoming.is_empty() {
        <p class="muted">"None yet. Check an event, and ask the adviser to clear it."</p>
      } else {
        <ScreeningList screenings={film.upcoming}/>
      }
    </div>
  </article>
}
