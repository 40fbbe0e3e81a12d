// All that has happened to a film.
import locale
import ../../src/films
import ../../src/history
import ./layout { BackLink, Shell }

view HistoryScreen(id: Text, before: Text? = none) at "/films/{id}/history" in Shell {
  live film = await Server.films.one(id)
  live page = await Server.history.list(id, before)

  <title>"History of {@film.details.title}"</title>
  <header>
    <hgroup>
      <BackLink to="/films/{id}" label={@film.details.title}/>
      <h1>"History"</h1>
    </hgroup>
  </header>
  if @page.entries.is_empty() { <p class="empty">"Nothing has happened yet."</p> }
  <ol class="history">
    for i, entry in @page.entries key i {
      <li>
        <p class="typed">{entry.text}</p>
        <small class="muted">"{entry.name} · {locale.date_time(entry.at)}"</small>
      </li>
    }
  </ol>
  <nav class="row">
    if before is not none { <a href="/films/{id}/history">"Newest"</a> }
    if @page.next is some(next) {
      <a href="/films/{id}/history?before={next}" class="end">"Earlier"</a>
    }
  </nav>
}
