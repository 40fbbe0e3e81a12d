// One film, as its student or an adviser sees it.
import icons { Icon }
import locale
import router
import widgets/dialog
import ../../src/films { FilmPage }
import ../../src/reach { Reach }
import ../../src/screenings
import ./film_forms { FilmEditor }
import ./item_list { ItemList }
import ./layout { BackLink, Shell }
import ./notes_panel { NotesPanel }
import ./screening_list { ScreeningsSection }
import ./wording
import ../../src/items

view FilmScreen(id: Text) at "/films/{id}" in Shell {
  live film = await Server.films.one(id)
  live items = await Server.items.list(id)
  live planned = await Server.screenings.list(id)
  live covered = await Server.reach.for_today(id)
  live clearances = @planned.count(it => it.status is :cleared and not it.is_over)

  <title>{@film.details.title}</title>
  <FilmHeader film={@film}/>
  <div class="with-aside">
    <ItemList film_id={id} side={@film.side} items={@items} clearances={@clearances}/>
    <aside class="stack">
      <ScreeningsSection screenings={@planned}/>
      if @film.side is :adviser and not @film.is_empty { <NotesPanel film_id={id}/> }
      if @items.any(it => not it.is_cut) { <ReachSection reach={@covered}/> }
    </aside>
  </div>
}

view ReachSection(reach: Reach) {
  <section class="reach">
    <hgroup>
      <h2>"Where every item is covered"</h2>
      <p>"On {locale.date(reach.day)}. Each screening still has to be cleared."</p>
    </hgroup>
    <dl class="pairs">
      for kind in reach.kinds {
        <dt>{kind.showing.label}</dt>
        if kind.territories.is_empty() {
          <dd class="muted">"Nowhere"</dd>
        } else {
          <dd class="success">{wording.territories(kind.territories)}</dd>
        }
      }
    </dl>
  </section>
}

view FilmHeader(film: FilmPage) {
  var is_editing = false

  fn delete() {
    if await dialog.confirm(
      "Delete {film.details.title}?",
      accept: "Delete",
      is_destructive: true,
    ) {
      await Server.films.delete(film.id)
      router.replace("/")
    }
  }

  <header>
    <hgroup>
      if film.side is :student {
        <BackLink to="/" label="Your films"/>
      } else {
        <p class="eyebrow">"A film by {film.student}"</p>
      }
      <h1>{film.details.title}</h1>
      if not film.details.logline.is_blank() { <p class="typed">{film.details.logline}</p> }
    </hgroup>
    <div class="row">
      if film.side is :student {
        if film.is_empty {
          <button class="ghost" on.click={await delete()}>"Delete film"</button>
        }
        <button class="ghost" on.click={@is_editing = true}>
          <Icon name={icons.pencil}/>
          "Edit film"
        </button>
      }
      if not film.is_empty {
        <a class="button ghost" href="/films/{film.id}/history">
          <Icon name={icons.history}/>"History"
        </a>
      }
      <a class="button primary" href="/films/{film.id}/check">
        if film.side is :student { "Can I screen it there?" } else { "Check an event" }
      </a>
    </div>
  </header>
  if @is_editing { <FilmEditor film={film} on.close={@is_editing = false}/> }
}
