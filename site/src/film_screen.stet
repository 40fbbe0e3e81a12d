// One film, as its student or an adviser sees it.
import editing { Draft }
import icons { Icon }
import router
import widgets/dialog
import ../../share/details { FilmDetails }
import ../../src/films { FilmPage }
import ../../src/screenings
import ./item_list { ItemList }
import ./layout { BackLink, Field, FormButtons, FormDialog, LongField, Shell }
import ./notes_panel { NotesPanel }
import ./screening_list { ScreeningsSection }
import ../../src/items

view FilmScreen(id: Text) at "/films/{id}" in Shell {
  live film = await Server.films.one(id)
  live items = await Server.items.list(id)
  live planned = await Server.screenings.list(id)
  live clearances = @planned.count(it => it.status is :cleared and not it.is_over)

  <title>{@film.details.title}</title>
  <FilmHeader film={@film}/>
  <div class="with-aside">
    <ItemList film_id={id} side={@film.side} items={@items} clearances={@clearances}/>
    <aside class="stack">
      <ScreeningsSection screenings={@planned}/>
      if @film.side is :adviser and not @film.is_empty { <NotesPanel film_id={id}/> }
    </aside>
  </div>
}

view FilmHeader(film: FilmPage) {
  var is_editing = false

  fn delete() {
    if await dialog.confirm(
      "Delete {film.details.title}?",
      accept: "Delete",
      is_destructive: true,
    ) {
      await Server.films.delete(film.id)
      router.replace("/")
    }
  }

  <header>
    <hgroup>
      if film.side is :student {
        <BackLink to="/" label="Your films"/>
      } else {
        <p class="eyebrow">"A film by {film.student}"</p>
      }
      <h1>{film.details.title}</h1>
      if not film.details.logline.is_blank() { <p class="typed">{film.details.logline}</p> }
    </hgroup>
    <div class="row">
      if film.side is :student {
        if film.is_empty {
          <button class="ghost" on.click={await delete()}>"Delete film"</button>
        }
        <button class="ghost" on.click={@is_editing = true}>
          <Icon name={icons.pencil}/>
          "Edit film"
        </button>
      }
      if not film.is_empty {
        <a class="button ghost" href="/films/{film.id}/history">
          <Icon name={icons.history}/>"History"
        </a>
      }
      <a class="button primary" href="/films/{film.id}/check">"Can I screen it there?"</a>
    </div>
  </header>
  if @is_editing { <FilmEditor film={film} on.close={@is_editing = false}/> }
}

view FilmEditor(film: FilmPage, on.close) {
  var draft = Draft.of(film.details)

  <FormDialog title="Edit film" on.close={on.close()}>
    <form
      edits={edit @draft}
      key={film.id}
      on.submit={
        await Server.films.update(film.id, form)
        on.close()
      }
    >
      <FilmFields film={edit @draft}/>
      <FormButtons label="Save" on.cancel={on.close()}/>
    </form>
  </FormDialog>
}

pub view NewFilmDialog(on.close) {
  var draft = Draft<FilmDetails>.blank()

  <FormDialog title="Add a film" on.close={on.close()}>
    <form
      edits={edit @draft}
      key={1}
      on.submit={
        id = await Server.films.add(form)
        router.push("/films/{id}")
      }
    >
      <FilmFields film={edit @draft}/>
      <FormButtons label="Add film" on.cancel={on.close()}/>
    </form>
  </FormDialog>
}

view FilmFields(edit film: Draft<FilmDetails>) {
  <Field label="Title" value={edit @film.title} required autofocus autocomplete="off"/>
  <LongField label="Logline (optional)" value={edit @film.logline}/>
}
