// The forms in which a student adds a film, and edits one.
import editing { Draft }
import router
import ../../share/details { FilmDetails }
import ../../src/films { FilmPage }
import ./layout { Field, FormButtons, FormDialog, LongField }

pub view FilmEditor(film: FilmPage, on.close) {
  var draft = Draft.of(film.details)

  <FormDialog title="Edit film" on.close={on.close()}>
    <form
      edits={edit @draft}
      key={film.id}
      on.submit={
        await Server.films.update(film.id, form)
        on.close()
      }
    >
      <FilmFields film={edit @draft}/>
      <FormButtons label="Save" on.cancel={on.close()}/>
    </form>
  </FormDialog>
}

pub view NewFilmDialog(on.close) {
  var draft = Draft<FilmDetails>.blank()

  <FormDialog title="Add a film" on.close={on.close()}>
    <form
      edits={edit @draft}
      key={1}
      on.submit={
        id = await Server.films.add(form)
        router.push("/films/{id}")
      }
    >
      <FilmFields film={edit @draft}/>
      <FormButtons label="Add film" on.cancel={on.close()}/>
    </form>
  </FormDialog>
}

view FilmFields(edit film: Draft<FilmDetails>) {
  <Field label="Title" value={edit @film.title} required autofocus autocomplete="off"/>
  <LongField label="Logline (optional)" value={edit @film.logline}/>
}
