// The forms in which a student lists an item, and corrects one.
import editing { Draft }
import ../../share/details { ItemDetails, Medium }
import ../../src/items { ShownItem }
import ./layout { Field, FormButtons, FormDialog, LongField }

// `clearances` counts those that are still to come.
pub view NewItemDialog(film_id: Text, clearances: Int, on.close) {
  var draft = Draft<ItemDetails>.blank()

  <FormDialog title="List a borrowed item" on.close={on.close()}>
    <form
      edits={edit @draft}
      key={film_id}
      on.submit={
        await Server.items.add(film_id, form)
        on.close()
      }
    >
      <ItemFields item={edit @draft}/>
      if clearances > 0 {
        <p class="alert warning">
          "This will reopen {clearances.with_noun("cleared screening", "cleared screenings")}."
        </p>
      }
      <FormButtons label="Add to the list" on.cancel={on.close()}/>
    </form>
  </FormDialog>
}

pub view ItemEditor(item: ShownItem, on.close) {
  var draft = Draft.of(item.details)

  <FormDialog title="Edit item" on.close={on.close()}>
    <form
      edits={edit @draft}
      key={item.number}
      on.submit={
        await Server.items.update(item.film_id, item.number, form)
        on.close()
      }
    >
      <ItemFields item={edit @draft}/>
      <FormButtons label="Save" on.cancel={on.close()}/>
    </form>
  </FormDialog>
}

view ItemFields(edit item: Draft<ItemDetails>) {
  <div class="field-pair">
    <Field label="Title" value={edit @item.title} required autofocus autocomplete="off"/>
    <label>
      "What it is"
      <select value={edit @item.medium}>
        for medium in Medium.all { <option value={medium.name}>{medium.label}</option> }
      </select>
    </label>
  </div>
  <Field label="Who owns it, if you know" value={edit @item.holder} autocomplete="off"/>
  <LongField
    label="How the film uses it"
    value={edit @item.usage}
    placeholder="Forty seconds, under the end credits"
  />
}
