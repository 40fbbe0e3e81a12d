// What a film borrows.
import calls
import icons { Icon }
import widgets/dialog
import ../../share/details { ItemDetails }
import ../../src/access { Side }
import ../../src/items { ListedItem }
import ./item_forms { ItemEditor, NewItemDialog }
import ./permission_forms { RecordButton }
import ./permission_row { PermissionRow }

pub view ItemList(film_id: Text, side: Side, items: List<ListedItem>, clearances: Int) {
  live in_film = items.filter(listed => not listed.is_cut)
  live cut = items.filter(listed => listed.is_cut)
  var is_adding = false

  <section>
    <header>
      <h2>"Borrowed items"</h2>
      if side is :student {
        <button on.click={@is_adding = true}><Icon name={icons.plus}/>"List an item"</button>
      }
    </header>
    if @in_film.is_empty() {
      <div class="empty">
        <strong>"Nothing is listed"</strong>
        <p>"Every song, clip and picture that someone else made belongs here."</p>
      </div>
    }
    for listed in @in_film key listed.item.number { <ItemCard listed={listed} side={side}/> }
    if not @cut.is_empty() {
      <details class="cut-items">
        <summary>"Cut from the film ({@cut.size})"</summary>
        <div class="stack">
          for listed in @cut key listed.item.number { <ItemCard listed={listed} side={side}/> }
        </div>
      </details>
    }
  </section>
  if @is_adding {
    <NewItemDialog film_id={film_id} clearances={clearances} on.close={@is_adding = false}/>
  }
}

view ItemCard(listed: ListedItem, side: Side) {
  live title = listed.item.details.title
  live may_advise = side is :adviser and not listed.is_cut
  live decision = calls.deciding_on(listed.item)
  var is_editing = false

  fn cut() {
    detail = "Only do this if it's no longer in the film. It stays on record."
    if await dialog.confirm(
      "Cut {@title}?",
      detail: detail,
      accept: "Cut it",
      is_destructive: true,
    ) {
      await Server.items.cut(@decision.seen)
    }
  }

  <article class="card item">
    <ItemHeading details={listed.item.details}>
      if side is :student and not listed.is_cut {
        if not listed.is_locked {
          <button class="ghost small" aria-label="Edit {@title}" on.click={@is_editing = true}>
            "Edit"
          </button>
        }
        <button class="ghost small" aria-label="Cut {@title}" on.click={await cut()}>"Cut"</button>
      }
      if @may_advise { <RecordButton item={listed.item}/> }
    </ItemHeading>
    for permission in listed.permissions {
      <PermissionRow permission={permission} may_change={@may_advise}/>
    }
    if listed.permissions.is_empty() and not listed.is_cut {
      <p class="permission"><span class="status warning">"No permission on record"</span></p>
    }
  </article>
  if @is_editing {
    <ItemEditor item={listed.item} on.close={@is_editing = false}/>
  }
}

// `children` go at the end of its first line.
pub view ItemHeading(details: ItemDetails, children: view()) {
  <div class="item-heading">
    <span class="medium">
      match details.medium {
        :music => <Icon name={icons.music}/>
        :footage => <Icon name={icons.video}/>
        :artwork => <Icon name={icons.image}/>
      }
    </span>
    <div>
      <h3>{details.title}</h3>
      <p class="muted byline">
        {details.medium.label}
        if not details.holder.is_blank() { " · {details.holder}" }
      </p>
      if not details.usage.is_blank() { <p class="muted typed">{details.usage}</p> }
    </div>
    <div class="row">children()</div>
  </div>
}
