import test_tabs { css }
import server/scenarios { TestClient, anonymous, kill, start }
import ./helpers/accounts { joined, signed_in }
import ./helpers/film_calls { add_film }
import ./main { play }

with scenarios

fn titles(user: TestClient) -> List<Text> {
  user.send(Server.films.list()).map(listed => Text(listed.title))
}

test "a student sees their own films, and an adviser sees everyone's" {
  play(() => {
    (ann, bo, adviser) = (joined("ann"), joined("bo"), signed_in("admin"))
    _ = (add_film(ann, "Low Tide"), add_film(bo, "Salt"), add_film(ann, "Night Bus"))
    expect titles(ann) == ["Night Bus", "Low Tide"]
    expect titles(adviser) == ["Night Bus", "Salt", "Low Tide"]
    expect titles(anonymous()) fails e and e.kind is :signed_out
    expect add_film(adviser, "Mine") fails e and e.message == "Only a student can add a film."
  })
}

test "a film is added once, even if it's sent again after the server is killed" {
  play(() => {
    ann = joined("ann").with_header("idempotency-key", "k1")
    id = add_film(ann, "Low Tide")
    kill()
    start([])
    expect add_film(ann, "Low Tide") == id
    expect titles(ann) == ["Low Tide"]
  })
}

test "a student adds a film, though not without a title, and renames it" with test_tabs {
  play(() => {
    tab = joined("ann").open_tab("/")
    expect tab.is_visible("Start with your film")
    tab.click("Add a film")
    tab.type("Title", " ")
    tab.click("Add film")
    expect tab.is_visible("Fill this in, with up to 200 characters.")
    tab.type("Title", "Low Tide")
    tab.click("Add film")
    expect tab.texts(css("h1")) == ["Low Tide"]

    tab.click("Edit film")
    tab.type("Title", "High Tide")
    tab.click("Save")
    tab.visit("/")
    expect tab.texts(css("h2")) == ["High Tide"]
  })
}
