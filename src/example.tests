// The example in README.md, step by step.
import test_tabs { css, open_tab, role }
import server/scenarios { becomes_true, checkpoint }
import ./helpers/accounts { join_by_form, sign_in_by_form }
import ./helpers/mailbox { news_to, wait_for_mail }
import ./main { play }

test "the example goes from a new account to a letter" with scenarios, test_tabs {
  play(() => {
    ann = open_tab("/")
    join_by_form(ann, "ann")
    ann.click("Add a film")
    ann.type("Title", "Low Tide")
    ann.click("Add film")
    ann.click("List an item")
    ann.type("Title", "Blue Hour")
    ann.click("Add to the list")
    ann.click("Can I screen it there?")
    ann.type("Country", "France")
    ann.click(role(:option, "France"))
    ann.type("First day", "2030-06-10")
    expect ann.is_visible("1 of 1 item falls short") and ann.is_visible("No permission on record")
    ann.type("Event", "Nuit Courte")
    ann.click("Ask for clearance")

    (desk, since) = (open_tab("/", browser: "private"), checkpoint())
    sign_in_by_form(desk, "admin", "a-password")
    expect desk.is_visible("1 gap")
    desk.click("Nuit Courte")
    expect desk.is_disabled("Clear screening")
    desk.click("Record a permission for Blue Hour")
    desk.type("Granted by", "Tern Records")
    desk.type("Countries", "France")
    desk.click(role(:option, "France"))
    desk.click("Festival")
    desk.type("First day", "2030-01-01")
    desk.click("Record permission")
    expect desk.is_visible("Its one item is covered")
    desk.click("Clear screening")
    wait_for_mail()
    expect news_to("ann", since)
      == ["The rights adviser has cleared your screening at Nuit Courte."]

    expect becomes_true(5s, () => ann.texts(css(".standing .badge")) == ["Cleared"])
    ann.click("Letter of clearance")
    expect ann.texts(css(".letter h1")) == ["Low Tide"]
    expect ann.texts(css(".letter h3")) == ["Music: Blue Hour, by permission of Tern Records"]
  })
}
