// Follows the steps under "Trying it" in README.md.
import test_tabs { BrowserTab, css, open_tab }
import server/scenarios { checkpoint }
import ./account { mailed_code, sign_in_by_form }
import ./main { play }

with scenarios

fn switch_to_new_account(tab: BrowserTab, name: Str, password: Str) {
  since = checkpoint()
  tab.click("Sign out")
  tab.click("Create an account")
  tab.type("Email", "{name.lower_ascii()}@example.com")
  tab.type("Name", name)
  tab.type("Password", password)
  tab.click("Join")
  tab.type("Code", mailed_code(name, since))
  tab.click("Join")
}

test "README.md's example goes from an empty circle to a guest place" with test_tabs {
  play(() => {
    tab = open_tab("/")
    sign_in_by_form(tab, "admin", "a-password")
    tab.click("Set up the room")
    tab.type("Chairs in the room", "1")
    tab.click("Save")

    tab.click("Members")
    tab.click("Add a member")
    tab.type("Child's name", "Ada")
    tab.type("Parent's email", "ann@example.com")
    tab.click("Add")

    tab.click("Home")
    tab.click("Plan a topic")
    tab.type("Title", "Knots")
    tab.click("Add the topic")

    switch_to_new_account(tab, "Ann", "ann-goes-sailing")
    tab.click(css("button", text: "Away for all of it"))
    expect tab.texts(css(".seat span")) == ["Away", "Away", "Away", "Away"]

    switch_to_new_account(tab, "Will", "will-likes-knots")
    tab.click("Add to the waiting list")
    tab.type("Child's name", "Wes")
    tab.click("Join the list")
    expect tab.is_visible("A guest place for Wes")
    tab.click(css("button", text: "Accept"))
    expect tab.is_visible("Wes has a place in Knots.")
  })
}
