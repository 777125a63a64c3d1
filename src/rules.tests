// These tests break each rule on purpose. The mutations never do, so nothing else would notice if a
// rule were weakened or removed.
import server/private_rows { Private }
import server/saved_state
import ./model/child { Child, Details, Standing, Wait }
import ./roles { Role }
import ./state { Account }

const now = Moment.epoch()

fn waiting(ticket: Int) -> Standing { :waiting(Wait { ticket, since: now }) }

fn put_child(edit db: State, id: Str, parent: Str, standing: Standing) {
  db.children.put(id, Child { parents: ["{parent}@example.com"], standing })
}

// Ann's child Ada is a member, and Will's child Wes is waiting.
fn sample() -> State {
  var db = State { next_ticket: 2 }
  for id in ["ann", "will"] { db.accounts.put(id, Account("Someone", "{id}@example.com")) }
  put_child(edit db, "ada", "ann", :member)
  put_child(edit db, "wes", "will", waiting(1))
  db
}

// Returns the rule that this edit breaks, or "" if it's allowed.
fn broken_by(user_id: Str, make_edit: fn(edit State)) -> Text {
  before = sample()
  role = if user_id == "leader" { Role.leader } else { Role.parent }
  var after = copy before, tx = saved_state.fake_tx(user_id, now, role.rank())
  make_edit(edit after)
  saved_state.run_rules(before, after, edit tx)
  if tx.broken_rule is some(error) { "{error.text()}" } else { "" }
}

test "only a leader changes someone else's account" {
  account = Account("Ann", "will@example.com")
  expect broken_by("will", db => db.accounts.put("ann", account)).contains("else's account")
  expect broken_by("leader", db => db.accounts.put("ann", account)) == ""
}

test "a child joins the wait at the back, and never moves" {
  ticket = each(0, 1, 2, 3)
  broken = broken_by("will", db => {
    put_child(edit db, "win", "will", waiting(ticket))
    db.next_ticket += 1
  })

  expect (broken == "") == (ticket == 2)
  expect broken_by("leader", db => put_child(edit db, "wes", "will", waiting(0))).contains("moves")
}

test "a parent only puts their own children on the waiting list, or takes them off" {
  rule = "a parent only puts"
  expect broken_by("will", db => put_child(edit db, "wes", "will", :former)) == ""
  expect broken_by("ann", db => put_child(edit db, "wes", "will", :former)).contains(rule)
  expect broken_by("ann", db => put_child(edit db, "wes", "ann", waiting(1))).contains(rule)
  expect broken_by("will", db => put_child(edit db, "wes", "will", :member)).contains(rule)
  expect broken_by("ann", db => put_child(edit db, "ada", "ann", :former)).contains(rule)
  expect broken_by("will", db => db.children.remove("wes")).contains(rule)
}

test "only a child's parent or a leader changes their details" {
  details = Private("wes", Details { name: "Wesley" })
  expect broken_by(each("will", "leader"), db => db.details.put("wes", details)) == ""
  expect broken_by("ann", db => db.details.put("wes", details)).contains("their details")
}

test "only a leader changes the settings" {
  expect broken_by("leader", db => db.circle.chairs = 20) == ""
  expect broken_by("ann", db => db.circle.chairs = 20).contains("the settings")
}
