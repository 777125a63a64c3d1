// The tests behind `State.rules`. Each compares the State before a change with the State after it.
import ./state { State }

pub fn only_own_account(before: State, after: State, user_id: Str) -> Bool {
  after.accounts.all_changes(before.accounts, (id, _, _) => id == user_id)
}

pub fn wait_keeps_order(before: State, after: State) -> Bool {
  before.next_ticket <= after.next_ticket
    and after.children.all_changes(before.children, (_, old_child, new_child) => {
      wait = new_child?.wait() else return true
      if old_child?.wait() is some(earlier) { return wait == earlier }
      before.next_ticket <= wait.ticket < after.next_ticket
    })
}

// Such a change can't make a member, or remove one, or give a child to someone else.
pub fn only_own_waiting_children(before: State, after: State, user_id: Str) -> Bool {
  after.children.all_changes(before.children, (_, old_child, new_child) => {
    account = before.accounts.get(user_id) else return false
    child = new_child else return false
    if child.standing is :member { return false }
    earlier = old_child else return child.parents == [account.email]
    earlier.parents.has(account.email)
      and earlier.parents == child.parents
      and earlier.standing is not :member
  })
}

pub fn only_own_details(before: State, after: State, user_id: Str) -> Bool {
  after.details.all_changes(before.details, (id, _, _) => after.is_parent(user_id, id))
}
