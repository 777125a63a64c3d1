// What the server saves, and the rules that it follows. Rows are held in memory, and each change is
// synced to a log on disk before the reply is sent.
part state_edits
part valid_state

import calls
import time { Date }
import server/members
import server/private_rows { Private }
import server/saved_state
import server/store
import ./chair_proofs
import ./fairness
import ./model/child { Child, Details, address_key }
import ./model/circle { Circle }
import ./model/meeting { Meeting, are_in_order }
import ./model/topic { Topic }
import ./notices
import ./offer_mail { MailKey, OfferMail, OfferMailIndexes }
import ./offering
import ./reminders { Reminder, ReminderIndexes }
import ./roles { Role }
import ./rule_proofs
import ./rules

pub type UserName = Text
  where not it.is_blank() and it.char_count() <= 100, "Enter a name of up to 100 characters."

// An account's address has been shown to be its owner's, and never changes.
pub data Account { name: UserName, email: Text }

pub fn Account.new(name: UserName, email: Str) -> Account {
  Account { name, email: address_key(email) }
}

pub data AccountIndexes { email: store.Index<Text> }

pub AccountIndexes is store.Indexes<Text, Account> {
  fn add_keys(edit self, _id: Text, account: Account) { @email.add(account.email) }
}

pub data ChildIndexes { parent: store.Index<Text> }

pub ChildIndexes is store.Indexes<Text, Child> {
  fn add_keys(edit self, _id: Text, child: Child) {
    for address in child.parents { @parent.add(address) }
  }
}

pub data TopicIndexes { date: store.Index<Date>, guest: store.Index<Text>, deadline: store.Due }

pub TopicIndexes is store.Indexes<Text, Topic> {
  fn add_keys(edit self, _id: Text, topic: Topic) {
    claim every date: Date {
      @date.has(date) == ((old @date).has(date) or any it in topic.meetings { it.date == date })
    }

    claim every id: Text {
      @guest.has(id) == ((old @guest).has(id) or topic.guests.has(id))
    }

    for meeting in topic.meetings { @date.add_unique(meeting.date) }
    for child_id in topic.guests { @guest.add(child_id) }
    @deadline.add(topic.offers.map(offer => topic.deadline(offer)).min())
  }
}

pub type State {
  pub circle: Circle = Circle {},
  pub accounts: store.Table<Text, Account, store.InMemory, AccountIndexes> = store.Table(),
  pub children: store.Table<Text, Child, store.InMemory, ChildIndexes> = store.Table(),

  // A child's id is both the key and the owner, and access.stet says who may read for them.
  pub details: store.Table<Text, Private<Details>> = store.Table(),
  pub next_ticket: Int = 1,

  // The members' ids, in the order that they became members. There are at most as many as chairs.
  pub member_order: List<Text> = [],
  pub topics: store.Table<Text, Topic, store.InMemory, TopicIndexes> = store.Table(),
  pub offer_mail: store.Table<MailKey, OfferMail, store.InMemory, OfferMailIndexes> = store.Table(),

  // The key is a topic's id.
  pub reminders: store.Table<Text, Reminder, store.InMemory, ReminderIndexes> = store.Table(),
}

pub State is store.Tables

pub const database = saved_state.Database<State>.new()

// Users sign in with an email address that they've shown is theirs. Their session is in a cookie.
pub const store_options: saved_state.Options = saved_state.Options {
  members: members.Options {
    token_transport: :cookie,
    names: :confirmed_emails,
    top_role: Role.admin.rank(),  // so that an admin who leaves can be removed by another
  },
}

pub State is saved_state.Stored {
  keeps_members = true
  keeps_jobs = true
  staff_role = Role.leader.rank()  // The lowest rank for an export that takes `Staff`.

  // This runs at the end of every change, so no mutation can free a chair and forget to offer it.
  fn add_to_change(before: State, edit after: State, edit tx: saved_state.Tx) {
    spec edited = after
    offering.settle(edit after, tx.now)
    spec settled = after
    after.update_member_order()
    notices.queue_for_change(before, edit after, edit tx)
    reminders.schedule(edit after, tx.now)
    proof {
      rule_proofs.stays_fair(edited, settled, after, tx.now)
      rule_proofs.keeps_refusals(before, edited, after, tx.user_id, tx.now)
      rule_proofs.keeps_answers(before, edited, after, tx.user_id, tx.now)
      rule_proofs.keeps_places(before, edited, after, tx.user_id, tx.now)
      rule_proofs.keeps_absences(before, edited, after, tx.user_id, tx.now)
      rule_proofs.keeps_offers(before, edited, after, tx.now)
      chair_proofs.no_new_members(before.children, after.children)
      rule_proofs.follow_from_validity(before, edited, after, tx.now)
      rule_proofs.follow_from_days_away(before, after, tx.now)
    }
  }

  // This runs after every change, whichever mutation, job or sign-up made it. If a rule is broken,
  // nothing is saved. Each `proved require` is also proved of every change.
  fn rules(before: State, after: State, edit tx: saved_state.Tx) {
    // A new table won't compile until it's listed here, as a reminder to give it a rule.
    State {
      circle: _,
      accounts: _,
      children: _,
      details: _,
      next_ticket: _,
      member_order: _,
      topics: _,
      offer_mail: _,
      reminders: _,
    } = after

    is_leader = tx.role >= Role.leader.rank()

    kept_accounts = tx.keeps_rule(
      "only a leader changes someone else's account",
      is_leader or rules.only_own_account(before, after, tx.user_id),
    )
    proved require kept_accounts

    kept_details = tx.keeps_rule(
      "only a child's parent or a leader changes their details",
      is_leader or rules.only_own_details(before, after, tx.user_id),
    )
    proved require kept_details

    kept_circle = tx.keeps_rule(
      "only a leader changes the settings",
      is_leader or after.circle == before.circle,
    )
    proved require kept_circle

    kept_children = tx.keeps_rule(
      "a parent only puts their own children on or off the waiting list, or changes their days away",
      is_leader or rules.only_own_waiting_children(before, after, tx.user_id),
    )
    proved require kept_children

    kept_order = tx.keeps_rule(
      "a child joins the wait at the back, with a ticket of their own, and never moves",
      rules.wait_keeps_order(before, after),
    )
    proved require kept_order

    kept_wait = tx.keeps_rule(
      "answering an offer never changes who is waiting",
      rules.answers_leave_wait_alone(before, after),
    )
    proved require kept_wait

    leavers_hold_nothing = rules.leavers_hold_nothing(before, after, tx.now)
    tx.guard_rule(
      "a child who stops waiting gives up their offers, and the places that haven't begun",
      leavers_hold_nothing,
    )

    kept_absences = tx.keeps_rule(
      "a parent changes nothing about a meeting but their own children's absences",
      is_leader or rules.only_own_absences(before, after, tx.user_id),
    )
    proved require kept_absences

    kept_past = tx.keeps_rule(
      "a meeting that has begun never changes",
      rules.past_is_fixed(before, after, tx.now),
    )
    proved require kept_past

    kept_future = tx.keeps_rule(
      "only the passing of time makes a meeting begin",
      rules.nothing_is_backdated(before, after, tx.now),
    )
    proved require kept_future

    tx.guard_rule(
      "each meeting to come has the room's chairs, and counts every member",
      rules.meetings_match_circle(before, after, tx.now),
    )

    members_come_first = rules.members_come_first(after, tx.now)
    tx.guard_rule(
      "a member only lacks a chair where other members and confirmed guests have them all",
      members_come_first,
    )

    tx.guard_rule(
      "the members stay in the order that they joined",
      rules.members_keep_order(before, after),
    )

    members_fit = after.member_ids().size <= after.circle.chairs
    tx.guard_rule("the circle never has more members than chairs", members_fit)

    kept_acceptance = tx.keeps_rule(
      "only a child's parent accepts a place, and only while it's on offer",
      rules.only_parents_accept(before, after, tx.user_id, tx.now),
    )
    proved require kept_acceptance

    kept_turning_down = tx.keeps_rule(
      "only a child's parent turns a place down",
      rules.only_parents_turn_down(before, after, tx.user_id, tx.now),
    )
    proved require kept_turning_down

    kept_refusals = tx.keeps_rule(
      "only a child's parent asks again for a place that they passed on",
      rules.only_parents_ask_again(before, after, tx.user_id),
    )
    proved require kept_refusals

    asked_once = rules.nobody_is_asked_twice(before, after)
    tx.guard_rule("a child has at most one offer, place or refusal in a topic", asked_once)

    kept_places = tx.keeps_rule(
      "a guest only loses a place before it begins, and never to another family",
      rules.guests_keep_places(before, after, tx.user_id, is_leader, tx.now),
    )
    proved require kept_places

    places_end_for_a_reason = rules.places_end_for_a_reason(before, after)
    tx.guard_rule(
      "a place only ends if it's given back, the child stops waiting or the topic is canceled",
      places_end_for_a_reason,
    )

    tx.guard_rule(
      "an offer goes to the fewest turns, and then the longest wait",
      rules.offers_are_fair(before, after, tx.now),
    )

    tx.guard_rule(
      "an open offer is only withdrawn for a reason, and the newest gives way first",
      rules.offers_end_for_a_reason(before, after, tx.now),
    )

    tx.guard_rule(
      "a spare place is offered if anyone is left to ask",
      rules.no_place_goes_unoffered(after, tx.now),
    )

    kept_days = tx.keeps_rule(
      "days away stay with a child who becomes a member, and are dropped when one leaves",
      rules.days_away_go_with_the_lists(before, after),
    )
    proved require kept_days

    absences_follow_days_away = rules.absences_follow_days_away(before, after, tx.now)
    tx.guard_rule(
      "a member is away at a meeting to come exactly when it's on one of their days away",
      absences_follow_days_away,
    )

    no_offer_clashes = rules.no_offer_clashes(after, tx.now)
    tx.guard_rule(
      "no child has an offer for a topic that meets while they're away",
      no_offer_clashes,
    )

    tx.guard_rule(
      "an email about an offer is never put off or forgotten",
      rules.emails_keep_their_time(before, after, tx.now),
    )

    kept_reminders = tx.keeps_rule(
      "a topic's reminder is only due once, and isn't put off when it is",
      rules.reminders_go_once(before, after, tx.now),
    )
    proved require kept_reminders

    // These prove the rules above that have no `proved require`, some in fairness.stet's words.
    // Only the tests that break a rule on purpose skip them, since package.stet lets nothing else.
    if not tx.skips_proof {
      proved require if before.is_valid(tx.now) { after.is_valid(tx.now) }
      proved require if before.is_valid(tx.now) { places_end_for_a_reason }
      proved require fairness.has_offered_fairly(after, before, tx.now)
      proved require if before.is_valid(tx.now) {
        fairness.has_withdrawn_fairly(after, before, tx.now)
      }

      proved require if before.is_valid(tx.now) { leavers_hold_nothing }
      proved require if before.is_valid(tx.now) { asked_once }
      proved require if before.is_valid(tx.now) { members_come_first }
      proved require if before.is_valid(tx.now) and before.respects_days_away(tx.now) {
        after.respects_days_away(tx.now) and absences_follow_days_away and no_offer_clashes
      }

      proved require if before.seats_every_member() { members_fit and after.seats_every_member() }

      // So no later change passes for the upgrade.
      proved require reminders.covers_every_topic(after)

      // This one has no guard, since only access.stet may read a name as the server runs.
      proved require is_leader or fairness.has_kept_names(after, before)
    }
  }
}

pub fn State.is_parent(self, user_id: Str, child_id: Str) -> Bool {
  // The rules and the code both call this, so only this claim would notice a mistake in it.
  claim result
    == (@accounts.row(user_id) is some(caller)
      and @children.row(child_id) is some(listed)
      and any address in listed.parents { address == caller.email })

  @accounts.get(user_id) is some(account)
    and @children.get(child_id) is some(child)
    and child.parents.has(account.email)
}

pub fn State.is_member(self, child_id: Str) -> Bool {
  @children.get(child_id)?.standing is some(:member)
}

pub fn State.member_ids(self) -> List<Text> {
  claim every id: Text { result.has(id) == is_member(@children, id) }
  claim result.size == all_members(@children).size

  ids = @children.all().keys().filter(id => @children.get(id)?.standing is some(:member))
  proof chair_proofs.same_size(ids, all_members(@children))
  ids
}

// Drops those who have left, and puts any new member at the back.
fn State.update_member_order(edit self) {
  claim identical(self, State { ..old self, member_order: @member_order })

  ids = @member_ids()
  @member_order.retain(id => ids.has(id))
  for id in ids {
    if not @member_order.has(id) { @member_order.push(id) }
  }
}

// The addresses of the members' parents.
pub fn State.member_addresses(self) -> Set<Text> {
  Set.of(@member_ids().flat_map(id => copy (@children.get(id)?.parents else [])))
}

pub fn State.days_away(self, child_id: Str) -> Set<Date> {
  (@children.get(child_id) else panic("the child has been added")).days_away
}

// The children, on either list, who are away on that date.
pub fn State.away_on(self, date: Date) -> Set<Text> {
  claim every id: Text { result.has(id) == is_away_on(@children, id, date) }

  Set.of(@children.all().keys().filter(id => @days_away(id).has(date)))
}

pub fn State.topic(self, id: Str) -> Topic {
  @topics.get(id) else fail calls.not_found("That topic isn't planned. It may have been canceled.")
}

pub fn State.meeting_on(self, date: Date) -> Meeting? {
  (_, topic) = try @topics.find(it => it.date, date)
  copy topic.meetings.first_where(meeting => meeting.date == date)
}

// The first meeting that hasn't begun, with its topic's title.
pub fn State.first_meeting_to_come(self, now: Moment) -> (Text, Meeting)? {
  to_come = @topics.all().values().flat_map(topic => {
    topic.meetings_to_come(now).map(it => (Text(topic.title), copy it))
  })

  copy to_come.min_by(((_, meeting)) => meeting.starts)
}

// Every topic with its id, in order of their first meetings.
pub fn State.topics_by_date(self) -> List<(Text, Topic)> {
  @topics.all().to_list().sorted_by(((_, topic)) => topic.meetings[0].date)
}

pub fn State.edit_topic(edit self, id: Str, change: fn(edit Topic) fails calls.CallError) {
  var topic = @topic(id)
  change(edit topic)
  @topics.put(id, topic)
}

// The topics that have a meeting still to come. A circle only has a dozen topics a year.
pub fn State.current_topic_ids(self, now: Moment) -> List<Text> {
  claim every id: Text {
    result.has(id) == (@topics.row(id) is some(topic) and not topic.is_over(now))
  }

  claim result.all_distinct(id => id)

  @topics.all().keys().filter(id => @topics.get(id) is some(topic) and not topic.is_over(now))
}
