// Plays generated steps on the server and on a plain model of NOTES.md, which shares no code with
// it, and expects them to agree after each one.
import calls { Seen }
import sim
import time { Date, Day }
import server/scenarios { TestClient, move_clock, wait }
import ./account { joined }
import ./attendance
import ./days_away
import ./family
import ./main { play }
import ./model/child { Profile }
import ./places { Invitation, PlaceStatus }
import ./planning
import ./roster
import ./sample_circle { add_member_for, change_settings, march, plan, set_up_room }
import ./schedule

// Children and topics are known by their numbers, and meetings by their day in March. The first
// three children begin as members, and the rest on the waiting list.
type Child = Int where 0 <= it <= 6
type Topic = Int where 0 <= it <= 2
type Few = Int where 1 <= it <= 5

const children: List<Child> = [0, 1, 2, 3, 4, 5, 6]
const topics: List<Topic> = [0, 1, 2]

// The days that each topic has when it's planned. A meeting can be added on any day, or moved to
// it.
const usual_days: List<List<Day>> = [[6, 15], [10, 17], [22]]

type Step =
  | report(Child, Day)
  | report_whole_topic(Child, Topic)
  | take_back(Child, Day)
  | enter_days(Child, first: Day, last: Day)
  | take_back_days(Child, first: Day, last: Day)
  | accept(Child, Topic)
  | decline(Child, Topic)
  | give_back(Child, Topic)
  | ask_again(Child, Topic)
  | join(Child)
  | leave(Child)
  | add_member(Child)
  | promote(Child)
  | remove_member(Child)
  | set_chairs(Few)
  | set_days_to_answer(Few)
  | add_topic(Topic)
  | cancel_topic(Topic)
  | add_meeting(Topic, Day)
  | move_meeting(Topic, day: Day, new_day: Day)
  | cancel_meeting(Topic, Day)
  | two_days_pass

// ## The model
// It's always early morning, before that day's meeting and its deadlines. Unlike the server, this
// has one list of members and one count of chairs, and only notes a meeting's once it has begun.

type Answer = not_asked | offered(last_day: Int, serial: Int) | guest | passed(why: Text)

data Attendance { members: Int, chairs: Int }

type Model {
  today: Int = 1,
  chairs: Int = 3,
  days_to_answer: Int = 3,
  members: List<Child> = [0, 1, 2],  // in the order that they became members
  by_wait: List<Child> = [3, 4, 5, 6],
  days: List<List<Day>> = usual_days,  // by topic, and empty for one that's canceled
  away: Set<(Child, Day)> = Set(),     // whether or not there's a meeting
  no_chair_yet: Set<(Child, Day)> = Set(),
  past: Map<Day, Attendance> = Map(),
  answers: List<List<Answer>> = List.filled(3, List.filled(7, Answer.not_asked)),  // by topic
  offers_made: Int = 0,
}

fn Model.has_begun(self, topic: Topic) -> Bool { @days[topic].any(day => day < @today) }
fn Model.days_left(self, topic: Topic) -> List<Day> { @days[topic].filter(day => day >= @today) }
fn Model.topic_on(self, day: Day) -> Topic? { copy topics.first_where(it => @days[it].has(day)) }
fn Model.guests(self, topic: Topic) -> Int { @answers[topic].count(it => it is :guest) }
fn Model.offers(self, topic: Topic) -> Int { @answers[topic].count(it => it is :offered(_, _)) }
fn Model.turns(self, child: Child) -> Int { @answers.count(it => it[child] is :guest) }

// The sort is stable, so a tie stays in order of wait.
fn Model.line(self) -> List<Child> { @by_wait.sorted_by(child => @turns(child)) }

// A member who is finishing a topic as its guest has a guest's chair there, and not a member's.
fn Model.has_chair(self, child: Child, topic: Topic) -> Bool {
  @members.has(child) and @answers[topic][child] is not :guest
}

fn Model.clashes(self, child: Child, topic: Topic) -> Bool {
  @days[topic].any(day => @away.has((child, day)))
}

fn Model.may_ask(self, child: Child, topic: Topic) -> Bool {
  @answers[topic][child] is :not_asked and not @clashes(child, topic)
}

// The members who have reported no absence.
fn Model.expected(self, topic: Topic, day: Day) -> List<Child> {
  @members.filter(child => @has_chair(child, topic) and not @away.has((child, day)))
}

fn Model.is_seated(self, child: Child, day: Day) -> Bool {
  topic = @topic_on(day) else return false
  @answers[topic][child] is :guest
    or (@expected(topic, day).has(child) and not @no_chair_yet.has((child, day)))
}

fn Model.attendance(self, topic: Topic, day: Day) -> Attendance {
  members = @expected(topic, day).count(child => not @no_chair_yet.has((child, day)))
  @past.get(day) else Attendance { members, chairs: @chairs }
}

// The chairs that are left after the members and the confirmed guests.
fn Model.left_on(self, topic: Topic, day: Day) -> Int {
  Attendance { members, chairs } = @attendance(topic, day)
  chairs - members - @guests(topic)
}

fn Model.spare(self, topic: Topic) -> Int {
  (@days[topic].map(day => @left_on(topic, day)).min() else 0) - @offers(topic)
}

fn Model.has_room(self) -> Bool {
  @members.size <= @chairs and topics.all(it => @days[it].all(day => @left_on(it, day) >= 0))
}

// None if the step is refused. Whatever it is, that's so if it leaves someone without a chair.
fn Model.after(self, step: Step) -> Model? {
  var next = copy self
  if not (next.apply(step) and next.has_room()) { return none }
  next.settle()
  next
}

fn Model.apply(edit self, step: Step) -> Bool {
  match step {
    :report(child, day) | :take_back(child, day) => {
      topic = @topic_on(day) else return false
      if day < @today or not @has_chair(child, topic) { return false }
      @set_away(child, day, step is :report(_, _))
    }
    :enter_days(child, first, last) | :take_back_days(child, first, last) => {
      if not (@today <= first <= last and (@members + @by_wait).has(child)) { return false }
      for day in first..=last { @set_away(child, Day(day), step is :enter_days(_, _, _)) }
    }
    :report_whole_topic(child, topic) =>
      return usual_days[topic].all(day => @apply(:report(child, day)))
    :accept(child, topic) => {
      if @answers[topic][child] is not :offered(_, _) { return false }
      @answers[topic][child] = :guest
      @pass_on_offers_to(child)
    }
    :decline(child, topic) => {
      if @answers[topic][child] is not :offered(_, _) { return false }
      @answers[topic][child] = :passed("declined")
    }
    :give_back(child, topic) => {
      if @answers[topic][child] is not :guest or @has_begun(topic) { return false }
      @answers[topic][child] = :passed("gave_back")
    }
    :ask_again(child, topic) => {
      if @days[topic].is_empty() or @has_begun(topic) { return false }
      if @answers[topic][child] is :passed(_) { @answers[topic][child] = :not_asked }
    }
    :join(child) => {
      if @members.has(child) or @by_wait.has(child) { return false }
      @by_wait.push(child)
    }
    :leave(child) => {
      @away.retain(it => it.0 != child)
      return @stop_waiting(child)
    }
    :add_member(child) => {
      if @members.has(child) or @by_wait.has(child) { return false }
      @members.push(child)
      for topic in topics {
        for day in @days_left(topic) {
          if @expected(topic, day).has(child) { @no_chair_yet.add((child, day)) }
        }
      }
    }
    :promote(child) => {
      kept = topics.filter(it => @answers[it][child] is :guest).flat_map(it => copy @days[it])
      if not (@stop_waiting(child) and @apply(:add_member(child))) { return false }
      for day in kept { @no_chair_yet.swap_remove((child, day)) }
    }
    :remove_member(child) => {
      @away.retain(it => it.0 != child)
      @no_chair_yet.retain(it => it.0 != child)
      _ = @members.remove(@members.find(child) else return false)
    }
    :set_chairs(count) => @chairs = count
    :set_days_to_answer(count) => @days_to_answer = count
    :add_topic(topic) => return usual_days[topic].all(day => @add_day(topic, day))
    :cancel_topic(topic) => {
      if @days[topic].is_empty() or @has_begun(topic) { return false }
      for day in copy @days[topic] { @cancel_day(topic, day) }
      @answers[topic].fill(:not_asked)
    }
    :add_meeting(topic, day) =>
      return 0 < @days_left(topic).size and @days[topic].size < 16 and @add_day(topic, day)
    :move_meeting(topic, day, new_day) => {
      if not (@days_left(topic).has(day) and @add_day(topic, new_day)) { return false }
      for child in @expected(topic, new_day) {
        earlier = @members[..@members.find(child) else never]
        is_behind = @away.has((child, day)) and earlier.any(it => @no_chair_yet.has((it, day)))
        if @no_chair_yet.has((child, day)) or is_behind { @no_chair_yet.add((child, new_day)) }
      }

      @cancel_day(topic, day)
    }
    :cancel_meeting(topic, day) => {
      if not @days_left(topic).has(day) or @days[topic].size == 1 { return false }
      @cancel_day(topic, day)
    }
    :two_days_pass => {
      for topic in topics {
        for day in @days_left(topic) {
          if day < @today + 2 { @past[day] = @attendance(topic, day) }
        }
      }

      @today += 2
    }
  }

  true
}

fn Model.set_away(edit self, child: Child, day: Day, is_away: Bool) {
  if is_away {
    @away.add((child, day))
    @no_chair_yet.swap_remove((child, day))
  } else {
    @away.swap_remove((child, day))
  }
}

fn Model.add_day(edit self, topic: Topic, day: Day) -> Bool {
  if day < @today or @topic_on(day) is not none { return false }
  @days[topic].push(day)
  @days[topic].sort()
  true
}

fn Model.cancel_day(edit self, topic: Topic, day: Day) {
  @days[topic].retain(other => other != day)
  @no_chair_yet.retain(it => it.1 != day)
}

fn Model.stop_waiting(edit self, child: Child) -> Bool {
  _ = @by_wait.remove(@by_wait.find(child) else return false)
  for topic in topics {
    if not @has_begun(topic) and @answers[topic][child] is not :passed(_) {
      @answers[topic][child] = :not_asked
    }
  }

  true
}

fn Model.pass_on_offers_to(edit self, child: Child) {
  ahead = copy @line()[..@line().find(child) else never]
  for topic in topics {
    if @answers[topic][child] is :offered(_, _) and ahead.any(other => @may_ask(other, topic)) {
      @answers[topic][child] = :not_asked
    }
  }
}

fn Model.settle(edit self) {
  for topic in topics {
    for day in @days_left(topic) {
      for child in copy @members {
        if @left_on(topic, day) > 0 { @no_chair_yet.swap_remove((child, day)) }
      }
    }

    for child in children {
      if @answers[topic][child] is :offered(last_day, _)
          and (last_day < @today or @has_begun(topic)) {
        @answers[topic][child] = :passed("no_answer")
      }

      if @answers[topic][child] is :offered(_, _) and @clashes(child, topic) {
        @answers[topic][child] = :not_asked
      }
    }

    while @spare(topic) < 0 {
      newest =
        children.max_by(it => if @answers[topic][it] is :offered(_, serial) { serial } else { -1 })
      @answers[topic][newest else never] = :not_asked
    }

    for child in @line() {
      if @has_begun(topic) or @spare(topic) == 0 or not @may_ask(child, topic) { continue }

      @answers[topic][child] = :offered(@today + @days_to_answer, @offers_made)
      @offers_made += 1
    }
  }
}

fn Model.dates_to_come(self, marks: Set<(Child, Day)>, child: Child) -> List<Date> {
  marks.keys().filter(it => it.0 == child and it.1 >= @today).map(it => march(it.1)).sorted()
}

// What a leader's list says of this child and this topic, if anything.
fn Model.status(self, child: Child, topic: Topic) -> Text? {
  if @days_left(topic).is_empty() { return none }
  match @answers[topic][child] {
    :not_asked => none
    :guest => "confirmed"
    :offered(last_day, _) => "offered until {march(Day(min(last_day, @days[topic][0])))}"
    :passed(why) => if @has_begun(topic) { none } else { why }
  }
}

// ## The server
// The children belong to two families, and neither parent is the leader. So `State.rules` judges
// each step as it would a real parent's.

type Real { leader: TestClient, parents: List<TestClient>, ids: List<Text>, topic_ids: List<Text> }

const parent_names: List<Text> = ["ann", "bob"]

fn Real.new() -> Real {
  var real = Real {
    leader: set_up_room(3),
    parents: parent_names.map(name => joined(name)),
    ids: [],
    topic_ids: [],
  }

  real.ids =
    children.map(child => if child < 3 { real.add_member(child) } else { real.join(child) })
  real.topic_ids = usual_days.map(days => plan(real.leader, "Topic", days))
  real
}

fn Real.parent(self, child: Child) -> read TestClient { @parents[child % 2] }

fn Real.add_member(self, child: Child) -> Text {
  add_member_for(@leader, "Child {child}", parent_names[child % 2])
}

fn Real.join(self, child: Child) -> Text {
  @parent(child).send(Server.family.join_waiting_list(Profile { name: "Child {child}" }))
}

fn Real.expect_same_child(self, child: Child, id: Str) { expect id == @ids[child] }

// `shown` is how things were before the step, for the calls that say what the person saw.
fn Real.apply(edit self, step: Step, shown: Model) {
  match step {
    :report(child, day) => @parent(child).send(Server.attendance.report(@ids[child], [march(day)]))
    :report_whole_topic(child, topic) =>
      @parent(child).send(Server.attendance.report(@ids[child], usual_days[topic].map(march)))
    :take_back(child, day) =>
      @parent(child).send(Server.attendance.take_back(@ids[child], march(day)))
    :enter_days(child, first, last) =>
      @parent(child).send(Server.days_away.enter(@ids[child], march(first), march(last)))
    :take_back_days(child, first, last) =>
      @parent(child).send(Server.days_away.take_back(@ids[child], march(first), march(last)))
    :accept(child, topic) => {
      dates = shown.days[topic].map(march)
      invitation = Invitation { topic_id: @topic_ids[topic], child_id: @ids[child], dates }
      @parent(child).send(Server.places.accept(Seen.of(invitation)))
    }
    :decline(child, topic) =>
      @parent(child).send(Server.places.decline(@topic_ids[topic], @ids[child]))
    :give_back(child, topic) =>
      @parent(child).send(Server.places.give_back(@topic_ids[topic], @ids[child]))
    :ask_again(child, topic) =>
      @parent(child).send(Server.places.ask_again(@topic_ids[topic], @ids[child]))
    :join(child) => @expect_same_child(child, @join(child))
    :leave(child) => @parent(child).send(Server.family.leave_waiting_list(@ids[child]))
    :add_member(child) => @expect_same_child(child, @add_member(child))
    :promote(child) => _ = @leader.send(Server.roster.make_member(@ids[child]))
    :remove_member(child) => @leader.send(Server.roster.remove_member(@ids[child]))
    :set_chairs(count) => change_settings(@leader, it => it.chairs = count)
    :set_days_to_answer(count) => change_settings(@leader, it => it.days_to_answer = count)
    :add_topic(topic) => @topic_ids[topic] = plan(@leader, "Topic", usual_days[topic])
    :cancel_topic(topic) =>
      @leader.send(Server.planning.cancel_topic(@topic_ids[topic], Seen.of(shown.guests(topic))))
    :add_meeting(topic, day) =>
      @leader.send(Server.planning.add_meeting(@topic_ids[topic], march(day)))
    :move_meeting(topic, day, new_day) =>
      @leader.send(Server.planning.move_meeting(@topic_ids[topic], march(day), march(new_day)))
    :cancel_meeting(topic, day) =>
      @leader.send(Server.planning.cancel_meeting(@topic_ids[topic], march(day)))
    :two_days_pass => {
      move_clock(48h)
      wait(3s)
    }
  }
}

fn describe(status: PlaceStatus) -> Text {
  match status {
    :confirmed => "confirmed"
    :offered(deadline) => "offered until {deadline.date}"
    :passed(why) => why.name
  }
}

// This takes from the model only who the members are and what they've reported, so it holds however
// the model gives out chairs.
fn expect_members_to_come_first(real: Real, model: Model) {
  for summary in real.leader.send(Server.schedule.all()).topics {
    for meeting in summary.meetings {
      if meeting.has_begun or meeting.offered + meeting.spare == 0 { continue }
      day = meeting.date.day
      expect meeting.members == model.expected(model.topic_on(day) else never, day).size
    }
  }
}

// Whatever the step was, nobody who had a chair at a meeting, as a guest or as a member, is left
// waiting for one. And while a member is waiting, nobody who joined after them has gained one.
fn expect_chairs_to_be_fair(real: Real, earlier: Model, step: Step, members: [Child]) {
  rows = real.leader.send(Server.roster.members())
  in_order =
    members.map(child => copy (rows.first_where(it => it.id == real.ids[child]) else never))
  for at, child in members {
    for date in in_order[at].no_chair {
      day = if step is :move_meeting(_, from, to) and to == date.day { from } else { date.day }
      expect not earlier.is_seated(child, day)
      for newer in at + 1..members.size {
        expect (in_order[newer].away + in_order[newer].no_chair).has(date)
          or earlier.is_seated(members[newer], day)
      }
    }
  }
}

fn expect_to_agree(real: Real, model: Model) {
  planned = topics.filter(it => not model.days[it].is_empty()).sorted_by(it => model.days[it][0])
  rows = real.leader.send(Server.roster.waiting())
  expect rows.map(row => copy row.id) == model.line().map(child => copy real.ids[child])
  for at, child in model.line() {
    expect rows[at].turns == model.turns(child)
    expect rows[at].places.map(it => (copy it.topic_id, describe(it.status)))
      == planned.filter_map(topic => (copy real.topic_ids[topic], try model.status(child, topic)))
    expect rows[at].passed_over.map(it => (copy it.topic_id, copy it.dates))
      == planned
        .filter(
          it => not model.has_begun(it)
            and model.answers[it][child] is :not_asked
            and model.clashes(child, it)
        )
        .map(
          it => (
            copy real.topic_ids[it],
            model.days[it].filter(day => model.away.has((child, day))).map(march),
          )
        )
  }

  members = real.leader.send(Server.roster.members())
  expect members.size == model.members.size
  for child in model.members {
    row = members.first_where(it => it.id == real.ids[child]) else panic("a member isn't listed")
    expect row.away == model.dates_to_come(model.away, child).filter(date => {
      model.topic_on(date.day) is some(topic) and model.has_chair(child, topic)
    })

    expect row.no_chair == model.dates_to_come(model.no_chair_yet, child)
  }

  for child in real.parents.flat_map(parent => parent.send(Server.family.children())) {
    number = children[real.ids.find(child.id) else never]
    expect child.days_away.flat_map(it => it.first.through(it.last))
      == model.dates_to_come(model.away, number)
  }

  summaries = real.leader.send(Server.schedule.all()).topics
  expect summaries.map(it => copy it.id) == planned.map(topic => copy real.topic_ids[topic])
  for at, topic in planned {
    expect summaries[at].meetings.map(it => it.date) == model.days[topic].map(march)
    for meeting in summaries[at].meetings {
      Attendance { members: coming, chairs } = model.attendance(topic, meeting.date.day)
      expect (meeting.members, meeting.guests, meeting.offered)
        == (coming, model.guests(topic), model.offers(topic))
      expect meeting.spare >= 0
        and meeting.members + meeting.guests + meeting.offered + meeting.spare == chairs
    }
  }
}

// Returns whether the step was allowed.
fn take_step(edit real: Real, edit model: Model, step: Step) -> Bool {
  next = model.after(step)
  if next is some(allowed) {
    real.apply(step, model)
    expect_chairs_to_be_fair(real, model, step, allowed.members)
    model = allowed
  } else {
    expect real.apply(step, model) fails e and e.kind is :invalid | :not_found
  }

  expect_members_to_come_first(real, model)
  expect_to_agree(real, model)
  next is not none
}

// ## The tests

// The steps of the same kind, for each child, topic or day that it could be about.
fn steps_like(step: Step, model: Model) -> List<Step> {
  pairs = children.flat_map(child => topics.map(topic => (child, topic)))
  meetings = topics.flat_map(topic => model.days[topic].map(day => (topic, day)))
  match step {
    :report(child, _) => meetings.map(it => Step.report(child, it.1))
    :report_whole_topic(_, topic) => children.map(it => Step.report_whole_topic(it, topic))
    :take_back(_, _) => model.away.keys().map(it => Step.take_back(it.0, it.1))
    :enter_days(child, _, _) => meetings.map(it => Step.enter_days(child, it.1, it.1))
    :take_back_days(_, _, last) =>
      model.away.keys().map(it => Step.take_back_days(it.0, it.1, max(it.1, last)))
    :accept(_, _) => pairs.map(it => Step.accept(it.0, it.1))
    :decline(_, _) => pairs.map(it => Step.decline(it.0, it.1))
    :give_back(_, _) => pairs.map(it => Step.give_back(it.0, it.1))
    :ask_again(_, _) => pairs.map(it => Step.ask_again(it.0, it.1))
    :join(_) => children.map(it => Step.join(it))
    :add_member(_) => children.map(it => Step.add_member(it))
    :promote(_) => children.map(it => Step.promote(it))
    :move_meeting(_, _, new_day) => meetings.map(it => Step.move_meeting(it.0, it.1, new_day))
    :cancel_meeting(_, _) => meetings.map(it => Step.cancel_meeting(it.0, it.1))
    else => []
  }
}

// Random steps alone would seldom add up to a place, so this begins with one in every topic.
const first_steps: List<Step> = [
  :report(0, 6), :report(1, 15), :report(2, 10), :report(2, 17), :report(0, 22),
]

type Steps = List<Step> where 30 <= it.size <= 60

fn play_steps(steps: [Step]) {
  play(() => {
    var real = Real(), model = Model {}
    for step in steps {
      if model.today > 24 { return }

      // The model has no room for a fourth topic.
      if step is :add_topic(topic) and not model.days[topic].is_empty() { continue }

      // Most random steps are refused, so each is followed by one of its kind that does something.
      if take_step(edit real, edit model, step) { continue }
      useful = steps_like(step, model).filter(it => model.after(it) is some(next) and next != model)
      if useful.size > 0 { _ = take_step(edit real, edit model, sim.one_of(useful)) }
    }
  })
}

test "the server agrees with a plain model of the rules" (steps: Steps) with scenarios {
  set_time_limit(5m)
  play_steps(first_steps + steps)
}

// Guests take two members' chairs in the first two topics. Those members then leave and come back
// in the other order, so that who became a member first isn't who was listed first.
const crowding_steps: List<Step> = [
  :remove_member(0), :remove_member(1), :accept(3, 0), :accept(4, 0), :accept(5, 1), :accept(6, 1),
  :add_member(1), :add_member(0),
]

test "they agree when two members begin without a chair" (steps: Steps) with scenarios {
  set_time_limit(5m)
  play_steps(crowding_steps + steps)
}

// Three guests have chairs in the first topic, and one is left for three members.
const contesting_steps: List<Step> = [
  :set_chairs(4), :remove_member(0), :remove_member(1), :remove_member(2), :cancel_topic(1),
  :cancel_topic(2), :accept(3, 0), :accept(4, 0), :accept(5, 0), :add_member(2), :add_member(1),
  :add_member(0),
]

// Just the steps that change who has a chair in that topic, on few enough days that they meet.
type Slot = Int where 0 <= it <= 2
const slot_days: List<Day> = [6, 15, 20]

type ChairStep =
  | away(Child, Slot)
  | back(Child, Slot)
  | away_and_move(Child, from: Slot, to: Slot)
  | move(from: Slot, to: Slot)
  | promote(Child)
  | add_member(Child)
  | remove_member(Child)

type ChairSteps = List<ChairStep> where 10 <= it.size <= 25

fn ChairStep.steps(self) -> List<Step> {
  match self {
    :away(child, slot) => [:enter_days(child, slot_days[slot], slot_days[slot])]
    :back(child, slot) => [:take_back_days(child, slot_days[slot], slot_days[slot])]
    :away_and_move(child, from, to) =>
      ChairStep.away(child, from).steps() + ChairStep.move(from, to).steps()
    :move(from, to) => [:move_meeting(0, slot_days[from], slot_days[to])]
    :promote(child) => [:promote(child)]
    :add_member(child) => [:add_member(child)]
    :remove_member(child) => [:remove_member(child)]
  }
}

test "they agree on who has a chair while there aren't enough" (steps: ChairSteps) with scenarios {
  set_time_limit(5m)
  play_steps(contesting_steps + steps.flat_map(it => it.steps()))
}

// Every topic has two places, and three of the waiting children are away on days that a meeting
// has or may be added on.
const traveling_steps: List<Step> = [
  :enter_days(0, 1, 31), :enter_days(1, 1, 31), :enter_days(3, 1, 5), :enter_days(4, 15, 21),
  :enter_days(5, 23, 31),
]

test "they agree when several families begin with long trips" (steps: Steps) with scenarios {
  set_time_limit(5m)
  play_steps(traveling_steps + steps)
}

// Each step has whether it's allowed, worked out by hand, so this checks the model too.
const term: List<(Step, Bool)> = [
  (:accept(3, 0), true),  // and child 3's other offers pass on
  (:take_back(0, 6), false),
  (:add_meeting(0, 8), false),
  (:move_meeting(0, 6, 8), false),
  (:enter_days(0, 9, 7), false),
  (:enter_days(0, 7, 9), true),
  (:move_meeting(0, 6, 8), true),
  (:move_meeting(0, 8, 6), true),
  (:take_back_days(0, 5, 9), false),
  (:take_back_days(0, 7, 9), true),
  (:decline(4, 1), true),
  (:ask_again(4, 1), true),
  (:accept(4, 1), false),  // since child 5 has it by now
  (:promote(6), false),
  (:set_days_to_answer(1), true),
  (:set_chairs(4), true),
  (:accept(4, 0), true),
  (:set_chairs(3), false),
  (:promote(6), true),  // who has no chair yet in the first topic
  (:report(6, 6), true),
  (:take_back(6, 6), false),
  (:give_back(4, 0), true),  // and child 6 is seated on the 15th
  (:take_back(6, 6), true),
  (:accept(5, 1), true),
  (:cancel_topic(1), true),
  (:add_topic(1), true),
  (:report_whole_topic(1, 1), true),
  (:cancel_meeting(2, 22), false),
  (:add_meeting(2, 29), true),
  (:cancel_meeting(2, 29), true),
  (:leave(4), true),
  (:join(4), true),
  (:two_days_pass, true),
  (:two_days_pass, true),
  (:two_days_pass, true),  // The first topic has begun.
  (:give_back(3, 0), false),
  (:cancel_topic(0), false),
  (:remove_member(2), true),
  (:promote(3), true),  // who finishes it as its guest
  (:report(3, 15), false),
  (:add_meeting(0, 20), true),
  (:add_member(2), false),
  (:remove_member(3), true),
  (:add_member(2), true),     // who has no chair yet on the 20th
  (:take_back(2, 20), true),  // which changes nothing, since they aren't away
  (:report(2, 20), true),
  (:take_back(2, 20), false),
  (:move_meeting(0, 6, 25), false),
  (:move_meeting(0, 20, 25), false),  // since that absence is an ordinary one
  (:move_meeting(2, 22, 8), true),
]

test "the server and the model go through a term that has every kind of step" with scenarios {
  play(() => {
    var real = Real(), model = Model {}
    for (step, is_allowed) in first_steps.map(step => (step, true)) + term {
      expect (step, take_step(edit real, edit model, step)) == (step, is_allowed)
    }
  })
}
