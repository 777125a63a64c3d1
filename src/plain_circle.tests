// Plays generated steps on the server and on a plain model of NOTES.md, which shares no code with
// it, and expects them to agree after each one.
import calls { Seen }
import time
import server/scenarios { TestClient, move_clock, wait }
import ./attendance
import ./family
import ./main { play }
import ./model/child { Profile }
import ./places { Invitation }
import ./planning { march, plan }
import ./room { set_up_room }
import ./roster { add_member_for }
import ./schedule

// There are three members, three waiting children and three topics, each known by its number.
type Three = Int where 0 <= it <= 2

const meeting_days: List<List<time.Day>> = [[8, 15], [10, 17], [22]]

type Step =
  | report(member: Three, topic: Three, is_last: Bool)
  | take_back(member: Three, topic: Three, is_last: Bool)
  | accept(child: Three, topic: Three)
  | decline(child: Three, topic: Three)
  | give_back(child: Three, topic: Three)
  | leave_and_come_back(child: Three)
  | two_days_pass

fn day_of(topic: Three, is_last: Bool) -> time.Day {
  meeting_days[topic][if is_last { meeting_days[topic].size - 1 } else { 0 }]
}

// ## The model
// It's always early morning, before that day's meeting and its deadlines.

type Answer = not_asked | offered(last_day: Int, serial: Int) | guest | passed

type Model {
  today: Int = 1,
  away: Set<(Int, Int)> = Set(),  // member and day
  by_wait: List<Int> = [0, 1, 2],
  answers: List<List<Answer>> = List.filled(3, List.filled(3, Answer.not_asked)),  // by topic
  offers_made: Int = 0,
}

fn Model.has_begun(self, topic: Int) -> Bool { meeting_days[topic][0] < @today }
fn Model.away_on(self, day: Int) -> Int { @away.count(it => it.1 == day) }
fn Model.guests(self, topic: Int) -> Int { @answers[topic].count(it => it is :guest) }
fn Model.turns(self, child: Int) -> Int { @answers.count(it => it[child] is :guest) }

// The sort is stable, so a tie stays in order of wait.
fn Model.line(self) -> List<Int> { @by_wait.sorted_by(child => @turns(child)) }

fn Model.spare(self, topic: Int) -> Int {
  fewest_away = meeting_days[topic].map(day => @away_on(day)).min() else 0
  fewest_away - @answers[topic].count(it => it is :guest | :offered(_, _))
}

// Returns whether the step is allowed.
fn Model.apply(edit self, step: Step) -> Bool {
  match step {
    :report(member, topic, is_last) => {
      if day_of(topic, is_last) < @today { return false }
      @away.add((member, day_of(topic, is_last)))
    }
    :take_back(member, topic, is_last) => {
      day = day_of(topic, is_last)
      if day < @today or (@away.has((member, day)) and @away_on(day) == @guests(topic)) {
        return false
      }

      @away.swap_remove((member, day))
    }
    :accept(child, topic) => {
      if @answers[topic][child] is not :offered(_, _) { return false }
      @answers[topic][child] = :guest
      @pass_on_offers_to(child)
    }
    :decline(child, topic) => {
      if @answers[topic][child] is not :offered(_, _) { return false }
      @answers[topic][child] = :passed
    }
    :give_back(child, topic) => {
      if @answers[topic][child] is not :guest or @has_begun(topic) { return false }
      @answers[topic][child] = :passed
    }
    :leave_and_come_back(child) => {
      for topic in 0..3 {
        if not @has_begun(topic) and @answers[topic][child] is not :passed {
          @answers[topic][child] = :not_asked
        }
      }

      @by_wait.retain(other => other != child)
      @settle()
      @by_wait.push(child)
    }
    :two_days_pass => @today += 2
  }

  @settle()
  true
}

fn Model.pass_on_offers_to(edit self, child: Int) {
  ahead = copy @line()[..@line().find(child) else never]
  for edit answers in @answers {
    if answers[child] is :offered(_, _) and ahead.any(other => answers[other] is :not_asked) {
      answers[child] = :not_asked
    }
  }
}

fn Model.settle(edit self) {
  for topic in 0..3 {
    for child in 0..3 {
      if @answers[topic][child] is :offered(last_day, _)
          and (last_day < @today or @has_begun(topic)) {
        @answers[topic][child] = :passed
      }
    }

    while @spare(topic) < 0 {
      newest =
        [0, 1, 2].max_by(it => if @answers[topic][it] is :offered(_, serial) { serial } else { -1 })
      @answers[topic][newest else never] = :not_asked
    }

    for child in @line() {
      if @has_begun(topic) or @spare(topic) == 0 or @answers[topic][child] is not :not_asked {
        continue
      }

      @answers[topic][child] = :offered(@today + 3, @offers_made)
      @offers_made += 1
    }
  }
}

// ## The server
// The leader is every child's parent, since other tests cover who may act for whom.

type Real { parent: TestClient, members: List<Text>, waiting: List<Text>, topics: List<Text> }

fn Real.new() -> Real {
  parent = set_up_room(3)
  members = [0, 1, 2].map(n => add_member_for(parent, "Member {n}", "admin"))
  waiting = [0, 1, 2].map(n => parent.send(joining(n)))
  topics = meeting_days.map(days => plan(parent, "Topic", days))
  Real { parent, members, waiting, topics }
}

fn joining(child: Int) -> calls.ExportCall<Text> {
  Server.family.join_waiting_list(Profile { name: "Child {child}" })
}

fn Real.apply(self, step: Step) {
  match step {
    :report(member, topic, is_last) =>
      @parent.send(Server.attendance.report(@members[member], [march(day_of(topic, is_last))]))
    :take_back(member, topic, is_last) =>
      @parent.send(Server.attendance.take_back(@members[member], march(day_of(topic, is_last))))
    :accept(child, topic) => {
      dates = meeting_days[topic].map(march)
      invitation = Invitation { topic_id: @topics[topic], child_id: @waiting[child], dates }
      @parent.send(Server.places.accept(Seen.of(invitation)))
    }
    :decline(child, topic) => @parent.send(Server.places.decline(@topics[topic], @waiting[child]))
    :give_back(child, topic) =>
      @parent.send(Server.places.give_back(@topics[topic], @waiting[child]))
    :leave_and_come_back(child) => {
      @parent.send(Server.family.leave_waiting_list(@waiting[child]))
      expect @parent.send(joining(child)) == @waiting[child]
    }
    :two_days_pass => {
      move_clock(48h)
      wait(3s)
    }
  }
}

fn expect_to_agree(real: Real, model: Model) {
  rows = real.parent.send(Server.roster.waiting())
  expect rows.map(row => copy row.id) == model.line().map(child => copy real.waiting[child])
  for at, child in model.line() {
    expect rows[at].turns == model.turns(child)
    offered = rows[at].places.filter(it => it.status is :offered(_)).map(it => copy it.topic_id)
    expected = [0, 1, 2].filter(topic => model.answers[topic][child] is :offered(_, _))
    expect offered == expected.map(topic => copy real.topics[topic])
  }

  for topic, summary in real.parent.send(Server.schedule.all()).topics {
    for meeting in summary.meetings {
      expect meeting.members == 3 - model.away_on(meeting.date.day)
        and meeting.guests == model.guests(topic)
      expect meeting.members + meeting.guests + meeting.offered <= 3
    }
  }
}

// Random steps alone would seldom add up to a place, so this begins with one in every topic.
const first_steps: List<Step> = [
  :report(0, 0, false), :report(1, 0, true), :report(2, 1, false), :report(2, 1, true),
  :report(0, 2, false),
]

type Steps = List<Step> where it.size <= 40

test "the server agrees with a plain model of the rules" (steps: Steps) with scenarios {
  set_time_limit(5m)
  play(() => {
    real = Real()
    var model = Model {}
    for step in first_steps + steps {
      if model.today > 24 { return }
      if model.apply(step) {
        real.apply(step)
      } else {
        expect real.apply(step) fails e and e.kind is :invalid
      }

      expect_to_agree(real, model)
    }
  })
}
