// The emails about a meeting that has moved. The scenes begin at noon on March 1, with Knots
// planned for March 6 and 13.
import calls { Seen }
import time { Date }
import server/scenarios { checkpoint, kill, set_peer, start, wait }
import ./inbox { meetings_in, only_email, subjects }
import ./main { play }
import ./planning
import ./roster
import ./sample_circle {
  add_member_for, change_parents, change_settings, circle_at_noon, march, skip_to,
}
import ./schedule

with scenarios

test "each member's parent gets one email at once, and a waiting child's gets none" {
  play(() => {
    ((circle, _, _), since) = (circle_at_noon(), checkpoint())
    circle.move(6, 20)
    for delay in [5s, 1h] {
      wait(delay)
      for name in ["ann", "bob"] {
        expect subjects(name, since) == ["Knots has moved from March 6 to March 20"]
      }

      expect since.outgoing_calls("MAIL").size == 2
    }

    expect only_email("ann", since).lines()[..7] == [
      "Knots has moved from March 6 to Saturday, March 20 at 10:00 AM.",
      "",
      "Ada has a chair on March 20.",
      "",
      "Its meetings to come are now:",
      "- Saturday, March 13 at 10:00 AM",
      "- Saturday, March 20 at 10:00 AM",
    ]
  })
}

test "the email says which of that parent's members are away on the new date, and names no other" {
  play(() => {
    (circle, _, _) = circle_at_noon()
    circle.ada.report([6])
    circle.ada.enter_days(20, 20)
    since = checkpoint()
    circle.move(13, 20)
    wait(5s)
    expect only_email("ann", since).contains("Ada is away on March 20.")
    expect not only_email("bob", since).contains("Ada")
      and not only_email("bob", since).contains("away")
  })
}

test "a guest's parent gets one email about the new dates, and so does one who has an offer" {
  play(() => {
    (circle, wes, _) = circle_at_noon()
    circle.ada.enter_days(6, 21)
    wait(6m)
    (is_accepted, since) = (each(true, false), checkpoint())
    if is_accepted { wes.accept("Knots") }
    circle.move(13, 20)
    wait(295s)
    expect subjects("wes-parent", since).size == if is_accepted { 1 } else { 0 }
    wait(10s)
    expect subjects("wes-parent", since) == ["Knots has new dates or times"]

    wait(1h)
    email = only_email("wes-parent", since)
    expect meetings_in(email)
      == ["- Saturday, March 6 at 10:00 AM", "- Saturday, March 20 at 10:00 AM"]
    expect email.contains("by Thursday, March 4 at 8:00 PM") != is_accepted
  })
}

test "a topic's only meeting moves, as does one of sixteen, and each address gets one email" {
  play(() => {
    (circle, _, _) = circle_at_noon()
    change_parents(circle, circle.ada.child_id, "ann@example.com", "al@example.com")
    change_parents(circle, circle.ben.child_id, "ann@example.com", "")
    april_3 = Date { year: 2027, month: 4, day: 3 }
    saturdays = List.filled_by(20, week => april_3.plus_days(week * 7) else never)

    // Graphs goes from April 3 to 10, and Primes from May 1 to April 24.
    moves: List<(Text, List<Date>, Date)> = [
      ("Graphs", [april_3], saturdays[1]),
      ("Primes", saturdays[4..], saturdays[3]),
    ]
    for (title, dates, new_date) in moves {
      (id, since) = (circle.leader.send(Server.planning.add_topic(dates, title, "")), checkpoint())
      circle.leader.send(Server.planning.move_meeting(id, dates[0], new_date))
      expect circle.leader.send(Server.schedule.one(id)).meetings.map(it => it.date)
        == [new_date] + dates[1..]

      wait(1h)
      expect since.outgoing_calls("MAIL").size == 2
      (to_ann, to_al) = (only_email("ann", since), only_email("al", since))
      expect to_ann.contains("Ada") and to_ann.contains("Ben")
      expect to_al.contains("Ada") and not to_al.contains("Ben")
    }
  })
}

test "a new member's one email says whether they have a chair on the new date" {
  play(() => {
    (circle, wes, _) = circle_at_noon()
    circle.leader.send(Server.roster.remove_member(circle.ada.child_id))
    wes.accept("Knots")
    _ = add_member_for(circle.leader, "Cy", "cat")
    is_ben_away = each(false, true)
    if is_ben_away { circle.ben.enter_days(20, 20) }
    since = checkpoint()
    circle.move(13, 20)
    wait(1h)
    expect only_email("cat", since)
      .contains(if is_ben_away { "Cy has a chair on March 20." } else { "Cy has no chair yet" })
    expect subjects("ann", since) == []
  })
}

test "a member who is finishing the topic as its guest is still said to be away" {
  play(() => {
    (circle, wes, _) = circle_at_noon()
    circle.leader.send(Server.roster.remove_member(circle.ada.child_id))
    wes.accept("Knots")
    skip_to(7, 12)
    _ = circle.leader.send(Server.roster.make_member(wes.child_id))
    wes.enter_days(20, 20)
    since = checkpoint()
    circle.move(13, 20)
    wait(1h)
    expect subjects("wes-parent", since).sorted()
      == ["Knots has moved from March 13 to March 20", "Knots has new dates or times"]
    expect since.outgoing_calls("MAIL wes-parent@example.com")
      .any(it => it.body.contains("Wes is away on March 20."))
  })
}

test "no other change to the meetings is taken for a move" {
  play(() => {
    ((circle, _, _), since) = (circle_at_noon(), checkpoint())
    circle.leader.send(Server.planning.add_meeting(circle.knots, march(20)))
    circle.leader.send(Server.planning.cancel_meeting(circle.knots, march(13)))
    change_settings(circle.leader, it => it.time.hour = 11)
    wait(1h)
    expect subjects("ann", since)
      == ["Knots is off on March 13", "Math Circle now meets at 11:00 AM"]
    expect since.outgoing_calls("MAIL").size == 4
  })
}

test "the email outlasts an outage and a restart, unless it's no longer true" {
  play(() => {
    (circle, _, _) = circle_at_noon()
    set_peer("smtp", :down)
    circle.move(6, 4)
    wait(5s)
    fate = each("stands", "moved again", "canceled", "begun", "member left")
    match fate {
      "moved again" => circle.move(4, 20)
      "canceled" => circle.leader.send(Server.planning.cancel_topic(circle.knots, Seen.of(0)))
      "begun" => skip_to(4, 11)
      "member left" => circle.leader.send(Server.roster.remove_member(circle.ada.child_id))
      else => {}
    }

    kill()
    since = checkpoint()
    set_peer("smtp", :ok)
    start([])
    wait(1h)
    expect subjects("ann", since) == match fate {
      "stands" => ["Knots has moved from March 6 to March 4"]
      "moved again" => ["Knots has moved from March 4 to March 20"]
      "canceled" => ["Knots is off on March 4 and March 13"]
      else => []
    }
  })
}

test "if the server crashes or its disk fails, a move and its emails happen together or not at all" {
  play(() => {
    ((circle, _, _), since) = (circle_at_noon(), checkpoint())
    simulate(() => {
      _ = circle.leader.post_call(Server.planning.move_meeting(circle.knots, march(6), march(20)))
    })

    wait(15m)
    dates = circle.summary().meetings.map(it => it.date)
    has_moved = dates == [march(13), march(20)]
    expect has_moved or dates == [march(6), march(13)]
    for name in ["ann", "bob"] { expect subjects(name, since).is_empty() != has_moved }
  })
}
