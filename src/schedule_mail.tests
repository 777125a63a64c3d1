// The emails that tell the members of a meeting that's off, or of a new usual time. The scenes
// begin at noon on March 1, with Knots planned for March 6 and 13.
import calls { Seen }
import test_tabs
import time { Date }
import server/scenarios { checkpoint, kill, set_peer, start, wait }
import ./inbox { meetings_in, only_email, subjects }
import ./main { play }
import ./planning
import ./roster
import ./sample_circle {
  change_parents, change_settings, circle_at_noon, march, plan, skip_to, time_until,
}

with scenarios

// The lines of an email, without the link that ends them all.
fn lines_of(email: Str) -> List<Text> {
  email.cut_text("Sign in with").0.trim().lines().map(it => Text(it))
}

test "on a snow day, each member's parent is told at once that the meeting is off" {
  play(() => {
    (circle, wes, _) = circle_at_noon()
    circle.ada.report([6, 13])
    wes.accept("Knots")
    skip_to(13, 7)
    since = checkpoint()
    circle.cancel(13)
    for delay in [5s, 1h] {
      wait(delay)
      for name in ["ann", "bob"] {
        expect subjects(name, since) == ["Knots is off on March 13"]
        expect lines_of(only_email(name, since))
          == ["Knots is off on March 13.", "", "It has no more meetings."]
      }

      expect subjects("wes-parent", since) == ["Knots has new dates or times"]
      expect since.outgoing_calls("MAIL").size == 3
    }
  })
}

test "a new time brings one email for all the topics, a canceled topic another, and a place none" {
  play(() => {
    (circle, _, _) = circle_at_noon()
    (primes, since_start) = (plan(circle.leader, "Primes", [20, 27]), checkpoint())
    change_settings(circle.leader, it => it.time.hour = 15)
    wait(5s)
    for name in ["ann", "bob"] {
      expect subjects(name, since_start) == ["Math Circle now meets at 3:00 PM"]
      expect lines_of(only_email(name, since_start)) == [
        "Math Circle now meets at 3:00 PM.",
        "",
        "The next meeting is Knots, on Saturday, March 6 at 3:00 PM.",
      ]
    }

    since = checkpoint()
    circle.leader.send(Server.planning.cancel_topic(primes, Seen.of(0)))
    wait(5s)
    for name in ["ann", "bob"] {
      expect lines_of(only_email(name, since))
        == ["Primes is off on March 20 and March 27.", "", "It has no more meetings."]
    }

    change_settings(circle.leader, it => it.place = "The library")
    change_settings(circle.leader, it => it.zone_name = "America/Chicago")
    circle.add(20)
    wait(1h)
    expect since_start.outgoing_calls("MAIL").size == 4
  })
}

test "the email that a meeting is off outlasts an outage and a restart, unless it's back on" {
  play(() => {
    (circle, _, _) = circle_at_noon()
    set_peer("smtp", :down)
    circle.cancel(13)
    wait(5s)
    fate = each("stands", "added back", "another topic has the date", "member left")
    match fate {
      "added back" => circle.add(13)
      "another topic has the date" => _ = plan(circle.leader, "Primes", [13])
      "member left" => circle.leader.send(Server.roster.remove_member(circle.ada.child_id))
      else => {}
    }

    kill()
    start([])
    wait(12m)
    since = checkpoint()
    set_peer("smtp", :ok)
    wait(1h)
    for name in ["ann", "bob"] {
      if fate == "added back" or (fate == "member left" and name == "ann") {
        expect subjects(name, since) == []
        continue
      }

      expect lines_of(only_email(name, since)) == [
        "Knots is off on March 13.",
        "",
        "Its meetings to come are now:",
        "- Saturday, March 6 at 10:00 AM",
      ]
    }
  })
}

test "the email that a meeting is off still goes once its date has passed" {
  play(() => {
    (circle, _, _) = circle_at_noon()
    skip_to(6, 7)
    set_peer("smtp", :down)
    circle.cancel(6)
    wait(time_until(11, 12))
    since = checkpoint()
    set_peer("smtp", :ok)
    wait(1h)
    for name in ["ann", "bob"] {
      expect subjects(name, since) == ["Knots is off on March 6"]
      expect meetings_in(only_email(name, since)) == ["- Saturday, March 13 at 10:00 AM"]
    }
  })
}

test "a move, a canceled meeting and a new time that are held up each give the meetings as they are" {
  play(() => {
    (circle, _, _) = circle_at_noon()
    set_peer("smtp", :down)
    circle.move(13, 20)
    circle.cancel(6)
    change_settings(circle.leader, it => it.time.minute = 30)
    kill()
    start([])
    wait(12m)
    since = checkpoint()
    set_peer("smtp", :ok)
    wait(1h)
    for name in ["ann", "bob"] {
      expect subjects(name, since).sorted() == [
        "Knots has moved from March 13 to March 20",
        "Knots is off on March 6",
        "Math Circle now meets at 10:30 AM",
      ]

      for email in since.outgoing_calls("MAIL {name}@example.com") {
        expect meetings_in(email.body) == ["- Saturday, March 20 at 10:30 AM"]
          or email.body.contains("The next meeting is Knots, on Saturday, March 20 at 10:30 AM.")
      }
    }
  })
}

test "a canceled topic's email leaves out a date on which it has been planned again" {
  play(() => {
    (circle, _, _) = circle_at_noon()
    set_peer("smtp", :down)
    circle.leader.send(Server.planning.cancel_topic(circle.knots, Seen.of(0)))
    wait(5s)
    _ = plan(circle.leader, "Knots", [13, 20])
    since = checkpoint()
    set_peer("smtp", :ok)
    wait(1h)
    expect lines_of(only_email("ann", since)) == [
      "Knots is off on March 6.",
      "",
      "Its meetings to come are now:",
      "- Saturday, March 13 at 10:00 AM",
      "- Saturday, March 20 at 10:00 AM",
    ]
  })
}

test "a time that's changed again while mail is down is never emailed" {
  play(() => {
    (circle, _, _) = circle_at_noon()
    set_peer("smtp", :down)
    for hour in [15, 16] {
      change_settings(circle.leader, it => it.time.hour = hour)
      wait(5s)
    }

    since = checkpoint()
    set_peer("smtp", :ok)
    wait(1h)
    expect subjects("ann", since) == ["Math Circle now meets at 4:00 PM"]
  })
}

test "a new time skips a meeting that has begun, and isn't emailed once none is left" {
  play(() => {
    (circle, _, _) = circle_at_noon()
    skip_to(6, 11)
    since = checkpoint()
    change_settings(circle.leader, it => it.time.hour = 15)
    wait(5s)
    expect only_email("ann", since).contains("Knots, on Saturday, March 13 at 3:00 PM")

    skip_to(13, 16)
    change_settings(circle.leader, it => it.time.hour = 17)
    _ = plan(circle.leader, "Primes", [27])
    wait(1h)
    expect since.outgoing_calls("MAIL").size == 2
  })
}

test "each address gets one email, however many members it has and dates are off" {
  play(() => {
    (circle, _, _) = circle_at_noon()
    change_parents(circle, circle.ada.child_id, "ann@example.com", "al@example.com")
    change_parents(circle, circle.ben.child_id, "ann@example.com", "")
    september_4 = Date { year: 2027, month: 9, day: 4 }
    saturdays = List.filled_by(16, week => september_4.plus_days(week * 7) else never)
    (id, since) =
      (circle.leader.send(Server.planning.add_topic(saturdays, "Graphs", "")), checkpoint())
    circle.leader.send(Server.planning.cancel_topic(id, Seen.of(0)))
    wait(1h)
    expect since.outgoing_calls("MAIL").size == 2
    for name in ["ann", "al"] {
      expect only_email(name, since).contains("Graphs is off on September 4, September 11, ")
        and only_email(name, since).contains("December 11 and December 18.")
    }
  })
}

test "if the server crashes or its disk fails, a meeting is only off if its emails go" {
  play(() => {
    ((circle, _, _), since) = (circle_at_noon(), checkpoint())
    simulate(() => {
      _ = circle.leader.post_call(Server.planning.cancel_meeting(circle.knots, march(13)))
    })

    wait(15m)
    is_off = circle.summary().meetings.size == 1
    for name in ["ann", "bob"] { expect subjects(name, since).is_empty() != is_off }
  })
}

test "the leader is told who will be emailed" with test_tabs {
  play(() => {
    (circle, _, _) = circle_at_noon()
    tab = circle.leader.open_tab("/topics/{circle.knots}")
    told = "The members' parents get an email"
    tab.click("Change")
    if each(true, false) {
      tab.click("Cancel this topic")
    } else {
      tab.click("Meeting dates")
      tab.click("Remove Mar 13")
    }

    expect tab.screen().contains(told)
    expect circle.leader.open_tab("/settings").screen().contains("{told} about a new time")
  })
}
