// The five minutes that an email about an offer waits. The scenes begin at 9 AM on March 1.
import server/scenarios { Checkpoint, checkpoint, kill, last_as_reply, move_clock, start, wait }
import ./main { play }
import ./sample_circle { Family, Sample, full_circle, waiting_family }

with scenarios

// Ada is away on March 6, so her absence on the 13th is all that Wes's offer needs.
fn nearly_offered() -> (Sample, Family) {
  (circle, wes, _) = (full_circle(), waiting_family("Wes"), waiting_family("Xia"))
  circle.ada.report([6])
  move_clock(5h)
  (circle, wes)
}

// This takes two minutes.
fn slip_ten_times(ada: Family) {
  for _ in 0..10 {
    ada.report([13])
    wait(6s)
    ada.take_back(13)
    wait(6s)
  }
}

fn subjects(since: Checkpoint) -> List<Text> {
  since.outgoing_calls("MAIL").map(call => Text(last_as_reply([call]).header("subject")))
}

fn last_email_has(since: Checkpoint, text: Str) -> Bool {
  last_as_reply(since.outgoing_calls("MAIL wes-parent@example.com")).contains(text)
}

const offered: Text = "A guest place for Wes in Knots"
const withdrawn: Text = "The place in Knots is no longer on offer"

test "an offer that comes and goes within five minutes is never emailed" {
  play(() => {
    ((circle, _), since) = (nearly_offered(), checkpoint())
    slip_ten_times(circle.ada)
    wait(1h)
    expect subjects(since) == []
  })
}

test "an offer shows at once, and is emailed five minutes after the first change, restart or not" {
  play(() => {
    ((circle, wes), since) = (nearly_offered(), checkpoint())
    slip_ten_times(circle.ada)
    circle.ada.report([13])
    expect wes.offers() == ["Knots"]

    wait(1m)
    if each(false, true) {
      kill()
      start([])
    }

    wait(115s)
    expect subjects(since) == []
    wait(10s)
    expect subjects(since) == [offered] and last_email_has(since, "by Thursday, March 4 at 8:00 PM")
    wait(1h)
    expect subjects(since).size == 1
  })
}

test "an offer that comes back is only emailed again if its deadline is new" {
  play(() => {
    (circle, _) = nearly_offered()
    circle.ada.report([13])
    wait(3h)

    since = checkpoint()
    for expected in [List<Text>(), [offered]] {
      circle.ada.take_back(13)
      wait(1m)
      circle.ada.report([13])
      wait(24h)
      expect subjects(since) == expected
    }

    expect last_email_has(since, "by Friday, March 5 at 8:00 PM")
    circle.ada.take_back(13)
    wait(295s)
    expect subjects(since) == [offered]
    wait(10s)
    expect subjects(since) == [offered, withdrawn]
  })
}
