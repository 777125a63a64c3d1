# Reviews

## 2027-01-09, at 4418ae3
Two small bugs, both in moving a meeting. I found no lost data, overfilled room, unfair offer or leak between families.

Unless it says otherwise, each input begins as the ticket's cases do: it's noon on March 1, Ada and Ben have the room's two chairs, Knots meets on March 6 and 13, and Wes and then Xia are waiting (`circle_at_noon` in src/sample_circle.tests).

### Bugs
**1. A move gives a free chair to a newer member, ahead of one who has waited longer for it.**
- Input: the leader sets four chairs, and Wes and Xia accept Knots. The leader adds Cy as a member, and then Dee, so both have "No chair yet" on both dates. Dee is away on March 13, and Ben on March 20. The leader moves March 13 to March 20.
- Right answer: Cy gets the chair that Ben leaves on March 20, and Dee has none yet. NOTES.md says that a chair which comes free, "for any reason, goes to whichever of them became a member first", and that a member who had no chair still has none "unless one is free on the new date".
- What it did: Dee got the chair. The emails said "Dee has a chair on March 20." and "Cy has no chair yet on March 20.", and the members list agreed. Without Dee's day away on March 13, when Knots no longer meets, the same move seats Cy.

**2. An offer that runs out at its emailed deadline is emailed as withdrawn, if a meeting has just moved.**
- Input: Ada is away from March 6 to 21, so Wes's parent is emailed an offer that runs until March 4 at 8 PM. At 7:57 that evening the leader moves March 13 to March 20, which leaves the deadline as it was. Nobody answers.
- Right answer: no email, as when there's no move. NOTES.md says that no email says an offer has gone if "it ran out at the deadline that was emailed".
- What it did: it sent "The place in Knots is no longer on offer", which says "We're sorry that we can no longer offer Wes a place", though the app has the offer as not answered. It does the same after a move on March 1, if mail is down from then until after the deadline.

### For the owner to decide
I saw each of these. Most are deliberate, but could hurt someone.
- **A snow day often can't be moved in a topic with a guest.** Ada is away on March 6 and 13, and Wes accepts. At 7 AM on March 13, a move to March 20 is refused, as it would be to any date on which no member is away. The leader is left to cancel the meeting and tell the members by hand, which the ticket meant to end.
- **A move can't always be undone.** With Cy and Dee as in bug 1, and only Dee away, on March 20, March 13 moves to March 20. Moving it straight back is refused with "A confirmed guest would have no chair on March 13", though everyone fitted a moment before.
- **Members may never hear that a date is off.** With mail held up, March 6 moves to March 20. If March 20 is then removed, they get no email at all. If it moves to March 27, their only email is headed "from March 20 to March 27", and just its list of dates shows that March 6 has gone.
- **A mistyped year is hard to see.** Moving March 13 to March 13, 2028 emails "Knots has moved from March 13 to March 13", with no year anywhere. Meeting dates shows none either, and the topic is headed "Mar 6 to Mar 13, 2028", though March 6 is in 2027.
- **The email about a gained chair is dropped if mail is down for over three days.** After 80 hours, the reminder still came and that email didn't, though the meeting was a week off and the page had promised it.
- **"Will miss" on the members list leaves out a member who is finishing a topic as its guest.** Their days away are in the next column.
- **Turns can be dodged by another spelling.** After Wes's turn, his parent added "Wes B", who was offered a topic ahead of Wes and Xia.
- **A stranger with any email address can read where and when the children meet,** and put eight made-up children on the list, each of whom can hold an offer for three days.
- **A disabled parent's child still gets offers,** and their emails. Nobody can answer, so the next child waits until each runs out.
- **A leader can answer for a family** by adding their own address to the child. The family isn't told of the address.
- **In a small circle the counts give away who is away.** With two members, Ben's parent sees that one is coming, and so knows Ada's dates.
- **A clock that's set back past a meeting's start can block other families.** The chairs changed at 11 AM on March 6, the clock went back two hours, and Ben's absence on March 13 got "Something went wrong."
- **A crash can repeat an email.** Killed just as the relay took one about a move, the server sent it again.

### What else I tried
- **The built server, with a local mail relay:** visitors and strangers, a repeated move, eight moves at once, a kill and a restart, addresses that the relay defers among good ones, odd titles and addresses, and dates from year 0 to 9999.
- **Size:** 60 members, 1,000 waiting and 104 topics, with up to two years of days away. No call that I timed took half a second.
- **The page:** the Move dialog at desktop and phone sizes, with Escape, a stale date, and late, repeated and offline requests; accepting as the dates change; and a page left open overnight.
- **Forty random runs of 220 steps,** which mixed moves, answers, days away, members, chairs, times, zones and the passing of time. No call got a 500, no meeting was overfilled, and no chair was spare while a member lacked one.

I didn't try an upgrade from an earlier release's data.
