# Reviews

## 2027-01-09, at daf3ca4
Three small bugs, all in the emails about an offer. I found no lost data, overfilled room, unfair offer or leak between families. This review looked where the one below didn't. The code hasn't changed since, so that one's two bugs still stand.

Each input begins with `circle_at_noon`, as in the review below.

### Bugs
**1. A child who has just become a member is emailed that there's no place for them.**
- Input: the leader sets three chairs, and Wes's parent is emailed an offer of Knots. An hour later the leader gives Wes that chair. "Add a member" says "Wes is already listed", so the leader takes him off the waiting list, and adds him as a member a minute later.
- Right answer: no email, as when the leader uses "Move to the members". NOTES.md says that no email says an offer has gone if "the child became a member", and that one "that's no longer true when its turn comes isn't sent".
- What it did: four minutes after he became a member, with a chair at both meetings, it sent "We're sorry that we can no longer offer Wes a place in Knots." Nothing emails the family that he's a member, so they may keep him home.
- "Move to the members" can do it too. With four chairs, Wes and Xia have both been emailed offers. The leader adds Cy as a member, which withdraws Xia's offer, and moves Xia to the members a minute later. Her parent gets the same email.

**2. After a short mail outage, a guest can lose a confirmed place with no email at all.**
- Input: Ada is away on March 6 and 13. Wes's parent is emailed the offer, and accepts. Mail then goes down for twelve minutes. Meanwhile the leader takes Wes off the list by mistake and adds him again, and Xia declines, so Wes is offered Knots again with the same deadline.
- Right answer: an email that he no longer has the place, or that it has to be accepted again. NOTES.md says that parents get an email when a place is canceled. With mail working, they get both.
- What it did: it sent neither, even once mail was back. The offer ran out as not answered, so the family would bring Wes to a topic in which he has no place. NOTES.md has a rule for leaving out each of the two emails, but no owner would want both left out.

**3. A parent who declines while an email is being sent is told that the offer was withdrawn.**
- Input: the relay takes 20 seconds to take each email. Ada is away from March 6 to 21. Five minutes and five seconds later, while Wes's offer is with the relay, the leader moves March 13 to March 20, and Wes's parent declines. Ada's parent taking an absence back and reporting it again does as well as the move.
- Right answer: no further email, as with a quick relay. NOTES.md says that no email says an offer has gone if "the family answered it".
- What it did: it sent "The place in Knots is no longer on offer", though the app has it as declined. This needs both steps within one sending, so it will be rare.

### For the owner to decide
I saw each of these, and none is in the list below.
- **A second offer can come with no email, and run out unseen.** Wes's parent declines at 1 PM, and presses "Ask us again" at 2. Xia declines at 6, so Wes is offered Knots again. Its dates and deadline are those last emailed, so none is sent, though the page says "We'll email you when there's a place." If the deadline is the topic's start, this happens days later too, as it did after days away were entered and taken back.
- **Members aren't emailed about a new time, a new place, an added meeting or a canceled topic,** even after their reminder has gone. When the leader changed 10 AM to 3 PM, only the guest's parent heard. Nobody hears of a new place.
- **Making a confirmed guest a member can cost them their chair.** With three chairs and Ada away, Wes and Xia accept. The leader removes Ada and adds Cy, who has no chair yet, and then makes Wes a member. Cy gets Wes's chair, and Wes has none on either date. The leader is warned, but Wes's parent gets no email.
- **The reminder doesn't say that a member has no chair.** Cy's parent read the dates and "Cy isn't away on any of these dates", while he had no chair on any of them.
- **Removing a member by mistake can't be undone.** Ada is away from March 6 to 21, and Wes accepts. The leader removes her and adds her again. Her days away are gone, which the dialog didn't mention, and she shows as waiting for a chair.
- **A parent who puts a child back on the list brings back the other address too.** That address sees the child and the new note again, though the parent's page never shows it. The old note, such as "Nut allergy", is replaced unseen, even by a blank one.
- **A place in the wait can be handed to another child.** Until a child has a turn, their parent can rename them and keep the wait and any open offer. Wes was renamed "Zed", who accepted Wes's offer.
- **An offer's email is never tried again if the relay refuses the address once,** with a 550. Only the server's log says so. The offer held the chair for three days, and ran out as not answered.
- **A topic's table of members cuts names off** at about eleven letters, on a phone or with eight meetings at 1280 wide. "Alexander Chen" reads "Alexander C…" on a phone, in the table where a leader presses to record an absence.

### What else I tried
- **Upgrades:** I built the four earlier releases, and made 48 random circles in them, with guests, offers and a topic under way. Each went to this release, directly or through the others, and took 60 more steps. No upgrade changed a list, a chair, a turn or a deadline, or sent an email at its start. Every absence to come became a day away, and no call got a 500.
- **The saved data:** a journal that's cut short, empty or has a changed byte, a second server on the same folder, and a release from before days away. Each refused to start, and said why. A linked folder worked, and a full disk and a power loss lost nothing that had been saved.
- **Mail:** outages of ten minutes to 70 hours, after which an offer's email came within ten minutes; a relay that defers or refuses; and control characters in a name.
- **Accounts:** odd and non-ASCII addresses, a leader acting on an admin or an invited one, and a page that's open when its user is demoted, disabled or no longer the child's parent.
- **The page:** double clicks, lost and repeated requests, a stale "Cancel this topic", two people editing one child, a device in a far zone or another language, and sixteen meetings on a phone.

I didn't try a backup, a relay with TLS or a login, or the server behind a proxy.

## 2027-01-09, at 4418ae3
Two small bugs, both in moving a meeting. I found no lost data, overfilled room, unfair offer or leak between families.

Unless it says otherwise, each input begins as the ticket's cases do: it's noon on March 1, Ada and Ben have the room's two chairs, Knots meets on March 6 and 13, and Wes and then Xia are waiting (`circle_at_noon` in src/sample_circle.tests).

### Bugs
**1. A move gives a free chair to a newer member, ahead of one who has waited longer for it.**
- Input: the leader sets four chairs, and Wes and Xia accept Knots. The leader adds Cy as a member, and then Dee, so both have "No chair yet" on both dates. Dee is away on March 13, and Ben on March 20. The leader moves March 13 to March 20.
- Right answer: Cy gets the chair that Ben leaves on March 20, and Dee has none yet. NOTES.md says that a chair which comes free, "for any reason, goes to whichever of them became a member first", and that a member who had no chair still has none "unless one is free on the new date".
- What it did: Dee got the chair. The emails said "Dee has a chair on March 20." and "Cy has no chair yet on March 20.", and the members list agreed. Without Dee's day away on March 13, when Knots no longer meets, the same move seats Cy.

**2. An offer that runs out at its emailed deadline is emailed as withdrawn, if a meeting has just moved.**
- Input: Ada is away from March 6 to 21, so Wes's parent is emailed an offer that runs until March 4 at 8 PM. At 7:57 that evening the leader moves March 13 to March 20, which leaves the deadline as it was. Nobody answers.
- Right answer: no email, as when there's no move. NOTES.md says that no email says an offer has gone if "it ran out at the deadline that was emailed".
- What it did: it sent "The place in Knots is no longer on offer", which says "We're sorry that we can no longer offer Wes a place", though the app has the offer as not answered. It does the same after a move on March 1, if mail is down from then until after the deadline.

### For the owner to decide
I saw each of these. Most are deliberate, but could hurt someone.
- **A snow day often can't be moved in a topic with a guest.** Ada is away on March 6 and 13, and Wes accepts. At 7 AM on March 13, a move to March 20 is refused, as it would be to any date on which no member is away. The leader is left to cancel the meeting and tell the members by hand, which the ticket meant to end.
- **A move can't always be undone.** With Cy and Dee as in bug 1, and only Dee away, on March 20, March 13 moves to March 20. Moving it straight back is refused with "A confirmed guest would have no chair on March 13", though everyone fitted a moment before.
- **Members may never hear that a date is off.** With mail held up, March 6 moves to March 20. If March 20 is then removed, they get no email at all. If it moves to March 27, their only email is headed "from March 20 to March 27", and just its list of dates shows that March 6 has gone.
- **A mistyped year is hard to see.** Moving March 13 to March 13, 2028 emails "Knots has moved from March 13 to March 13", with no year anywhere. Meeting dates shows none either, and the topic is headed "Mar 6 to Mar 13, 2028", though March 6 is in 2027.
- **The email about a gained chair is dropped if mail is down for over three days.** After 80 hours, the reminder still came and that email didn't, though the meeting was a week off and the page had promised it.
- **"Will miss" on the members list leaves out a member who is finishing a topic as its guest.** Their days away are in the next column.
- **Turns can be dodged by another spelling.** After Wes's turn, his parent added "Wes B", who was offered a topic ahead of Wes and Xia.
- **A stranger with any email address can read where and when the children meet,** and put eight made-up children on the list, each of whom can hold an offer for three days.
- **A disabled parent's child still gets offers,** and their emails. Nobody can answer, so the next child waits until each runs out.
- **A leader can answer for a family** by adding their own address to the child. The family isn't told of the address.
- **In a small circle the counts give away who is away.** With two members, Ben's parent sees that one is coming, and so knows Ada's dates.
- **A clock that's set back past a meeting's start can block other families.** The chairs changed at 11 AM on March 6, the clock went back two hours, and Ben's absence on March 13 got "Something went wrong."
- **A crash can repeat an email.** Killed just as the relay took one about a move, the server sent it again.

### What else I tried
- **The built server, with a local mail relay:** visitors and strangers, a repeated move, eight moves at once, a kill and a restart, addresses that the relay defers among good ones, odd titles and addresses, and dates from year 0 to 9999.
- **Size:** 60 members, 1,000 waiting and 104 topics, with up to two years of days away. No call that I timed took half a second.
- **The page:** the Move dialog at desktop and phone sizes, with Escape, a stale date, and late, repeated and offline requests; accepting as the dates change; and a page left open overnight.
- **Forty random runs of 220 steps,** which mixed moves, answers, days away, members, chairs, times, zones and the passing of time. No call got a 500, no meeting was overfilled, and no chair was spare while a member lacked one.

I didn't try an upgrade from an earlier release's data.
