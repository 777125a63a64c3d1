# Notes

## Rules that must always hold
Meetings and chairs

1. No meeting has more children than chairs, counting its members, its guests and its open offers.
   A chair that no member has is spare at every meeting.
2. Each meeting that's still to come has the room's chairs, and counts every member. The circle
   never has more members than chairs.
3. A meeting that has begun never changes, and only the passing of time makes one begin. So a leader
   can't choose a time or a zone that would move a meeting into the past.
4. A topic's meetings are in order of date, and the circle has at most one meeting a day.
5. A move happens whole or not at all. It leaves the topic with as many meetings as before, and
   changes nobody's days away.
6. A member is away at a meeting still to come exactly when it's on one of their days away, unless
   they're that topic's guest.
7. A member who isn't away only has "No chair yet" at a meeting where other members and confirmed
   guests have every chair, and no place in that topic is then on offer. If a chair comes free there
   before it begins, for any reason, it goes at once to whichever such member joined first.

Guest places

8. A guest place covers every meeting of its topic. Only the child's own parent accepts one, and
   only while it's on offer. Nothing is on offer once the topic has begun.
9. A confirmed guest keeps their place, their turn and their chair at every meeting, unless the
   place is given back, they stop waiting or the topic is canceled. Once the topic has begun, they
   can't lose it at all. No other family can cost them it, and nor can their own days away.
   - A member can't take back an absence that a confirmed guest depends on. They can take back any
     other, until the meeting begins.
   - A leader can't take away chairs, or add or move a meeting, if that would leave a confirmed
     guest without a chair.

The waiting list

10. When every meeting of a topic has a spare chair, it's offered at once, if anyone is left to ask.
    It goes to the one with the fewest turns, and a tie goes to the longest wait.
11. A child who is away on one of a topic's dates is passed over for it. They aren't left to ask,
    and have no open offer for it. That isn't declining, and changes neither their turns nor their
    wait.
12. A child who declines, doesn't answer or gives a place back isn't offered that topic again,
    unless their parent asks.
13. A child joins at the back of the wait, and keeps that place for as long as they're on the list.
    No two share a place. The wait is "that order" in the brief, so answering an offer never moves a
    child in it, or changes who is waiting.
14. An offer stays open, and runs out no sooner, until one of these happens:
    - It's answered or runs out, or its topic begins or is canceled.
    - The child stops waiting.
    - The child accepts another place, and someone who is left to ask is then ahead of them.
    - The topic comes to meet on one of the child's days away, through new days, or a new or moved
      meeting.
    - A meeting still has no chair left for it, because a member has come back or joined, or a
      leader has taken chairs away, or added or moved a meeting. The newest offer gives way first,
      even if an older one is for a child with more turns.

Who may see and do what

15. A visitor sees nothing but the sign-in form. Anyone can create an account, with a code that's
    mailed to them, and is then a parent.
16. A parent sees their own children, the topics, when and where the circle meets, and how many
    chairs are taken. They're never shown another child's name or days away, which family is away,
    or anyone else's address.
17. A parent enters and takes back their own children's days away, puts their own children on the
    waiting list or takes them off, and answers their offers. None of that needs approval.
18. Only a leader sets up the room, lists the members, plans the topics and moves their meetings. A
    leader sees every child, and can enter or take back days away for a family, but can't answer
    another family's offer. An admin is a leader who also gives out roles.

Emails, while mail works. Each goes to every address of the child's parents, and one that's no
longer true when its turn comes isn't sent.

19. An email about an offer waits five minutes from the first change, even across a restart. Each
    address then gets one email for that child and topic, which says how things stand. So a family
    whose offer has stood unchanged for five minutes has been emailed its dates and its deadline,
    and so has an address that was added meanwhile.
    - None is sent if the offer is open with the dates, times and deadline that the address was last
      emailed. But once the family knows that an offer has ended, as by answering it, a later one is
      emailed even if it's the same.
    - None says that an offer has gone if the address was never emailed of it, the family answered
      it, it ran out at the emailed deadline, or the child is now a member.
    - Taking the child off the list, or ending an offer by entering days away, counts as answering
      it if their parent does it.
20. A guest's parents are emailed at once when the place is canceled, or its dates or times change.
    That includes new ones that were waiting to be emailed when it was accepted. If the email about
    a canceled place is held up until the child is a member, it only goes if the topic is canceled
    or has no chair yet for them.
21. A member's parents get one email at once for each of these:
    - The child gets a chair that they lacked, other than by a move. It gives the dates gained.
    - A meeting moves. It gives the topic, the old date, the new date and time, and the topic's
      meetings to come, and says of each of that parent's members whether they're away then, have a
      chair or have none yet. It isn't sent if the topic no longer has a meeting to come on the new
      date.
    - A meeting or a topic is canceled. It gives the topic, the dates that are off, and the topic's
      meetings to come, if any. It leaves out a date that's back, and isn't sent if they all are. A
      date is back if that topic meets on it again, or a canceled topic has been planned on it again
      under the same title.
    - The usual time changes while a meeting is still to come. It gives the new time and the next
      meeting, and isn't sent if the time has changed again.
22. A member's parents get one reminder of each topic, at 9 AM on the tenth day before its first
    meeting, or at the next 9 AM if that has passed. It gives the topic's dates, says on which of
    them that parent's members are away, and asks for any other days away. Until it's due, its time
    follows the first meeting, and if the server is down it goes late. It isn't repeated for new
    dates, a restart or a new member, and never goes once the topic has begun or is canceled.

## Other rules that a user would notice
Children

- A child belongs to whoever signs in with a parent's address. A leader can give a child two, and
  the leader's lists show each in full. Parents and leaders share the child's note.
- A child who comes back to the list, under the same name and parent, keeps their turns and starts a
  new wait.
- Only a leader may change the name of a child who has a turn, even by a capital letter. A parent who
  tries is told to ask the leader, and can still change the note. If a parent puts such a child back
  on the list, the name keeps its saved spelling.
- A name or an address can't be corrected so that it matches another of the family's children who
  is on a list. Nor can a waiting child's match one who has left after having a turn. A parent's
  correction is only compared with their own children, and not with the other parent's.

Offers and turns

- An offer holds its chairs until 8 PM three days later, or until the topic begins. Then it passes
  on. A leader can change the number of days, for the offers that are made afterward.
- A child may hold several offers, and is then told that accepting one may pass the others on.
- A child whose offer was withdrawn can be offered the topic again. So can one who was passed over,
  once the clash is gone, but nobody's open offer gives way to them.
- The family and the leader see each topic that a child is passed over for, with the dates, whether
  or not it has a spare chair yet. They also see which meetings a confirmed guest will miss.
- A turn is a confirmed guest place, past or future. If it's given back before the topic begins, or
  the topic is canceled, it no longer counts.

Becoming a member

- A child who leaves the waiting list, or becomes a member, gives up their offers and the places that
  haven't begun. They finish a topic that's under way as its guest, so they lend no chair there on
  their days away.
- A guest who is moved to the members before the topic begins keeps their chair, ahead of any member
  who has none yet. It's now a member's chair and no longer a turn, so it comes free on their days
  away.
- The leader is warned if a new member has "No chair yet". That isn't an absence, but reporting one
  for such a meeting makes it an ordinary absence.
- Members from a release that didn't save when they joined are put in order once, by who has no
  chair yet behind whom, and otherwise by when each child was first listed.

Days away

- Days away are for a member or a waiting child. They're entered, and taken back, by a first and a
  last day, both included, from today at the circle to as far ahead as a meeting can be planned.
  Taking back a day that wasn't entered changes nothing.
- Days that touch or overlap show as one stretch, and past days aren't shown. They stay with a waiting
  child who becomes a member, and are dropped when a child otherwise leaves either list.
- Pressing a meeting enters or takes back that one day, which stays if the meeting is canceled. An
  absence that an earlier release saved, for a meeting still to come, becomes a day away at the
  upgrade.
- If a confirmed guest depends on any of the days being taken back, none is, and the refusal names
  each such date.
- Chairs are alike, so no absence belongs to one guest. If two members are away and one guest is
  confirmed, either member can come back, and then the other can't.

Planning

- Every meeting is at the circle's usual time, in its time zone.
- A topic that has begun can't be canceled, but its remaining meetings can.
- A meeting that hasn't begun can be moved, earlier or later, to any day on which one could be
  planned, and its old date is then free. A member who had no chair yet at it still has none, unless
  one is free on the new date. A member who was away on the old date, and joined after one who had
  no chair yet there, waits behind them on the new date. Neither stops the move.
