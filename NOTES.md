# Notes

## Open questions about the spec
- Should a guest who is made a member during a topic lend their chair on their days away? The ticket
  that let them keep their chair says so, without naming a topic that's under way. There it clashes
  with rules 2, 13 and 20, so they still finish it as its guest, and the chair stays theirs.

## Rules that must always hold
Chairs
1. No meeting has more children than chairs, counting its members, its guests and its open offers.
2. A guest place covers every meeting of its topic. Nobody is offered one, or accepts one, once the
   topic has begun.
3. A member can't take back an absence that a confirmed guest depends on. They can take back any
   other, until the meeting begins.
4. Each meeting that's still to come has the room's chairs, and counts every member. The circle
   never has more members than chairs.
5. A meeting that has begun never changes, and only the passing of time makes one begin.
6. No place in a topic is on offer while a member who has reported no absence lacks a chair at one
   of its meetings. They're seated as soon as a meeting that hasn't begun has a chair free, and that
   never costs a confirmed guest their place. A chair that comes free goes to the earliest member
   who lacks one.

The waiting list

7. When every meeting of a topic has a spare chair, it's offered at once, if anyone is left to ask.
   A child who is away on one of its dates is passed over, and isn't left to ask.
8. Of the children who are left to ask, an offer goes to the one with the fewest turns, and a tie
   goes to the longest wait.
9. A child joins at the back of the wait, and keeps that place for as long as they're on the list.
   No two share a place, and answering an offer never changes who is waiting.
10. Only a child's own parent accepts a place, and only while it's on offer.
11. An offer stays open, and runs out no sooner, until one of these happens:
    - It's answered or runs out, or its topic begins or is canceled.
    - The child stops waiting.
    - A meeting has no chair left for it, because a member has come back or joined, or a leader has
      taken chairs away, or added or moved a meeting. The newest offer gives way first.
    - The child accepts another place, and someone who is left to ask is then ahead of them.
    - The topic comes to meet on one of the child's days away, through new days, or a new or moved
      meeting.
12. A child who declines, doesn't answer or gives a place back isn't offered that topic again, unless
    their parent asks.
13. A confirmed guest keeps their place unless it's given back, they stop waiting or the topic is
    canceled. No other family can cost them it, and once the topic has begun, nobody can.
14. While mail works, a family whose offer has stood unchanged for five minutes has been emailed its
    dates and its deadline, since they last answered one for that topic. No email says that an offer
    has gone if they answered it, it ran out at the emailed deadline, or the child is now a member.

Who may see and do what

15. A visitor sees nothing but the sign-in form. Anyone can create an account, with a code that's
    mailed to them, and is then a parent.
16. A parent sees their own children, the topics, when and where the circle meets, and how many
    chairs are taken. They're never shown another child's name or days away, which family is away,
    or anyone else's address.
17. A parent enters and takes back their own children's days away, puts their own children on the
    waiting list or takes them off, and answers their offers.
18. Only a leader sets up the room, lists the members, plans the topics and moves their meetings. A
    leader sees every child, and can enter or take back days away for a family, but can't answer
    another family's offer.
19. An admin is a leader who also gives out roles.

Days away

20. A member is away at a meeting still to come exactly when it's on one of their days away, unless
    they're that topic's guest.
21. No child has an open offer for a topic that meets on one of their days away, and being passed
    over never changes their turns or their wait.
22. No change to days away overfills a meeting, or costs a confirmed guest their place.
23. A topic's reminders go once, even if its dates change or the server restarts, and never once it
    has begun or is canceled.

Moving a meeting

24. A move happens whole or not at all, and leaves the topic with as many meetings as before.
25. A move never changes anyone's days away.
26. A topic's meetings are in order of date, with no two on the same one.

Telling the members

27. While mail works, every member's family hears when a meeting to come is canceled or the usual
    time changes.

## Other rules that a user would notice
- A child belongs to whoever signs in with a parent's address. A leader can give a child two.
  Parents and leaders share the child's note.
- The waiting list and the list of members show every address in full.
- Leaders are trusted, so one may add their own address to a child, and is then that child's parent.
  The family isn't told.
- A chair that no member has is spare at every meeting.
- Chairs are alike, so no absence belongs to one guest. If two members are away and one guest is
  confirmed, either member can come back, and then the other can't.
- Joining the waiting list needs no approval.
- "That order" in the brief is the order of the wait, in which no answer ever moves a child.
  Accepting is a turn, and declining isn't.
- A child may hold several offers. When their parent accepts one, each of the others passes on if
  someone who is left to ask is then ahead of them. The offer says so.
- The newest offer gives way first, even if an older one is for a child with more turns.
- There's at most one meeting a day, at the circle's usual time, in its time zone. A topic has 1 to
  16 meetings, planned up to two years ahead.
- An offer holds its chairs until 8 PM three days later, or until the topic begins. Then it passes
  on. A leader can change the number of days, for the offers that are made afterward. If a leader
  has the topic begin sooner, its open offers may end sooner too.
- A child whose offer was withdrawn can be offered the topic again.
- Days away are for a member or a waiting child. They're entered, and taken back, by a first and a
  last day, both included, from today at the circle to as far ahead as a meeting can be planned.
  Taking back a day that wasn't entered changes nothing, and neither changes a meeting that has begun.
- Days that touch or overlap show as one stretch, and past days aren't shown. They stay with a waiting
  child who becomes a member, and are dropped when a child otherwise leaves either list.
- Pressing a meeting enters or takes back that one day, which stays if the meeting is canceled. An
  absence that an earlier release saved, for a meeting still to come, becomes a day away. Only the
  upgrade does that.
- If a confirmed guest depends on any of the days being taken back, none is, and the refusal names
  each such date.
- Being passed over isn't declining. Once the clash is gone the child can be offered the topic, but
  nobody's open offer gives way to them. Their family and the leader see each topic that they're
  passed over for, with the dates, whether or not it has a spare chair yet.
- An offer that clashes with a new or moved meeting gives way before any that the meeting has no
  chair for.
- A confirmed guest keeps their place, their turn and their chair at every meeting, whatever their
  days away. Their family and the leader see which meetings they'll miss.
- A turn is a confirmed guest place, past or future. If it's given back before the topic begins, or
  the topic is canceled, it no longer counts.
- A child who leaves the waiting list, or becomes a member, gives up their offers and the places that
  haven't begun. They finish a topic that's under way as its guest.
- A confirmed guest who is moved to the members keeps their chair at that topic's meetings, ahead of
  any member who has none yet. If the topic hasn't begun, it's now a member's chair and no longer a
  turn, so on their days away they're away like any member, and the chair comes free.
- A child who comes back to the list, under the same name and parent, keeps their turns and starts a
  new wait. A parent can add up to eight children.
- Only a leader may change the name of a child who has a turn, even by a capital letter. A parent who
  tries is told to ask the leader, and can still change the note. If a parent puts such a child back
  on the list, the name keeps its saved spelling.
- A name or an address can't be corrected so that it matches another of the family's children who
  is on a list. Nor can a waiting child's match one who has left after having a turn. A parent's
  correction is only compared with their own children, and not with the other parent's.
- A new member has "No chair yet" at any meeting where confirmed guests have the last chairs, and
  the leader is warned. That isn't an absence. A chair that comes free there, for any reason, goes to
  whichever of them became a member first. Reporting an absence for such a meeting makes it an
  ordinary absence, and one that an earlier release saved for a new member stays ordinary.
- A leader can't take away chairs, or add or move a meeting, if a confirmed guest would be left
  without one.
- A meeting that hasn't begun can be moved, earlier or later, to any day on which one could be
  planned. It keeps the usual time, and its old date is free. Who is away follows the new date. A
  member who had no chair yet at it still has none, unless one is free on the new date. A member who
  was away on the old date, and joined after one who had no chair yet there, waits behind them on
  the new date, and doesn't stop the move.
- Members from a release that didn't save when they joined are put in order once, by who has no
  chair yet behind whom, and otherwise by when each child was first listed.
- After a move, each address of a member's parent gets one email at once. It gives the topic, the old
  date, the new date and time, and the topic's meetings to come. It says of each of that parent's
  members whether they're away then, have a chair or have none yet, so a chair that's gained by the
  move brings no other email. It isn't sent if the topic no longer has a meeting to come on the new
  date. A family that also has a place or an offer gets the usual email about that too.
- When a meeting or a topic is canceled, each address of a member's parent gets one email at once.
  It gives the topic, the dates that are off, and the topic's meetings to come, if any. It leaves
  out a date that has since been added back, and isn't sent if none is left. A date is back if that
  topic meets on it again, or a canceled topic has been planned on it again under the same title.
- When the usual time changes and a meeting is still to come, each such address gets one email at
  once, with the new time and the next meeting. It isn't sent if the time has changed again by then.
- A leader can't choose a time or a zone that would move a meeting into the past.
- A topic that has begun can't be canceled, but its remaining meetings can.
- Parents get an email when a place is offered, withdrawn or canceled, and when its dates or times
  change. Each email about an open offer gives its deadline, and an address that's added meanwhile
  gets one too. An email that's no longer true when its turn comes isn't sent. A member's parents
  are emailed when the child gets a chair that they lacked, at once and with the dates gained.
- At 9 AM on the tenth day before a topic's first meeting, or at the next 9 AM if that has passed,
  each address of a member's parent gets one reminder. It gives the topic's dates, says on which of
  them that parent's members are away, and asks for any other days away. Until it's due, its time
  follows the first meeting. If the server was down it goes late. A child who becomes a member
  afterward brings no new one.
- Offers are made, shown and withdrawn at once, but an email about one waits five minutes from the
  first change, even across a restart. Each address then gets one email for that child and topic,
  which says how things stand. None is sent if the offer is open with the dates, times and deadline
  that the address was last emailed, or if it's gone and the address was never emailed of it. But
  once the family knows that an offer has ended, as by answering it or entering days away, a later
  one is emailed even if it's the same. Emails about a confirmed place or an account go at once.
- Taking the child off the list, or ending an offer by entering days away, counts as answering it if
  their parent does it. If an offer is accepted while new dates or times are waiting to be emailed,
  those go at once.
- If the email about a canceled place is held up until the child is a member, it only goes if the
  topic is canceled or has no chair yet for them.
- Disabling a parent's account doesn't take their children off either list.
- A clock that's set back past a meeting's start may hold up every family's changes until it catches
  up, if the members, their days away or the chairs changed in between.
