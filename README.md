# Lending a Child's Place

A waiting list for a full math circle. Parents enter their children's days away, even before any meeting is planned, and the app pieces the members' absences together. When every meeting of a topic has a spare chair, it emails a guest place to the waiting child with the fewest turns who isn't away for it, whose parent accepts or declines. Members' parents get a reminder ten days before each topic, and an email when the leader moves a meeting.

[NOTES.md](NOTES.md) has the rules, which fill out [the brief](SPEC.md).

## Starting it
It's written in Stet, and its tests and `stet run` need Node 22.15 or later. Some tests need Chromium.

    ADMIN_EMAIL=you@example.com ADMIN_PASSWORD=… stet run --watch    # http://127.0.0.1:8081
    stet test
    stet prove

Sign in with that address. The first screen takes you through setting up the room, listing the members and planning a topic. Parents create their own accounts, with a code that's mailed to them, and `stet run` prints that mail. An admin gives out roles under Settings, and can demote or disable any other admin.

## How sure each rule is
**Proved for every change that the server can make** (`State.rules` in src/state.stet):
- At each meeting to come, the circle's members who are shown as coming, the guests and the children with open offers never outnumber the room's chairs (src/valid_state.stet and src/chair_proofs.stet). Nor do the members alone. A meeting that has begun never changes, and no change makes one begin.
- A member who has reported no absence only lacks a chair at a meeting to come if other members and confirmed guests have every one. Nothing in that topic is then on offer.
- A member is away at a meeting to come exactly when it's on one of their days away, unless they're that topic's guest. No child has an open offer for a topic that meets on one of theirs (src/valid_state.stet). Days away stay with a child who becomes a member, and are dropped when one leaves.
- A topic's meetings are in order of date, with no two on the same one.
- A child only becomes a guest when their own parent accepts an open offer, before the topic begins.
- A confirmed guest only loses their place before it begins, and only if their parent gives it back, their parent or a leader takes them off the list, or a leader cancels the topic. So nobody's absence is taken back at a guest's expense.
- A child joins the wait at the back, never ties with another, and never moves. A change that answers an offer doesn't change who is waiting.
- Each new offer goes to a waiting child, in a topic that hasn't begun, and nobody left to ask has fewer turns, or as many and a longer wait. A child who is away on one of its dates isn't left to ask. No place is left spare while anyone is. Turns are counted in the topics themselves (src/fairness.stet).
- An open offer keeps the evening on which it runs out, and only ends for a reason in rule 11 of NOTES.md. One of those is that its topic begins, which a leader can bring forward. If it gives way for want of a chair, every offer that's kept is older. A child who stops waiting keeps no offer, and no place that hasn't begun.
- Only a child's parent turns a place down, unless the offer has run out. After that, only a change by that parent lets the child be offered the topic again.
- Only a leader changes the settings, plans topics, or makes or removes a member. A parent can't change another family's child or absences, or take their member's chair. The one exception is the upgrade, which makes days away of absences that are already saved. The rule knows it as a change with no caller, made while some topic has no reminder, and no change leaves a topic without one.
- Only a leader changes the name of a child who has a turn.
- Once a topic's reminder has fallen due, it's never put off, and once it's marked as queued, it's never due again. Its time and its emails are only tested.

**Proved of single calls and functions:**
- A parent can take back an absence exactly when its meeting hasn't begun, and the room has a chair left after the members who are coming and the confirmed guests. Accepting makes the child a guest, and they keep no other open offer if someone who is left to ask is then ahead of them. Declining changes nobody's turns, and neither touches the waiting list (src/promises.stet).
- Entering or taking back days away changes just those days of that child, or none if it's refused. Nobody gains or loses a place, a turn or their place in the wait, and nobody is taken to have declined. For a child on either list, entering is never refused for want of a chair, and taking back is refused exactly when a meeting to come on one of those days has no chair left for them after its members and confirmed guests (src/days_away.stet). Which days may be given, and which dates a refusal names, are only tested.
- A move happens whole or not at all. The topic gains the new date, loses the old one, and keeps its other meetings and their number. No other topic changes, nor does any child's days away or any guest's place (src/promises.stet). The chairs that are then free are given out as after any change. That a good move is let through, that the meeting has the usual time, and what a refusal says are only tested.
- A topic marks a new member as away just on their days away. Elsewhere they have no chair yet just where the other members and the confirmed guests have every one, or an earlier member is waiting for one. That the earliest member is seated first is only tested.
- A topic never refuses the acceptance of an open offer. That the server lets every other good request through, or gets an acceptance that far, is only tested.
- The waiting line has every waiting child once, with their true turns, ticket and days away, in the brief's order.
- The two functions that can read a child's saved name refuse anyone but a leader or that child's parent.
- A parent's call about another family's child always gets the same refusal. The counts that they're shown for a meeting, and their own child's chair there, don't depend on which other members are away (src/privacy.stet). That covers the ten calls listed there, and not whole replies to queries.

**Where the proofs stop.** They trust Stet's store and its sign-in. Several assume that the saved data was valid before the change. It's proved that a new server's is, and that each change and the passing of time keep it so. That doesn't cover data that an earlier release saved, or a clock that's set back to before a meeting that had begun. So the rules in the first list, apart from those about names, the order of dates and every topic's having a reminder, are also checked on every save, and a change that breaks one is refused. After such a step of the clock, that can be every family's changes until it catches up. Three of those checks (a meeting's chairs and members, the making of offers, and their withdrawal) are written apart from what's proved, and it's only tested that they let every good change through.

**Only tested:** when a meeting starts and an offer runs out, in each time zone, and that the job which ends offers runs; recognizing a child who comes back, or who would be listed twice; accounts and roles; the emails and their five minutes' wait, though every save checks that no wait is put off; when a reminder or the email about a move goes, to whom, and what it says; that every absence which an earlier release saved becomes a day away; that no whole reply tells a parent who is away or when, who declined, or another family's address; and everything that the screens show, including stretches of days, who is passed over and what a guest will miss. The tests include races, lost replies and crashes. The server also has to agree with a plain model of NOTES.md, through random steps that enter and take back days away, answer, join, leave, change the members or the room, plan or cancel meetings and topics, and move meetings. Other random steps check that a parent's newest email has an open offer's dates and deadline, that an email about an offer is never early and never repeats the last, and that a parent's or a leader's correction doesn't give that parent the same child twice.

If the server stops just as the mail relay takes an email, the app doesn't know that it went. It may then be sent twice, or if the offer changes before the next try, its follow-up may be missed. A reminder, or the email about a move, may go twice too.

Everyone sees how many chairs are spare or on offer. So in a small circle a parent may be able to guess that another child is away, as when a chair stays spare though one child is waiting.

The app can't tell that two entries are the same child if their names or parents differ. So although a parent can't rename a child who has a turn, they can still add that child again with no turns, under another spelling or from another account, and a leader should look over the waiting list now and then. A child who leaves is hidden, but not erased.

## Finding your way
- src/model/ has the rules as plain functions. Start at topic.stet.
- src/state.stet has what's saved and the rules for every change, and src/access.stet says who may do what.
- src/promises.stet, privacy.stet, fairness.stet, valid_state.stet, state_edits.stet and the three that end in _proofs.stet are only for proofs.
- src/days_away.stet changes a child's days away, and has the topics follow them. src/upgrading.stet makes days away of an earlier release's absences, at the first start.
- src/offering.stet seats the members who have no chair yet, and makes the offers. src/notices.stet decides who is emailed, src/offer_mail.stet holds back the emails about offers, and src/reminders.stet times the reminders. Most other files in src/ export what one screen calls.
- site/src/ is the page. It uses Stet's data table, dialogs, menus, tabs, toasts and combobox. It leaves out extra/sortable, since nobody may reorder the waiting list, and a parent's meetings are tiles and not a table, so that they're easy to press on a phone.

After changing a saved type, run `stet accept`.

## Putting it online
Stet's pages are experimental.

For a hosting service, run `stet release --verify --target x86_64-linux-gnu` and then `stet deploy docker`, which adds a Dockerfile and out/backup. Ship everything in out/, and give it these settings. `stet doc DEPLOY BACKUPS` has the rest.
- HOST=0.0.0.0 serves other machines, and PORT is 8080 by default. HOSTS lists the names that people call it by, separated by commas, such as notes.example.com or a router's nas.lan or nas.fritz.box. The server refuses any other, apart from an address or a local name such as localhost.
- STET_BEHIND_PROXY=https says that a proxy in front of it handles TLS. With no proxy, as on a local network, set it to `none`. Passwords and cookies then travel unencrypted.
- DATA is the folder that it saves in, which has to be on a disk that lasts. After the first start, set DATA_THERE=1, so that it won't start empty if that disk is missing. Back it up with `out/backup --from FOLDER --to NEW_FOLDER`, and never with cp.
- ADMIN_EMAIL and ADMIN_PASSWORD add an admin. Use an address that's yours, since its mail can reset the password. If no admin can sign in, a new address adds another.
- SMTP is the mail relay's HOST:PORT, and SMTP_LOGIN is user:password@HOST if it needs a login. MAIL_FROM is the sender's address, and SITE_URL is where a mail's links lead. Without mail, nobody can create an account or hear of an offer.
