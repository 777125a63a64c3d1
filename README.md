# Lending a Child's Place

A waiting list for a full math circle. Parents enter their children's days away, even before any meeting is planned, and the app pieces the members' absences together. When every meeting of a topic has a spare chair, it emails a guest place to the waiting child with the fewest turns who isn't away for it, whose parent accepts or declines. Members' parents get a reminder ten days before each topic, and an email when the leader moves or cancels a meeting, cancels a topic or changes the usual time. They get none about a new place, a new time zone or an added meeting, so the leader has to tell them of those.

[NOTES.md](NOTES.md) has the rules, which fill out [the brief](SPEC.md).

## Starting it
It's written in Stet, and its tests and `stet run` need Node 22.15 or later. Some tests need Chromium.

    ADMIN_EMAIL=you@example.com ADMIN_PASSWORD=… stet run --watch    # http://127.0.0.1:8081
    stet test
    stet prove

Sign in with that address. The first screen takes you through setting up the room, listing the members and planning a topic. Parents create their own accounts, with a code that's mailed to them, and `stet run` prints that mail. An admin gives out roles under Settings, and can demote or disable any other admin.

## How sure each rule is
A *turn* is a confirmed guest place. A waiting child is *left to ask* about a topic unless they have an offer or a place in it, have turned it down or let its offer run out, or are away on one of its dates.

**Proved for every change that the server can make** (`State.rules` in src/state.stet):
- At each meeting to come, the members who are coming, the guests and the children with open offers never outnumber the chairs. The circle never has more members than chairs (src/valid_state.stet and src/chair_proofs.stet).
- A meeting that has begun never changes, and only the passing of time makes one begin.
- A member who isn't away only lacks a chair at a meeting to come if other members and confirmed guests have every one. Nothing in that topic is then on offer. Which member gets a chair when several lack one isn't proved.
- A member is away at a meeting to come exactly when it's on one of their days away, unless they're that topic's guest. No child has an open offer for a topic that meets on one of their days away.
- Days away stay with a child who becomes a member, and are dropped when a child leaves.
- A topic's meetings are in order of date, with no two on the same one.
- A child only becomes a guest when their own parent accepts an open offer, before the topic begins.
- Once a topic has begun, its guests can't lose their places. Before that, a guest only loses one if their parent gives it back, their parent or a leader takes them off the list, or a leader makes them a member or cancels the topic. So no absence is taken back at a guest's expense.
- A child joins the wait at the back, and the order of who has waited longest never changes and has no ties. Answering an offer doesn't change who is waiting.
- Each new offer goes to a waiting child, in a topic that hasn't begun. Nobody who is left to ask has fewer turns, or as many and a longer wait. Until a topic begins, no place in it stays spare while anyone is left to ask (src/fairness.stet).
- An open offer keeps the time at which it runs out, and only ends sooner for a reason in rule 14 of NOTES.md. One of those is that its topic begins, which a leader can bring forward. When chairs run short, the newest offer gives way first.
- A child who stops waiting keeps no offer, and no place in a topic that hasn't begun.
- Only a child's parent can turn a place down, though an offer can run out. After either, only one of their parents can let the child be offered that topic again.
- Only a leader changes the settings, plans topics, moves meetings, or makes or removes a member.
- A parent can't change another family's child or absences, or take their member's chair. The server itself changes days away only once, when it upgrades data from before there were any, and then only to add absences that were already saved.
- Only a leader changes the name of a child who has a turn.
- Once a topic's reminder is due, it's never put off, and once it has been dealt with, it's never due again.

**Proved of single calls and functions:**
- A parent can take back an absence exactly when its meeting hasn't begun, and a chair is left after the members who are coming and the confirmed guests (src/promises.stet).
- Accepting an open offer is never refused for want of a chair, and makes the child a guest. They then keep no other offer for which someone who is left to ask is ahead of them. Declining changes nobody's turns. Neither changes anyone's wait.
- Entering or taking back days away, by a first and a last day, changes just those days of that child, or none if it's refused. Nobody gains or loses a guest place, a turn or their place in the wait, and nobody is taken to have declined. That pressing a meeting changes just that day is only tested.
- Entering days away is never refused for want of a chair. Taking them back is refused for that reason exactly when a meeting to come on one of those days has no chair left, after its members and confirmed guests (src/days_away.stet).
- A move happens whole or not at all. The topic gains the new date, loses the old one, and keeps its other meetings. The move changes no other topic, nobody's days away and no guest's place (src/promises.stet). That the meeting keeps the usual time is only tested.
- A new member gets a chair at each meeting to come, unless they're away, the other members and confirmed guests have every chair, or another member is already waiting for one.
- A confirmed guest who is moved to the members still has a chair at each of that topic's meetings that isn't on one of their days away (src/promises.stet). That the chair comes free on those days follows from the first list, if the topic hasn't begun.
- The waiting line has every waiting child once, with the fewest turns first and then the longest wait.
- A child's saved name is only read for a leader or for that child's parent. That the reply or the email then goes to nobody else is only tested.
- A parent's call about another family's child always gets the same refusal, for each of the ten calls in src/privacy.stet. The counts that they're shown for a meeting, and their own child's chair there, don't depend on which other members are away.

**Where the proofs stop:**
- They trust Stet's store and its sign-in, and take it that each account has its owner's address and the right role.
- They mostly say what can't happen. That the server lets every good request through, and what a refusal says, are only tested.
- Several assume that the saved data was valid before the change. That's proved of a new server, and stays so through every change and as time passes. It isn't proved of data that an earlier release saved, or after the clock is set back to before a meeting that had begun.
- So the rules in the first list, apart from the two about names and the order of dates, are also checked on every save, and a change that breaks one is refused. After the clock is set back, that can be every family's changes until it catches up.

**Only tested:**
- When a meeting starts and an offer runs out, in each time zone, and that an offer passes on in time when nobody is using the app.
- Which days can be entered as days away, and that every absence which an earlier release saved becomes one.
- That a chair which comes free goes to the earliest of the members who lack one, after a move too. Every save does check that the members stay in the order that they joined. For those whom an earlier release saved, that order is a best guess.
- Recognizing a child who comes back, or who would be listed twice.
- Accounts and roles.
- Every email: when it goes, to whom, and what it says. Every save does check that an offer's five minutes' wait isn't put off.
- That nothing a parent is sent has another family's names or addresses, or says who is away or when, or who declined.
- Everything that the screens show.

The tests include races, lost replies and crashes. The server also has to agree with a plain model of NOTES.md, through random steps that enter and take back days away, answer, join, leave, change the members or the room, plan or cancel meetings and topics, and move meetings. Other random steps check that a parent's newest email has an open offer's dates and deadline, that an email about an offer is never early and only repeats the last if the family has answered since, that a parent is only told that an offer has gone if they took it to be open, that a member's family can keep its calendar right from its email, and that a parent's or a leader's correction doesn't give that parent the same child twice. [REVIEWS.md](REVIEWS.md) has what reviewers found in earlier releases, and what they left for the owner to decide.

If the server stops, or the connection is lost, just as the mail relay takes an email, the app doesn't know that it went. It may then be sent twice, or if the offer changes before the next try, its follow-up may be missed. A reminder, or an email to the members about the meetings, may go twice too.

Everyone sees how many chairs are spare or on offer. So in a small circle a parent may be able to guess that another child is away, as when a chair stays spare though one child is waiting.

The app can't tell that two entries are the same child if their names or parents differ. So although a parent can't rename a child who has a turn, they can still add that child again with no turns, under another spelling or from another account, and a leader should look over the waiting list now and then. A child who leaves is hidden, but not erased.

## Finding your way
- src/model/ has the rules as plain functions. Start at topic.stet.
- src/state.stet has what's saved and the rules for every change, and src/access.stet says who may do what.
- src/promises.stet, privacy.stet, fairness.stet, valid_state.stet, state_edits.stet and the three that end in _proofs.stet are only for proofs.
- src/days_away.stet changes a child's days away, and has the topics follow them. src/upgrading.stet makes days away of an earlier release's absences, and puts its members in order, at the first start.
- src/offering.stet seats the members who have no chair yet, and makes the offers. src/notices.stet decides who is emailed, src/offer_mail.stet holds back the emails about offers, and src/reminders.stet times the reminders. Most other files in src/ export what one screen calls.
- site/src/ is the page. It uses Stet's data table, dialogs, menus, tabs, toasts and combobox. It leaves out extra/sortable, since nobody may reorder the waiting list, and a parent's meetings are tiles and not a table, so that they're easy to press on a phone.

After changing a saved type, run `stet accept`.

## Putting it online
Stet's pages are experimental.

For a hosting service, run `stet release --verify --target x86_64-linux-gnu` and then `stet deploy docker`, which adds a Dockerfile and out/backup. Ship everything in out/, and give it these settings. `stet doc DEPLOY BACKUPS` has the rest.
- HOST=0.0.0.0 serves other machines, and PORT is 8080 by default. HOSTS lists the names that people call it by, separated by commas, such as notes.example.com or a router's nas.lan or nas.fritz.box. The server refuses any other, apart from an address or a local name such as localhost.
- STET_BEHIND_PROXY=https says that a proxy in front of it handles TLS. With no proxy, as on a local network, set it to `none`. Passwords and cookies then travel unencrypted.
- DATA is the folder that it saves in, which has to be on a disk that lasts. After the first start, set DATA_THERE=1, so that it won't start empty if that disk is missing. Back it up with `out/backup --from FOLDER --to NEW_FOLDER`, and never with cp.
- ADMIN_EMAIL and ADMIN_PASSWORD add an admin. Use an address that's yours, since its mail can reset the password. If no admin can sign in, a new address adds another.
- SMTP is the mail relay's HOST:PORT, and SMTP_LOGIN is user:password@HOST if it needs a login. MAIL_FROM is the sender's address, and SITE_URL is where a mail's links lead. Without mail, nobody can create an account or hear of an offer.
