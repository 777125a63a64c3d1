# Lending a Child's Place

This is a waiting list for a math circle that's full, though its chairs sit empty whenever families travel. The leader lists the members, and groups the weekly meetings into *topics* that have to be followed from the start. Parents enter their children's days away, or put a child on the waiting list.

When every meeting of a topic has a spare chair, the app offers a guest place to a waiting child, whose parent accepts or declines. Each accepted place is a *turn*, and the child with the fewest turns is asked first. The app emails families about their offers and places. It also reminds the members' parents ten days before each topic, and tells them when a meeting is moved or canceled, or the usual time changes.

[SPEC.md](SPEC.md) is the owner's brief, and [NOTES.md](NOTES.md) has the rules that fill it out.

## Trying it
The app is written in Stet, and needs Node 22.15 or later to run this way. Start it from this folder:

    ADMIN_EMAIL=leader@example.com ADMIN_PASSWORD=knots-and-primes stet run --watch

It prints each email in the terminal instead of sending it. These steps go from an empty circle to a guest place.

1. Open http://127.0.0.1:8081, and sign in as `leader@example.com` with the password `knots-and-primes`.
2. Press **Set up the room**. Change "Chairs in the room" to `1`, and press **Save**.
3. Go to **Members**, and press **Add a member**. Enter `Ada` with the parent's email `ann@example.com`, and press **Add**. The circle is now full.
4. Go to **Home**, and press **Plan a topic**. Enter the title `Knots`, leave its four weeks ticked, and press **Add the topic**.
5. Press **Sign out**, and then **Create an account**. Enter `ann@example.com`, the name `Ann` and the password `ann-goes-sailing`, and press **Join**. Enter the code that's printed in the terminal, and press **Join** again.
6. You're now Ada's parent. Beside Knots, press **Away for all of it**.
7. Sign out, and create an account in the same way for `will@example.com`, with the name `Will` and the password `will-likes-knots`.
8. Press **Add to the waiting list**, enter `Wes`, and press **Join the list**. "A guest place for Wes" appears at once, since Ada's chair is spare at every meeting.
9. Press **Accept**. The page says "Wes has a place in Knots."

Press Ctrl-C to stop the server. It keeps the circle in data/, so remove that folder to begin again.

In a real circle, an admin makes other people leaders under **Settings**, and can demote or disable any other admin.

## What's proved and what's only tested
`stet prove` checks the proofs, which cover every input. `stet test` runs the tests, some of which need Chromium.

**These are proved of every change that the server can make** (`State.rules` in src/state.stet):
- **The room is never overfull.** At each meeting to come, the members who are coming, the guests and the children with open offers all have a chair. There are never more members than chairs.
- **Members come first.** A member who isn't away only lacks a chair if other members and confirmed guests have every one, and nothing in that topic is then on offer.
- **A guest's place is safe.** A child only becomes a guest when their own parent accepts an open offer, before the topic begins. No absence is taken back at a guest's expense. Until the topic begins, they only lose the place if it's given back, they leave the waiting list or the topic is canceled, and after that they can't lose it.
- **Offers are fair.** A waiting child is *left to ask* about a topic unless they have an offer or a place in it, have turned it down or let its offer run out, or are away on one of its dates. Each offer goes to whichever of those children has the fewest turns, and then the longest wait. Until a topic begins, no place in it stays spare while anyone is left to ask.
- **An offer only ends early for a reason** in rule 14 of NOTES.md. When chairs run short, the newest gives way first.
- **Nobody jumps the line.** A child joins the wait at the back, and its order never changes and has no ties. Answering an offer doesn't change who is waiting.
- **The meetings follow the days away.** A member is away at a meeting to come exactly when it's on one of their days away, unless they're that topic's guest. Nobody has an open offer for a topic that meets while they're away.
- **The past is fixed.** A meeting that has begun never changes, and only the passing of time makes one begin.
- **People only change what's theirs.** A parent can't change another family's child or absences, and only a child's own parent can turn a place down or ask for it again. Only a leader changes the settings, plans topics, moves meetings, makes or removes a member, or renames a child who has a turn.
- **A topic's reminder is only due once,** and isn't put off when it is.

**These are proved of single calls** (mostly in src/promises.stet and src/privacy.stet):
- A parent can take back an absence exactly when its meeting hasn't begun, and a chair is left after the members who are coming and the confirmed guests.
- Accepting an open offer is never refused for want of a chair, and nor is entering days away. Neither changes anyone's wait, and declining changes nobody's turns.
- Entering or taking back a stretch of days changes just those days of that child, or none if it's refused.
- A move happens whole or not at all. It changes one of that topic's dates, and nobody's days away or guest place.
- A confirmed guest who is moved to the members keeps a chair at that topic's meetings, except on their days away.
- A child's saved name is only read for a leader or for that child's parent. Each of ten calls about another family's child always gives a parent the same refusal, and the counts that they see for a meeting don't depend on which other members are away.

The proofs trust Stet's store and its sign-in, and take it that each account has its owner's address and the right role. Several also assume that the saved data was valid before the change. That's proved of a new server and stays so, but it isn't proved of an earlier release's data, or after the clock is set back. So the server also checks the first list on every save, apart from the rule about renaming, and refuses a change that breaks it.

**These are only tested:**
- The tests alone check every email: when it goes, to whom, and what it says. The same goes for everything that the screens show, and for accounts and roles.
- The proofs mostly say what can't happen. That every good request goes through, and what a refusal says, are tested.
- It's tested that nothing a parent is sent has another family's names or addresses, or says who is away or who declined.
- Times are tested: when a meeting starts and an offer runs out in each zone, that an offer passes on when nobody is using the app, and that a moved meeting keeps the usual time.
- It's tested that a chair which comes free goes to the earliest member who lacks one, and that a child who comes back, or would be listed twice, is recognized.
- So are which days can be entered as days away, that pressing a meeting changes just that day, and the upgrades of an earlier release's data.

The tests include races, lost replies, mail outages and crashes. Through random steps, the server has to agree with a plain model of NOTES.md, and a family that only reads its email has to know how its offer stands and when the circle meets.

## Limits
**Sizes**
- The room can have up to 60 chairs, and a parent can add up to eight children.
- A topic has 1 to 16 meetings, which can be planned up to two years ahead.

**Emails**
- Members' parents aren't emailed about a new place, a new time zone or an added meeting, so the leader has to tell them.
- Emails give no year, and nor does a topic's "Meeting dates", so a mistyped year is hard to see.
- A reminder doesn't say that a member has no chair yet. A guest's email about a canceled meeting only lists the other dates.
- An email that the relay refuses outright isn't tried again. One about a gained chair is given up after three days, and the others to families after 15.
- An outage can lose the email about a canceled place, if a new offer comes and goes just as mail returns.
- If the server stops or the connection is lost just as the relay takes an email, the app doesn't know that it went. It may then go twice, or if an offer changes before the next try, its follow-up may be missed.

**Meetings**
- A move needs a chair for every confirmed guest, so it can't always be undone.
- A clock that's set back past a meeting's start may hold up every family's changes until it catches up, if the members, their days away or the chairs changed in between.

**Children**
- The app can't tell that two entries are the same child if their names or parents differ. So a parent can add a child again with no turns, under another spelling or from another account, and a leader should look over the waiting list now and then.
- A parent can rename a child who has had no turn, and keep the wait.
- A child whose parent puts them back on the list keeps both old addresses, and gets the new note, even if that's blank. A child who leaves is hidden, but not erased.
- Disabling a parent's account doesn't take their children off either list.

**Privacy**
- Anyone can create an account, and then read where and when the circle meets.
- Everyone sees how many chairs are spare or on offer, so in a small circle a parent may be able to guess that another child is away.
- Leaders are trusted. One can add their own address to a child, and is then that child's parent, without the family being told.

**Screens**
- A topic's table cuts off long names.
- "Will miss" on the members list leaves out a topic that a member is finishing as its guest.

## Finding your way
- src/model/ has the rules as plain functions. Start at topic.stet.
- src/state.stet has what's saved and the rules for every change, and src/access.stet says who may do what.
- src/offering.stet seats the members who have no chair yet, and makes the offers. src/days_away.stet changes a child's days away, and has the topics follow them.
- src/notices.stet finds the news in each change, and src/reminders.stet times the reminders. src/offer_mail.stet knows what each family has heard of an offer, and decides what's left to tell. src/notice_mail.stet words the emails and sends them.
- src/upgrading.stet brings an earlier release's data up to date at the first start. Most other files in src/ export what one screen calls.
- src/promises.stet, privacy.stet, fairness.stet, valid_state.stet, state_edits.stet and the three that end in _proofs.stet are only for proofs.
- site/src/ is the page. It uses Stet's data table, dialogs, menus, tabs, toasts and combobox. It leaves out extra/sortable, since nobody may reorder the waiting list, and a parent's meetings are tiles and not a table, so that they're easy to press on a phone.

[AGENTS.md](AGENTS.md) says what to keep in mind when you change the code, and where the tests are.

## Putting it online
Stet's pages are experimental.

For a hosting service, run `stet release --verify --target x86_64-linux-gnu` and then `stet deploy docker`, which adds a Dockerfile and out/backup. Ship everything in out/, and give it these settings. `stet doc DEPLOY BACKUPS` has the rest.
- HOST=0.0.0.0 serves other machines, and PORT is 8080 by default. HOSTS lists the names that people call it by, separated by commas, such as notes.example.com or a router's nas.lan or nas.fritz.box. The server refuses any other, apart from an address or a local name such as localhost.
- STET_BEHIND_PROXY=https says that a proxy in front of it handles TLS. With no proxy, as on a local network, set it to `none`. Passwords and cookies then travel unencrypted.
- DATA is the folder that it saves in, which has to be on a disk that lasts. After the first start, set DATA_THERE=1, so that it won't start empty if that disk is missing. Back it up with `out/backup --from FOLDER --to NEW_FOLDER`, and never with cp.
- ADMIN_EMAIL and ADMIN_PASSWORD add an admin. Use an address that's yours, since its mail can reset the password. If no admin can sign in, a new address adds another.
- SMTP is the mail relay's HOST:PORT, and SMTP_LOGIN is user:password@HOST if it needs a login. MAIL_FROM is the sender's address, and SITE_URL is where a mail's links lead. Without mail, nobody can create an account or hear of an offer.
