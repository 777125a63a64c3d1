# Lending a Child's Place

A waiting list for a full math circle. Members' parents say which meetings their children will miss, and the app pieces those absences together. When every meeting of a topic has a spare chair, it emails a guest place to the waiting child with the fewest turns, whose parent accepts or declines.

[NOTES.md](NOTES.md) has the rules, and the open questions about [the brief](SPEC.md).

## Starting it
It's written in Stet, and its tests and `stet run` need Node 22.15 or later. Some tests need Chromium.

    ADMIN_EMAIL=you@example.com ADMIN_PASSWORD=… stet run --watch    # http://127.0.0.1:8081
    stet test
    stet prove

Sign in with that address. The first screen takes you through setting up the room, listing the members and planning a topic. Parents create their own accounts, with a code that's mailed to them, and `stet run` prints that mail. An admin gives out roles under Settings, and can demote or disable any other admin.

## How sure each rule is
**Proved for every change that the server can make** (`State.rules` in src/state.stet):
- No change moves a waiting child in the order of who has waited longest, and a child joins at the back.
- A child only becomes a guest when their own parent accepts an open offer, before the topic begins.
- A confirmed guest only loses their place before it begins, and only by their own parent's act or a leader's.
- Only a leader changes the settings, or makes or removes a member. A parent can't change another family's child on either list.

**Proved of the functions that decide** (src/model/). That the server calls them with the right topic, child and waiting list is only tested.
- Every method of a topic leaves a chair at each of its meetings for each member who is coming, each guest and each open offer. That's also checked whenever a topic is made.
- An absence can be taken back exactly when its meeting hasn't begun, and has a chair left after the members and the confirmed guests.
- An open offer can always be accepted.
- Offers go to the fewest turns and then the longest wait, among those not yet asked, until the spare places or those children run out.

It's also proved that the two functions which can read a child's saved name refuse anyone but a leader or that child's parent.

**Checked on every save, and not proved:** that each meeting to come counts every member and has the room's chairs, that a meeting which has begun never changes, that a parent only changes their own children's absences and answers, and that each new offer is the fair one and none is missing.

**Only tested:** counting turns, deadlines and time zones, passing on a child's other offers, the emails, that no reply tells a parent who is away, and everything that the screens show. The tests include races, lost replies, crashes, and a plain model of the rules that the server has to agree with.

The app can't tell that two entries are the same child if their names or parents differ, so a leader should look over the waiting list now and then. A child who leaves is hidden, but not erased.

## Finding your way
- src/model/ has the rules as plain functions. Start at topic.stet.
- src/state.stet has what's saved and the rules for every change, and src/access.stet says who may do what.
- src/offering.stet makes the offers. Most other files in src/ export what one screen calls.
- site/src/ is the page. It uses Stet's data table, dialogs, menus, tabs, toasts and combobox. It leaves out extra/sortable, since nobody may reorder the waiting list, and a parent's meetings are tiles and not a table, so that they're easy to press on a phone.

After changing a saved type, run `stet accept`.

## Putting it online
Stet's pages are experimental.

For a hosting service, run `stet release --verify --target x86_64-linux-gnu` and then `stet deploy docker`, which adds a Dockerfile and out/backup. Ship everything in out/, and give it these settings. `stet doc DEPLOY BACKUPS` has the rest.
- HOST=0.0.0.0 serves other machines, and PORT is 8080 by default. HOSTS lists the names that people call it by, separated by commas, such as notes.example.com or a router's nas.lan or nas.fritz.box. The server refuses any other, apart from an address or a local name such as localhost.
- STET_BEHIND_PROXY=https says that a proxy in front of it handles TLS. With no proxy, as on a local network, set it to `none`. Passwords and cookies then travel unencrypted.
- DATA is the folder that it saves in, which has to be on a disk that lasts. After the first start, set DATA_THERE=1, so that it won't start empty if that disk is missing. Back it up with `out/backup --from FOLDER --to NEW_FOLDER`, and never with cp.
- ADMIN_EMAIL and ADMIN_PASSWORD add an admin. Use an address that's yours, since its mail can reset the password. If no admin can sign in, a new address adds another.
- SMTP is the mail relay's HOST:PORT, and SMTP_LOGIN is user:password@HOST if it needs a login. MAIL_FROM is the sender's address, and SITE_URL is where a mail's links lead. Without mail, nobody can create an account or hear of an offer.
