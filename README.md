# Passed Down the Line

A delegation tracker. A director assigns work, whoever holds it can hand parts further down, and each of them reserves some days to review what comes back. The app works out every deadline, draws the chain as a map and a timeline, and shows whose review days a late part is eating. Results go back up with their files and comments, and are accepted or returned one level at a time. NOTES.md has the rules.

## Starting it

    ADMIN_EMAIL=you@example.com ADMIN_PASSWORD='a long password' stet run

Open http://127.0.0.1:8080, sign in, and invite your colleagues under People. Until mail is set up, their links are printed in the terminal. Then press "Assign work" on your desk. Any admin can demote or disable another.

`stet prove --thorough` and `stet test --thorough --scripts` check it. The tests need Node 22.15 or later, and a few need Chromium.

## What's proved, and what's only tested

**Proved of every change that the server saves,** and checked again as it runs:
- Only the person who handed a part down accepts or returns it, and only after its holder has submitted it. Nobody is asked for work by themselves.
- Below work that's submitted or accepted, every part has been accepted, or else taken back.
- Only a director or an admin assigns work, only a part's holder hands parts of it down, and a part is only taken back from above.
- Nobody changes someone else's review days or final date.
- No part is deleted, who asked whom never changes, and no line of history is edited or removed.

**Proved of the functions that work things out:**
- In the chain that's built for the page, each deadline is exactly the one above it minus the review days saved there, and is earlier than it.
- Given how late each part is, the review days that someone has lost are those of their latest part, up to all that they reserved. A result that came in on time is never counted as late. How many days late the rest are, and which parts are blamed, is only tested.
- Queries and mutations can only read a part's history and files through one function, which refuses anyone but its holder and those found to be above it. Finding them is only tested.

**Checked on every change, but not proved:** nobody writes history under another's name, or changes someone else's file, or any file of a submitted part.

**Only tested:** that the server does allow what people are meant to do, that outsiders can't see a chain, which day is today, mail, accounts, and all that the screens show. The tests include screens that are behind, people acting at once, lost replies, crashes and restarts. The proofs trust Stet's libraries, such as its store and its sign-in.

## Finding your way
- src/ is the server. Start with chains.stet, deadlines.stet and review_time.stet. state.stet and rules.stet hold the rules, and access.stet says who may do what.
- site/src/ is the page, which starts in app.stet. share/ is what both of them use.
- src/screens/ tests the page against the real server. Its office.tests also sets the scene for screenshots, with `stet eval src/main.stet`.

The page uses Stet's look, data table, tree view, uploads, dialogs, toasts, tabs, menus, tooltips and combobox. The timeline is a tree view, but the map isn't, since that only draws indented rows, and the map has a column of cards for each level.

## Putting it online
Stet's pages are experimental, and `stet doc KNOWN.pages` lists their known bugs.

For a hosting service, run `stet release --verify --target x86_64-linux-gnu` and then `stet deploy docker`, which adds a Dockerfile and out/backup. Ship everything in out/, and give it these settings. `stet doc DEPLOY BACKUPS` has the rest.
- HOST=0.0.0.0 serves other machines, and PORT is 8080 by default. HOSTS lists the names that people call it by, separated by commas, such as notes.example.com or a router's nas.lan or nas.fritz.box. The server refuses any other, apart from an address or a local name such as localhost.
- STET_BEHIND_PROXY=https says that a proxy in front of it handles TLS. With no proxy, as on a local network, set it to `none`. Passwords and cookies then travel unencrypted.
- DATA is the folder that it saves in, which has to be on a disk that lasts. After the first start, set DATA_THERE=1, so that it won't start empty if that disk is missing. Back it up with `out/backup --from FOLDER --to NEW_FOLDER`, and never with cp.
- TZ is the office's time zone, such as Europe/Lisbon. Work becomes late at midnight there.
- ADMIN_EMAIL and ADMIN_PASSWORD add an admin. Use an address that's yours, since its mail can reset the password. If no admin can sign in, a new address adds another.
- SMTP is the mail relay's HOST:PORT, and SMTP_LOGIN is user:password@HOST if it needs a login. MAIL_FROM is the sender's address, and SITE_URL is where a mail's links lead.
