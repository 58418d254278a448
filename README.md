# Passed Down the Line

This is a web app for an office where work is handed down several levels. A director assigns a piece of work, and whoever holds it can hand parts of it further down. The work and all of its parts make up a *chain*. Each person who hands something down reserves some days to review what comes back, so each deadline is earlier than the one above it. Results go back up, and are accepted or returned one level at a time.

The app works out every deadline, draws the chain as a map and a timeline, and shows whose review days a late part is eating. A chain counts working days, unless its director chooses calendar days. Working days skip weekends, and the days that an admin lists under Holidays. New work gets the holidays that are listed then, and only gets later changes if its director *takes them up*. NOTES.md has the detailed rules.

## Trying it
Start the server from this folder. It saves its data in data/.

    ADMIN_EMAIL=you@example.com ADMIN_PASSWORD='a long password' stet run

You'll play three people in turn. To change who you are, choose "Sign out" in the menu at the top right.

1. **Invite people,** since nobody can join by themselves. Open http://127.0.0.1:8080, and sign in with that address and password. You're called Admin, and can do all that a director can. Under People, press "Invite someone" to invite Marco at marco@example.com, and again for Lena at lena@example.com. Mail isn't set up, so their links are printed in the terminal. Open each link, and choose a password.
2. **Assign work.** As Admin, press "Assign work" on your desk. Give it the title Report, and give it to Marco. Say that you need it by March 26, 2038, which is a Friday, and reserve 3 review days. Leave it in working days. The form says "Due back on Tue, Mar 23, 2038". Press "Assign".
3. **Hand a part down.** As Marco, open Report from your desk, and press "Hand down a part". Give it the title Budget, give it to Lena, and reserve 4 review days. The weekend doesn't count, so the form says "Due back on Wed, Mar 17, 2038". Press "Hand down". Marco can't submit Report now until he has accepted Budget.
4. **Send a result up.** As Lena, open Budget, press "Submit result", write a note, and press "Submit".
5. **Accept it back up.** As Marco, open Budget, and press "Accept" and then "Accept it". Then open Report, and submit it as Lena did. As Admin, open Report and accept it. All work now lists it as "Finished".

## Limits
- Nobody is mailed when work becomes late, or when a file is attached.
- The line under a name in "Give it to" counts only the chains that its reader is in, so a busy person can look free.
- The whole name of someone who isn't listed there is treated as part of a name. If Lena is above you or has left, typing "Lena" and pressing Enter picks Elena.
- Someone who hasn't accepted their invitation is offered like anyone else, and is mailed the titles of their work.
- "Give to someone else" keeps the title and the brief, but leaves the files behind. For a top part, its form goes back to working days.
- When a title is reworded, the old one isn't kept.
- A holiday can't always be taken up. It's too late once the day has begun, and if it would move a deadline into the past, the director has to put off their dates too.
- Lateness can show against someone who didn't cause it. A result that waits for review can look late on its holder's desk, or come back already overdue. Once a late result is in, the blame moves up to its reviewer.
- A chain has at most 200 parts, counting those taken back, and a part has at most 20 files of 10 MB each.
- A part takes no more comments or rewordings once its history has 500 lines. From 1,000, it can't be returned, and while it's being worked on, no change of dates can move its deadline. It can still be submitted, accepted or taken back.
- Colleagues are trusted. There's no quota, so one chain can hold about 2 GB of comments in memory and 40 GB of files. A name that only looks like another, as with a Cyrillic "а", is accepted. A director can enable a member whom an admin disabled.
- On a phone, a very long name can hide the date below it in "Give it to", and a very long word can make the page scroll sideways. A name in Arabic or Hebrew can scramble the words beside it on a desk.
- Searching Holidays finds "Mar 26", but not "Fri, Mar 26, 2027".

## What's proved, and what's only tested
`stet prove --thorough` checks the proofs, and `stet test --thorough --scripts` runs the tests. The tests need Node 22.15 or later, and a few need Chromium.

**The three rules of SPEC.md are proved.**
1. Only the person who handed a part down can accept it.
2. Nobody can submit work while a part that they handed down is still waiting to be accepted.
3. Each deadline is exactly the one above it, minus the review days reserved there.

The first two are proved of every change that the server saves, even by a route that's added later. The third is proved of the deadlines that the server sends to a desk and to a part's screen, in both kinds of day.

**These are proved of every saved change too.**
- Only a director or an admin assigns work. Only a part's holder submits it or hands parts of it down. Only whoever handed it down returns or retitles it, and it's only taken back from above.
- Nobody changes someone else's review days or final date. Only an admin changes the office's holidays, and no work changes when they do.
- No part is deleted, and who asked whom never changes. No line of history is edited, removed or written under another's name.
- People add and remove only their own files, and only while the part is being worked on.

**These are proved of what the server sends and does today.**
- A desk or a part's screen is only sent chains that its reader is in. Only a part's holder and the people above them can open its history and files.
- The days late, lost and answered for that those screens are sent follow NOTES.md. So do the parts that are blamed, the parts that are stuck because someone has left, and which chains are on a desk.
- The next part in a line under "Give it to" is that person's earliest in hand, among the chains on the reader's desk.
- Work never goes to someone who has left, or back up its own line. New work is never assigned with a deadline that has passed.
- No step changes whether a past day was a day off, or was held against a part's holder, unless it takes the part back. This assumes that the office's date never goes backward.

**Three rules are checked on every change, but not proved.** Only a director or an admin sets someone else's name. Nobody is given another account's name. A line of history is only written by someone who could do what it says.

**Count everything else as only tested.** That includes what the screens show and do, whom a form chooses, the table of all work, mail, accounts and invitations. It also includes that a permitted request goes through and saves what was entered, that outsiders can't tell that a chain exists, and which day is today or a weekend. The tests compare the server with a plain model over weeks of random work, and try people acting at once, lost replies, crashes and restarts.

The proofs trust Stet's libraries, such as its store and its sign-in. They say nothing of a call that panics or runs out of memory.

## Finding your way
- src/ is the server. Start with chains.stet, deadlines.stet, review_time.stet and own_days.stet. The rules for every change are in state.stet, by subject, and their checks are in rules.stet. access.stet says who may do what, and privacy.stet and mornings.stet hold only proofs.
- site/src/ is the page, which starts in app.stet.
- share/ is what both of them use. There, calendars.stet counts working days, leaving.stet says who has left and what follows, and name_keys.stet says which names are the same.
- Most tests are beside their code, and src/paper_office.tests is the plain model. src/screens/ tests the page against the real server, and its readme.tests plays the example above. Its office.tests sets the scene for screenshots, with `stet eval src/main.stet`.

The page uses Stet's look, data table, tree view, uploads, dialogs, toasts, tabs, menus, tooltips and combobox. The timeline is a tree view, but the map isn't, since that only draws indented rows, and the map has a column of cards for each level. "Give it to" is a plain Combobox and not a SearchableSelect, which can't draw a second line under a name.

## Putting it online
Stet's pages are experimental, and `stet doc KNOWN.pages` lists their known bugs.

For a hosting service, run `stet release --verify --target x86_64-linux-gnu` and then `stet deploy docker`, which adds a Dockerfile and out/backup. Ship everything in out/, and give it these settings. `stet doc DEPLOY BACKUPS` has the rest.
- HOST=0.0.0.0 serves other machines, and PORT is 8080 by default. HOSTS lists the names that people call it by, separated by commas, such as notes.example.com or a router's nas.lan or nas.fritz.box. The server refuses any other, apart from an address or a local name such as localhost.
- STET_BEHIND_PROXY=https says that a proxy in front of it handles TLS. With no proxy, as on a local network, set it to `none`. Passwords and cookies then travel unencrypted.
- DATA is the folder that it saves in, which has to be on a disk that lasts. After the first start, set DATA_THERE=1, so that it won't start empty if that disk is missing. Back it up with `out/backup --from FOLDER --to NEW_FOLDER`, and never with cp.
- TZ is the office's time zone, such as Europe/Lisbon. Work becomes late at midnight there.
- ADMIN_EMAIL and ADMIN_PASSWORD add an admin. Use an address that's yours, since its mail can reset the password. If no admin can sign in, a new address adds another. Any admin can demote or disable another.
- SMTP is the mail relay's HOST:PORT, and SMTP_LOGIN is user:password@HOST if it needs a login. MAIL_FROM is the sender's address, and SITE_URL is where a mail's links lead.
