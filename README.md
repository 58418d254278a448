# Passed Down the Line

A delegation tracker. A director assigns work, whoever holds it can hand parts further down, and each of them reserves some days to review what comes back. The app works out every deadline, draws the chain as a map and a timeline, and shows whose review days a late part is eating. Work is counted in working days, which skip weekends and the office's holidays, or else in calendar days. A holder answers only for the late days that began with the part overdue in their hands. Whoever is choosing who gets work sees what each person has in hand, in the chains that the chooser is in. Results go back up with their files and comments, and are accepted or returned one level at a time. NOTES.md has the rules.

## Starting it

    ADMIN_EMAIL=you@example.com ADMIN_PASSWORD='a long password' stet run

Open http://127.0.0.1:8080, sign in, and invite your colleagues under People. Until mail is set up, their links are printed in the terminal. List the office's days off under Holidays. Then press "Assign work" on your desk. Any admin can demote or disable another.

`stet prove --thorough` and `stet test --thorough --scripts` check it. The tests need Node 22.15 or later, and a few need Chromium.

## Limits
- Nobody is mailed when work becomes late, or when a file is attached.
- The line under a name in "Give it to" counts only the chains that its reader is in, so a busy person can look free.
- The whole name of someone who isn't listed there is treated as part of a name. If Lena is above you or has left, typing "Lena" and pressing Enter picks Elena.
- Someone who hasn't accepted their invitation is offered like anyone else, and is mailed the titles of their work.
- "Give to someone else" keeps the title and the brief, but leaves the files behind. For a top part, its form goes back to working days.
- When a title is reworded, the old one isn't kept.
- A holiday can't always be taken up. It's too late once the day has begun, and if it would move a deadline into the past, the director has to put off their dates too.
- Lateness can show against someone who didn't cause it. A result that waits for review can look late on its holder's desk, or come back already overdue. Once a late result is in, the blame moves up to its reviewer.
- A chain has at most 200 parts, counting those taken back, and a part has at most 20 files of 10 MB each.
- A part takes no more comments or rewordings once its history has 500 lines. From 1,000, it can't be returned, and while it's being worked on, no change of dates can move its deadline. It can still be submitted, accepted or taken back.
- Colleagues are trusted. There's no quota, so one chain can hold about 2 GB of comments in memory and 40 GB of files. A name that only looks like another, as with a Cyrillic "а", is accepted. A director can enable a member whom an admin disabled.
- On a phone, a very long name can hide the date below it in "Give it to", and a very long word can make the page scroll sideways. A name in Arabic or Hebrew can scramble the words beside it on a desk.
- Searching Holidays finds "Mar 26", but not "Fri, Mar 26, 2027".

## What's proved, and what's only tested

**Proved of every change that the server saves,** even by a route that's added later, and checked again as it runs:
- Only the person who handed a part down accepts or returns it, and only after its holder has submitted it. Accepting a result doesn't change its date. Nobody gives work to themselves.
- Below work that's submitted, accepted or taken back, every part has been accepted, or else taken back.
- Only a director or an admin assigns work, only a part's holder hands parts of it down, and a part is only taken back from above.
- Nobody changes someone else's review days or final date. Only a part's asker changes its title, and only while it's being worked on.
- Only an admin adds or removes a holiday, and no work changes when they do. Only its director changes the holidays that a piece of work has, and only while it's being worked on. It never changes between working days and calendar days.
- No part is deleted, and who asked whom never changes. No line of history is edited, removed, or written under another's name.
- People add and remove only their own files, and only while the part is being worked on. Only its holder and those above them add one.

**Proved of the chain that's sent to a part's screen and to the desk.** Drawing it, choosing which notices to show, and summing it up in the table of all work, are only tested.
- It's a chain that the person is in, with its titles, worked out from what's saved at the time of the request.
- The desk gets all of the person's unfinished chains and no others, with one exception. It leaves out a chain whose director is disabled, if its top part is submitted or that part's holder is disabled too.
- Each deadline is exactly the one above it minus the review days saved there, and is earlier than it. In working-day work, it's a working day with just that many after it, up to and including the deadline above. That goes by the work's own holidays, and never by the office's list.
- Each part is exactly as many days late as NOTES.md says. A result is never called later than it was when it came in. When a day off begins, no part gets any later, and nobody answers for it.
- Its holder answers for exactly those of its late days that are held against them, and never for more days than it's late. A working day is held against them if it begins with the part in their hands and overdue, and not otherwise.
- Someone loses as many review days as their most delayed part is late, up to all that they reserved. The loss is sent under their name, and the page is told exactly who has handed parts down.
- The parts that are blamed are exactly the late ones that hold that person up and aren't waiting for another. Their order, and that none is listed twice, is only tested.
- A part counts as stuck exactly when it's in progress or returned, its holder is disabled or no longer has an account, and its work is still on desks. The deadlines and counts of days above are the same whoever has left. That withdrawing an invitation removes the account, and who is shown the notice, are only tested.
- The part that the table of all work picks for a holder is one of their own, and an unfinished one if they have any.

**Proved of what's sent for the lines under "Give it to".** The number of parts, and that it leaves out other people's chains, are only tested. So are which title wins a tie, the wording, and who is listed and in what order.
- A line's next part is one that its person has in hand, in an unfinished chain that the reader is in. A chain doesn't count if its director and its top part's holder have both left.
- That part's title, deadline and days late are those that its own screen is sent.
- Everyone with a part in hand in those chains has a line, and none of their parts there is due before the one that it names.

**Proved of the steps that the app has today,** so a new mutation needs claims of its own:
- Work never goes to a disabled account, or back up its own line. It can go to someone who hasn't accepted their invitation. New work is never assigned with a deadline that has passed.
- New work is in working days or calendar days, as was asked, and in working days it starts with the office's days off. Taking up the list makes its days off after today the same as the office's. No step changes whether today or an earlier day is a day off. The holidays' names, and the differences that the form lists, are only tested.
- A new holiday is refused if its sender isn't an admin, it's on a weekend or a listed date, or there are 500 already, and otherwise it's added. The limits on its year and its name, and removing one, are only tested.
- A result is dated by the day in the server's time zone, and saved with the deadline that it had then. A return is dated in the same way.
- No day is held against the holder of a new part, even one that starts out late. No step, such as a return or a new deadline, changes which past days are held against anyone, unless it takes their part back. This assumes that the office's date never goes backward, and says nothing of the steps that an earlier release saved.
- Rescheduling, which includes taking up holidays, never brings a part that's being worked on, even a returned one, forward to a day that has passed. A part whose result is in can be moved to such a day, and then returned. Telling its holder of a move is only tested.

**Proved about who may see and do what:**
- The permission check for a part lets in exactly the people that NOTES.md names, at exactly the stages that it names, so it refuses no fair request either. That each route asks it for the right action is only tested, apart from the rules above.
- Queries and mutations can only look inside a part's history and files through one function, which refuses anyone but its holder, the director, and the holders of the parts that it came from.
- For anyone else, what's in a part's history and files makes no difference to the chain that they're sent, their desk, what they're told that people have in hand, which file a download finds, or their refusal when they open that part, list its files or decide on it. That it doesn't show anywhere else, as in another part's history, the table of all work or a mail, is only tested.

**Proved of the page's check for old holidays:** it calls them out of date exactly when the work and the office disagree on whether a day is off, after today and up to the final date. So a new name alone never counts. It only does so for a reader whom the server marks as able to change the dates, and that mark is only tested.

**Proved of the timeline's choice of dates,** given where each one begins and ends: none passes the right edge or runs into the one before, and none is left out for any other reason. Measuring them, and hiding the rest, are only tested.

**Checked on every change, but not proved:** only a director or an admin sets someone else's name, and nobody is given another account's name. A line of history, such as a brief, a result or a comment, is only written by someone who could do what it says.

**Only tested:** that a request which is permitted then goes through, that the dates, review days and words which are saved are those that were entered, that outsiders can't tell that a chain exists, which day is today, which days are Saturdays and Sundays, the limits on parts, files and history, that each step is recorded in the history, which names count as the same, mail, accounts and invitations, and all that the screens show and do, including which person a form chooses, previews, countdowns, badges and the desk's message about holidays. The tests compare the server with a plain model over weeks of random work, in both kinds of day, while people leave and come back. They also include midnight in three time zones, screens that are behind, people acting at once, lost replies, crashes and restarts.

The proofs trust Stet's libraries, such as its store and its sign-in. They say nothing of a call that panics or runs out of memory, or of how long a reply takes.

## Finding your way
- src/ is the server. Start with chains.stet, deadlines.stet, review_time.stet and own_days.stet. state.stet and rules.stet hold the rules, access.stet says who may do what, and privacy.stet and mornings.stet have the proofs about secrets and about a holder's own days. workloads.stet works out what people have in hand. paper_office.tests is the plain model.
- site/src/ is the page, which starts in app.stet. share/ is what both of them use, where calendars.stet has the sums on working days, and name_keys.stet says which names are the same.
- src/screens/ tests the page against the real server. Its office.tests also sets the scene for screenshots, with `stet eval src/main.stet`.

The page uses Stet's look, data table, tree view, uploads, dialogs, toasts, tabs, menus, tooltips and combobox. The timeline is a tree view, but the map isn't, since that only draws indented rows, and the map has a column of cards for each level. "Give it to" is a plain Combobox and not a SearchableSelect, which can't draw a second line under a name.

## Putting it online
Stet's pages are experimental, and `stet doc KNOWN.pages` lists their known bugs.

For a hosting service, run `stet release --verify --target x86_64-linux-gnu` and then `stet deploy docker`, which adds a Dockerfile and out/backup. Ship everything in out/, and give it these settings. `stet doc DEPLOY BACKUPS` has the rest.
- HOST=0.0.0.0 serves other machines, and PORT is 8080 by default. HOSTS lists the names that people call it by, separated by commas, such as notes.example.com or a router's nas.lan or nas.fritz.box. The server refuses any other, apart from an address or a local name such as localhost.
- STET_BEHIND_PROXY=https says that a proxy in front of it handles TLS. With no proxy, as on a local network, set it to `none`. Passwords and cookies then travel unencrypted.
- DATA is the folder that it saves in, which has to be on a disk that lasts. After the first start, set DATA_THERE=1, so that it won't start empty if that disk is missing. Back it up with `out/backup --from FOLDER --to NEW_FOLDER`, and never with cp.
- TZ is the office's time zone, such as Europe/Lisbon. Work becomes late at midnight there.
- ADMIN_EMAIL and ADMIN_PASSWORD add an admin. Use an address that's yours, since its mail can reset the password. If no admin can sign in, a new address adds another.
- SMTP is the mail relay's HOST:PORT, and SMTP_LOGIN is user:password@HOST if it needs a login. MAIL_FROM is the sender's address, and SITE_URL is where a mail's links lead.
