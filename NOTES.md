# Notes

## Open questions about the spec
- **What should Enter do after the whole name of someone who isn't listed?** Lena isn't listed for Sam if she's above him, or has left. For now, his "Lena" is then just part of "Elena", who is highlighted, and whom Enter picks. Telling the two apart means sending the page the names of people who can't be chosen.

## Rules that must always hold
1. Only the person who handed a part down can accept it or return it, even after they have left.
2. Nobody can submit work while a part that they've delegated is unaccepted.
3. Each deadline is exactly the one above it, minus the review days reserved there, even for a part that starts out late. In working-day work, a part is due on a working day, with exactly that many working days after it, up to and including the deadline above.
4. Each deadline is earlier than the one above it.
5. Only the person who holds a part can submit it, or hand parts of it down.
6. Nobody accepts their own work.
7. Only a director or an admin can assign new work, and only in their own name.
8. Nobody can change someone else's review days, and only the director who assigned the work can move its final date.
9. A part can only be taken back from above.
10. No part is ever deleted, and who asked whom for it never changes.
11. A part's history is never rewritten, and nobody writes in it under another's name, or records a step that isn't theirs to take.
12. Only the people in a chain can see it. That goes for admins and other directors too.
13. A part's brief, results, comments and files are seen, and added to, only by its holder and the people in the line above them.
14. Nobody removes someone else's file, and a part's files can't change while it's submitted or accepted.
15. Nobody answers for a day unless it began with the part in their hands and overdue, nor for more days than it's late.
16. No day off counts as late, as lost or against anyone.
17. Once a day has begun, whether it's a day off for a piece of work never changes. Nor does whether the work counts working days or calendar days.
18. Only an admin adds or removes a holiday, and that alters no deadline or figure of existing work until its director takes it up.
19. Work goes to the listed person whose whole name was typed, unless another is picked from the list.
20. A holder's leaving changes no deadline or count of days, nor who may accept a part or see it.
21. A form's preview uses the review days that the form then saves.

## What each person may see and do
- **A member** does the work that they're given, or hands parts of it down. "Manager" and "staff" are places in a chain and not roles, so someone can be one in this chain and the other in the next.
- **Everyone in a chain** sees all of its titles, people, deadlines and progress, even after their own part is taken back.
- **A director** also assigns new work, and invites, disables and enables members, even one whom an admin disabled. One who is made a member keeps the work that they've assigned.
- **Everyone who's signed in** sees the office's holidays, in date order.
- **An admin** also gives out roles, and keeps the list of holidays. That gives them no power over other people's work, and tells them nothing about it.
- **A visitor** sees only the sign-in form. People join by invitation.

## Working days and holidays
- A director assigns work in working days, which is the default, or in calendar days. That covers the whole chain. Work that an earlier release saved is in calendar days.
- Calendar-day work has no days off. Those of working-day work are Saturdays, Sundays and its own holidays. Its final date may be one.
- In working-day work, days reserved, late, lost, left and answered for are working days. So a part isn't late until the first working day after its deadline begins. People can still act on a day off, and whether a deadline or a final date has passed goes by the date.
- Previews, the deadline's subtraction, notices of late parts, the desk's countdown and the form that returns a part say "working days". So do badges, but meters just say "days". A countdown of zero reads "Today" on the day itself, and otherwise "Due now".
- Each date along the top of the timeline is shown whole, or not at all. One that would pass the edge, or run into the one before it, is left out.
- The timeline shades the work's days off and names its holidays. Its review, lost and late days begin and end on working days.
- A holiday is a weekday from 2000 to 2099, past or future, with a name of up to 60 characters that isn't blank. The office has at most 500, and one to a date.
- New work takes the office's list as it is then. While its director can change its dates, they can take up the current list, alone or with new dates. That takes additions and removals for the days after today.
- The form first shows the holidays that differ and the top part's new deadline, and is refused if they've changed since. Otherwise it's a change of dates like any other, with the same refusals, history and mail.
- While a director could take up a day off that's been added or removed, on or before the final date, their desk and the work's screens tell them so. A holiday that differs only in its name doesn't count, but the form still offers it, as a removal and an addition.

## Choosing who gets work
- Under "Give it to", typing a listed person's whole name chooses them. It's compared as accounts' names are, so case and invisible characters don't count, and accents do.
- Whoever is chosen comes first in the list, and is highlighted. A click or the arrows pick anyone else. With part of a name, Enter picks whoever is highlighted.
- Extra spaces, whether typed or in an account's name, make no difference to who is listed or chosen.

## What someone has in hand
- Under "Give it to", each name has a second line, such as "2 parts in hand. Next: Figures, due Fri, Mar 12". The chosen person's line stays below the field. Someone with no parts to show has none.
- It only draws on the chains that the reader is in, so two readers can see different lines for one person, and someone who is busy with other people's work can have none.
- A part is in hand while it's in progress or returned, even if its holder is waiting for parts of their own. Work that's on nobody's desk, because its director has left, is left out.
- "Next" is the part with the earliest deadline, even one that has passed. A tie goes to the title that comes first in the alphabet, ignoring case, accents and spaces around it.
- Its title, deadline and days late are those on its own screen. If it's late, the line ends with how late, in its own work's days.
- A long title never hides the date. Typing searches names alone.
- The lines don't change who is listed or in what order, and being busy never stops anyone from being given work.

## Other rules
- Someone reserves from 1 to 60 review days, with the first part that they hand down. They can change them until they submit, and the deadlines below move at once.
- An open "Hand down a part" keeps the review days in its field, whatever is reserved elsewhere meanwhile. While its sender has another part handed down, it has no such field, and uses the days that they've reserved.
- Each deadline is shown with its weekday, since in calendar days it can fall on a weekend. Review days are reserved once for a level, so all the parts that someone hands down from one piece of work are due on the same day.
- Work is on time all through the day that it's due, in the server's time zone.
- New work can't be assigned with a deadline that has passed. Nor can the deadline of a part that's still being worked on be brought forward to such a day.
- A part can be handed down with a deadline that has passed. The form warns by how many days it will start out late, or if that's none, only that the day has passed.
- A part can't go to the person handing it down, to anyone above them in that line, or to a disabled account.
- Someone loses as many review days as their latest part is late, up to all of them. The blame goes to the lowest part that's late and isn't waiting for another.
- A part stops getting later once it's submitted. A return doesn't move its deadline, and its days late are counted from that deadline, not from the return. So they include any that it spent in review. One that's taken back costs nobody any days.
- A later deadline gives lost days back. An earlier one never adds to the lateness that a result had when it came in. A late result is late again if its deadline is put off and then brought back.
- Of the days that a part is late, its holder answers for those that began with it in their hands, and past the deadline that it had at that moment. It's still in their hands while they wait for parts of their own. Everyone in the chain sees the same figures.
- If they don't answer for all of them, a notice says how many, and who last handed the part down or returned it, and when. A reopening counts as a return. The map, the timeline, the desk and the part's own screen then say how many too.
- A return that an earlier release saved has no date here. Its holder counts as having had the part since it was handed down.
- When a deadline moves, that's noted in the part's history if it's being worked on. If its result is in, it's noted when the part is returned or reopened.
- A submission and a return each need a note.
- Whoever accepted a part can reopen it, as long as they're still working on their own. A director always can.
- Whoever handed a part down can take it back until it's accepted, even if it has been submitted. It then doesn't stop them from submitting.
- Taking a part back also takes back whatever is unaccepted below it. It can't be undone, but the same brief can be given to someone else.
- While a part is in progress or returned, and its holder is disabled or their invitation has been withdrawn, its screen says that they have left and nobody can finish it. So does the desk of whoever handed it down, with a link, and that person is told to take it back and give it to someone else. Work that's on nobody's desk has no such notice, and nobody is mailed.
- While the account of whoever assigned unfinished work is disabled, the screen of each of its parts says that they have left, and that submitting the top part will clear it from desks. Until then it works as usual.
- Once that top part is submitted, whether before or after they left, the work is on nobody's desk, notices included, and All work calls it "Director has left", even after its final date. It isn't accepted, and its people can still open it. Enabling the account puts it back as it was.
- The same goes while the director and the holder of the unfinished top part are both disabled, and its screens then say that both have left. Enabling either puts it back as it was.
- Whoever handed a part down can reword it while it's being worked on. Earlier briefs stay in its history.
- A part's holder and its asker are mailed when anyone else adds to its history. The mail says who did what, with the title and a link, and never has a brief or a note. A date in it always has its year. Mails can arrive out of order.
- No two accounts can be given the same name, ignoring case, extra spaces and invisible characters. A name that only looks like another, as in a different alphabet, is accepted. An admin that ADMIN_EMAIL adds is called "Admin", or if that's taken, "Admin 2" and so on.
- An invitation can be withdrawn until it's accepted. That ends its link, and frees its address and name. Any work that the person was given keeps their name, and has to be taken back.
- A line in All work leads to the person's own part, an unfinished one if they have any.
- Once something is typed in a dialog, Escape or a click outside asks before discarding it. Cancel doesn't ask.
- An account has no quota, since everyone is an invited colleague.
- A chain has at most 200 parts, counting those taken back, and a part has at most 20 files of 10 MB each.
- Once a part's history has 500 lines, it takes no more comments or rewordings. From 1,000, the part can't be returned, and its deadline can't move while it's being worked on. A full history never stops it from being submitted, accepted or taken back.
