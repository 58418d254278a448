# Notes

There's no open question about the spec.

## Rules that must always hold
1. Only the person who handed a part down can accept it or return it, and nobody accepts their own work.
2. Nobody can submit work while a part that they've delegated is unaccepted.
3. Each deadline is earlier than the one above it, by exactly the review days reserved there, even for a part that starts out late. In working-day work, a part is due on a working day, with exactly that many working days after it, up to and including the deadline above.
4. Only the person who holds a part can submit it, or hand parts of it down.
5. Only a director or an admin can assign new work, and only in their own name.
6. Nobody can change someone else's review days, and only the director who assigned the work can move its final date.
7. A part can only be taken back from above.
8. No part is ever deleted, and who asked whom for it never changes.
9. A part's history is never rewritten, and nobody writes in it under another's name, or records a step that isn't theirs to take.
10. Only the people in a chain can see it. That goes for admins and other directors too.
11. A part's brief, results, comments and files are seen, and added to, only by its holder and the people in the line above them.
12. Nobody removes someone else's file, and a part's files can't change while it's submitted or accepted.
13. Nobody answers for a day unless it began with the part in their hands and overdue, nor for more days than it's late. No day off counts as late, as lost or against anyone.
14. Once a day has begun, whether it's a day off for a piece of work never changes. Nor does whether the work counts working days or calendar days.
15. Only an admin adds or removes a holiday, and that alters no deadline or figure of existing work until its director takes it up.
16. Work goes to the listed person whose whole name was typed, unless another is picked from the list.
17. Someone's leaving changes no deadline or count of days, nor who may accept a part or see it.
18. A form's preview uses the review days that the form then saves.

## Who sees and does what
- "Manager" and "staff" are places in a chain and not roles, so a member can be one in this chain and the other in the next.
- Everyone in a chain sees all of its titles, people, deadlines and counts of days, even after their own part is taken back. Their line in All work leads to their own part, an unfinished one if they have any.
- A director invites, disables and enables members. One who is made a member keeps the work that they've assigned. An admin also gives out roles.
- A visitor sees only the sign-in form. Everyone who's signed in sees the office's holidays, in date order.
- An invitation can be withdrawn until it's accepted. That ends its link, and frees its address and name. Any work that the person was given keeps their name.

## Handing down and reviewing
- A part can't go to the person handing it down, to anyone above them in that line, or to someone who has left.
- Someone reserves from 1 to 60 review days with the first part that they hand down, so all the parts of their work are due on the same day. They can change the number until they submit, and the deadlines below move at once.
- An open "Hand down a part" keeps the review days in its field, whatever is reserved elsewhere meanwhile. While its sender has another part handed down, it has no such field, and uses the days that they've reserved.
- New work can't be assigned with a deadline that has passed, and a part that's being worked on can't be brought forward to such a day. A part can be handed down with one, and the form warns by how many days it will start out late, or if that's none, only that the day has passed.
- A deadline's move is noted in the part's history at once if it's being worked on, and otherwise when it's returned.
- Whoever handed a part down can reword it while it's being worked on. Earlier briefs stay in its history.
- A submission and a return each need a note.
- Whoever accepted a part can reopen it while they're still working on their own, and a director always can. A reopening counts as a return.
- Whoever handed a part down can take it back until it's accepted, along with whatever is unaccepted below it. That can't be undone, and the part no longer stops them from submitting.
- A part's holder and its asker are mailed when anyone else adds to its history. The mail says who did what, with the title and a link, and never has a brief or a note. A date in it always has its year. Mails can arrive out of order.
- Once something is typed in a dialog, Escape or a click outside asks before discarding it. Cancel doesn't ask.

## Working days and holidays
- In working-day work, days reserved, late, lost, left and answered for are working days. Its final date may be a day off, people can act on one, and whether a date has passed goes by the calendar. Work that an earlier release saved is in calendar days.
- Each deadline is shown with its weekday. Counts of working days say "working days", except in meters. A countdown of zero reads "Today" on the day itself, and otherwise "Due now".
- The timeline shades the work's days off and names its holidays. Its review, lost and late days begin and end on working days. A date along its top is left out if it would pass the edge, or run into the one before it.
- A holiday is a weekday from 2000 to 2099, past or future, with a name of up to 60 characters that isn't blank. The office has at most 500, and one to a date.
- While a director can change their work's dates, they can take up the office's additions and removals for the days after today, alone or as part of a change of dates. The form first shows the holidays that differ and the top part's new deadline, and is refused if they've changed since.
- Their desk and the work's screens tell them when they could take up such a day, on or before the final date. A holiday that differs only in its name doesn't count, but the form still offers it, as a removal and an addition.

## Late days
- A part is late by the days that have begun since its deadline, until it's submitted. A return doesn't move the deadline, so the count then includes the days in review. A part that's taken back isn't late.
- A result is judged by the deadline that it came in under or the one that it has now, whichever is later.
- Someone loses as many review days as their latest part is late, up to all of them. The blame goes to the lowest part that's late and isn't waiting for another.
- A holder answers for the late days that began with the part in their hands, and past the deadline that it had at that moment, even while they waited for parts of their own. A return that an earlier release saved has no date, so its holder counts as having had the part since it was handed down.
- If they don't answer for all of them, the map, the timeline, the desk and the part's screen say how many. A notice of lost days also says who last handed the part down or returned it, and when.

## Names, and choosing who gets work
- Names are the same if they differ only in case, extra spaces or invisible characters. Accents count. No two accounts can be given the same name, so an admin that ADMIN_EMAIL adds is called "Admin", or if that's taken, "Admin 2" and so on.
- Under "Give it to", typing a listed person's name, compared in that way, chooses them. Whoever is chosen is listed first and highlighted, before the others whose names contain what's typed. A click or the arrows pick anyone else, and Enter picks whoever is highlighted.
- Each name there has a line such as "2 parts in hand. Next: Figures, due Fri, Mar 12", unless there are no parts to show. The chosen person's line stays below the field, and a long title never hides its date.
- A part is in hand while it's in progress or returned, even if its holder is waiting for parts of their own.
- "Next" is the part with the earliest deadline, even one that has passed. A tie goes to the title that comes first in the alphabet, ignoring case, accents and spaces around it. If it's late, the line ends with how late, as on its own screen.

## Leaving
- Someone has left while their account is disabled, or once their invitation is withdrawn. Enabling the account puts everything back as it was.
- Unfinished work is shelved while its director has left, and its top part is submitted or that part's holder has left too. It's then on nobody's desk and in nobody's line under "Give it to", and All work calls it "Director has left", even after its final date. Its people can still open it.
- Each screen of unfinished work says if its director has left, and that submitting the top part clears it from desks. If the top part's holder has left too, it says that both have.
- A part is stuck while it's in the hands of someone who has left, unless its work is shelved. Its screen says so, and so does the desk of whoever handed it down, who is told to take it back and give it to someone else. Nobody is mailed.
