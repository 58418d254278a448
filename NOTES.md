# Notes

## Open questions about the spec
- **Are review days calendar days or working days?** They're calendar days here, since the spec says "exactly". A deadline can fall on a weekend, so each one is shown with its weekday.
- **Are they reserved once for a level, or for each part?** Once for a level, so all the parts that someone hands down from one piece of work are due on the same day.
- **Can a part be called off?** The spec doesn't say. Whoever handed it down may take it back. It's then no longer delegated, so it doesn't stop them from submitting.
- **Who accepts for someone who has left?** Nobody, since the spec lets only the person who handed a part down accept it. The person above them takes their part back and gives it to someone else. Nobody is above a director, so a director has to finish or take back their work before leaving.

## Rules that must always hold
1. Only the person who handed a part down can accept it or return it.
2. Nobody can submit work while a part that they've delegated is unaccepted.
3. Each deadline is exactly the one above it, minus the review days reserved there.
4. Each deadline is earlier than the one above it.
5. Only the person who holds a part can submit it, or hand parts of it down.
6. Nobody accepts their own work.
7. Only a director or an admin can assign new work, and only in their own name.
8. Nobody can change someone else's review days, and only the director who assigned the work can move its final date.
9. A part can only be taken back from above.
10. No part is ever deleted, and who asked whom for it never changes.
11. A part's history is never rewritten, and nobody writes in it under another's name.
12. Only the people in a chain can see it. That goes for admins and other directors too.
13. A part's brief, results, comments and files are seen only by its holder and the people in the line above them.
14. Nobody removes someone else's file, and a part's files can't change while it's submitted or accepted.

## What each person may see and do
- **A member** does the work that they're given, or hands parts of it down. "Manager" and "staff" are places in a chain and not roles, so someone can be one in this chain and the other in the next.
- **Everyone in a chain** sees all of its titles, people, deadlines and progress, even after their own part is taken back.
- **A director** also assigns new work, and invites and disables members.
- **An admin** also gives out roles.
- **A visitor** sees only the sign-in form. People join by invitation.
