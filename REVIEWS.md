# Reviews

## January 8, 2027, at c0fdb35
Two small bugs, both under "Give it to". I found no wrong deadline or count of days, no lost data, and no way to see or change what isn't one's own.

### Bugs
**1. Typing someone's whole name and pressing Enter can choose someone else.**
- **Input:** Lena and Elena both have accounts. Dana opens "Assign work", fills in the title and the date, and types "Lena" under "Give it to". She presses Enter to choose her, and Enter again to send the form.
- **Right answer:** the work goes to Lena. Typing a whole name already chooses that person, and the form had put Lena's line below the field. A slip here can't be undone: the other person can read the brief and see the chain, even after the work is taken back.
- **What it did:** the list highlighted Elena, the first Enter replaced "Lena" with "Elena", and the second saved "Dana asked Elena on Mon, Mar 1". The highlight and the changed field are the only signs. Typing "Sam" chooses Rosamund in the same way.

**2. On a phone, the date in the line under a long name is out of sight.**
- **Input:** someone called "Maria da Conceição Albuquerque Fernandes de Sousa (Finance)", which is 59 of the 100 characters allowed, holds "Quarterly figures for the board". Their director opens the list under "Give it to", in Chromium, on a screen 320, 360 or 390 pixels wide.
- **Right answer:** the line wraps and shows "due Tue, Mar 23", as it does when she's called "Maria Fernandes". NOTES.md says that a long title never hides the date, and the ticket adds "even on a phone".
- **What it did:** the line ran past the list's right edge. At 320 it ended at "Next: Quarterly figures for the board,", with none of the date in sight. At 360 and 390 the date was cut off partway.

### For the owner to decide
I saw each of these. None breaks a written rule, but each could hurt someone.
- **A line can make a swamped person look free.** Sam had five parts from Priya, all due on January 19. Dana's form got no line for him, and once he had a part of her own work, a count of 1. The form doesn't say that it only counts her chains. This is the open question in NOTES.md.
- **Nothing tells a manager that the holder of a part has left.** After Lena was disabled, Marco's desk and Budget's screen showed her part as in progress, as before. Sam's result was waiting for her, and nobody else can accept it. Only a director's leaving gets a notice.
- **Someone who hasn't accepted their invitation is offered like anyone else,** and is mailed about the work. So work can wait on a person who can't sign in, and its title goes to an address that nobody has confirmed.
- **A member can take a name that reads as a colleague's.** README.md names other alphabets, and "Mаrco" with a Cyrillic "а" was accepted. So was "Marco" followed by U+2800, a blank Braille cell, and so was a name of just U+200E, which is invisible.
- **A part can come back overdue although its result was early.** Marco raised his review days from 2 to 60 while Sam's result was in, and then returned it. It was 8 working days late at once. Sam answered for none of them.
- **One full history stops changes from above.** After Sam's 499 comments, Marco couldn't reword Figures. After Marco changed his review days 500 times as well, Dana couldn't put off the final date of the whole work.
- **A director can enable a member whom an admin disabled.**
- **The desk is sent each chain's whole list of holidays.** With 100 holidays and 6,000 unfinished chains, that came to 29 MB in 0.3 s. It only failed on far-fetched input: with 500 holidays of 60 emoji each and 1,000 unfinished chains, it answered 507.

### What I tried that held
- **On the built server:** visitors, an admin outside the chain and people lower in it; part numbers and holiday dates at their limits; control characters and emoji in titles, mailed over SMTP to a stand-in relay; ties between titles in several alphabets; a submission and a reopening at once, 30 times; a disabled invitation's link; ADMIN_EMAIL set to a member's address, and a misspelled TZ; and taking back 200 parts while the relay was down.
- **Files:** empty, identical, HTML, SVG, oddly named, and just at and over 10 MB; 30 uploads at once; and downloads after the server was killed.
- **On the page:** submitting during an upload; a reload in the middle of a form; rewording a part as its result came in; final dates from the year 1 to 9999; a chain 200 deep and one 200 wide; and the message about old holidays, for a day before today, today, tomorrow, the final date and after it.

## January 8, 2027, again, at 8fcf7fa
This looked where the review above didn't. The code hasn't changed, so its two bugs stand. There are four more, all small and all in what the page shows. I found no wrong saved deadline, no lost data, and no way to see or change what isn't one's own. Each bug was seen in Chromium, against the built server, on Friday, January 8.

### Bugs
**1. "Hand down a part" can preview one deadline and save another.**
- **Input:** Lena holds Budget, due Mon, Feb 8 in working days, and has handed nothing down. She opens "Hand down a part", which suggests 2 review days, and fills in Charts for Sam. While it's open, she hands down another part from elsewhere, such as a second tab, reserving 5, and takes that part back. Then she presses "Hand down" in the first form.
- **Right answer:** Charts gets the deadline that the form previews. That's what the preview is for, and Sam is mailed at once.
- **What it did:** the field had changed to 5, but the preview read "Mon, Feb 8 − 2 working days for your review. Due back on Thu, Feb 4". Charts was saved as due on Mon, Feb 1.

**2. On a phone, the timeline's last date can be cut so that it reads as another day.**
- **Input:** Dana assigns work that she needs by Monday, January 25, and opens its timeline on a screen 390 pixels wide.
- **Right answer:** the last Monday is labeled "Jan 25", or not at all. It's the label over her final date.
- **What it did:** the labels read "Jan 11", "Jan 18" and "Jan 2". With other final dates, "Feb 15" became "Feb 1" and "Feb 22" became "Feb 2". Of the 56 final dates from January 15 to March 11, the last label was cut for 12 at 390 pixels, for 17 at 320, and for none at 768 or 1280.

**3. "Give it to" says that there's nobody to choose, if a space follows the name.**
- **Input:** Dana types "Sam " with a space at the end, as a phone's keyboard adds after a suggested word. Sam has an active account.
- **Right answer:** Sam is still listed. NOTES.md counts names that differ only in extra spaces as the same name.
- **What it did:** it said "There's nobody to choose. A director can invite more people." It listed nobody.

**4. A name in Arabic scrambles the count of accepted parts on the desk.**
- **Input:** Dana assigns Audit to "أحمد علي", who hands down three parts and accepts one. She opens her desk.
- **Right answer:** "From", the name, and then "1 of 3 parts accepted", as for Marco. NOTES.md allows names in any alphabet.
- **What it did:** from left to right it drew "From 1 ·", the name, and then "of 3 parts accepted". It also happened with a title in Hebrew after the name.

### For the owner to decide
I saw each of these, and none breaks a written rule. The March dates are those of the ticket's cases.
- **Rewording a title leaves no record of the old one.** Lena gave Sam "Sales for January" with no brief, where the screen says "The title says it all", and changed it to "Sales for the whole quarter". His history had only "Lena handed this down" and "Lena reworded this". So nothing in the app shows what he was first asked for.
- **"Give to someone else" keeps the brief and leaves its files behind, with no warning.** Sam got "See the attached sheet" and no sheet. For a top part, the form also goes back to working days when the work was in calendar days, and that can't be changed once it's assigned.
- **A day that the office is closed can count against someone.** On March 15, with Figures late, an admin added March 16. Dana couldn't take it up alone, since that would bring Figures forward to a day that had passed. It went through once she put off her final date too. Added on the 16th itself, it couldn't be taken up, and Sam answered for that day.
- **An early result can look late on its holder's desk.** Sam submitted Figures on March 1, and Lena didn't review it. On March 23 his "Sent up" tray had "4 working days late" in red. Only the small "Review by Wed, Mar 17" below it says that the delay is hers.
- **The blame moves up as soon as a late result is in.** Sam submitted Figures on March 19, two days after Budget was due, and Lena accepted it that day. Marco's notice then named only Lena, who answered for both days.
- **Attaching a file adds nothing to the history,** so a holder isn't told when their asker adds one.
- **On a phone, a long word makes the page scroll sideways.** A 63-character file name as a title did so on the screens of the parts below it. A 40-character name with no spaces pushed the dates under "Deadline" off the edge.
- **Searching Holidays for a date as it's shown finds nothing.** "Fri, Mar 26, 2027" found no row, and "Mar 26" found it.

### What I tried that held
- **Upgrades:** data saved by the builds at c7e75d6 and 70deb19, each killed and replaced by this one, with submitted, accepted and returned parts.
- **Accounts:** two admins demoting each other at once, 100 times; two people taking one name at once, 50 times; odd addresses, and one address in two cases; restarts with the first admin demoted and disabled; Back after signing out; being disabled with a tab open; and choosing among 1,000 colleagues.
- **Mail:** 120 mails for mailboxes that the relay refused or called full didn't delay another person's. Its link's path led through the sign-in to the part.
- **Forms:** a half-written comment while moving to another part; Back with a dialog open; typing while others change the work; rewording from two tabs; lost replies, a full disk, a power loss and an 11-minute outage; and review days such as "1e1" and "05".
- **Screens:** browsers in far-off time zones and four other languages; nine tabs at once; every row of a 200-part timeline, on a desktop and a phone; searching All work; and 600 random steps.

I couldn't try out/backup, since this machine's toolchain doesn't write it.
