# Reviews

## January 8, 2027, at c0fdb35
Two small bugs, both under "Give it to". I found no wrong deadline or count of days, no lost data, and no way to see or change what isn't one's own.

### Bugs
**1. Typing someone's whole name and pressing Enter can choose someone else.**
- **Input:** Lena and Elena both have accounts. Dana opens "Assign work", fills in the title and the date, and types "Lena" under "Give it to". She presses Enter to choose her, and Enter again to send the form.
- **Right answer:** the work goes to Lena. Typing a whole name already chooses that person, and the form had put Lena's line below the field. A slip here can't be undone: the other person can read the brief and see the chain, even after the work is taken back.
- **What it did:** the list highlighted Elena, the first Enter replaced "Lena" with "Elena", and the second saved "Dana asked Elena on Mon, Mar 1". The highlight and the changed field are the only signs. Typing "Sam" chooses Rosamund in the same way.

**2. On a phone, the date in the line under a long name is out of sight.**
- **Input:** someone called "Maria da Conceição Albuquerque Fernandes de Sousa (Finance)", which is 59 of the 100 characters allowed, holds "Quarterly figures for the board". Their director opens the list under "Give it to", in Chromium, on a screen 320, 360 or 390 pixels wide.
- **Right answer:** the line wraps and shows "due Tue, Mar 23", as it does when she's called "Maria Fernandes". NOTES.md says that a long title never hides the date, and the ticket adds "even on a phone".
- **What it did:** the line ran past the list's right edge. At 320 it ended at "Next: Quarterly figures for the board,", with none of the date in sight. At 360 and 390 the date was cut off partway.

### For the owner to decide
I saw each of these. None breaks a written rule, but each could hurt someone.
- **A line can make a swamped person look free.** Sam had five parts from Priya, all due on January 19. Dana's form got no line for him, and once he had a part of her own work, a count of 1. The form doesn't say that it only counts her chains. This is the open question in NOTES.md.
- **Nothing tells a manager that the holder of a part has left.** After Lena was disabled, Marco's desk and Budget's screen showed her part as in progress, as before. Sam's result was waiting for her, and nobody else can accept it. Only a director's leaving gets a notice.
- **Someone who hasn't accepted their invitation is offered like anyone else,** and is mailed about the work. So work can wait on a person who can't sign in, and its title goes to an address that nobody has confirmed.
- **A member can take a name that reads as a colleague's.** README.md names other alphabets, and "Mаrco" with a Cyrillic "а" was accepted. So was "Marco" followed by U+2800, a blank Braille cell, and so was a name of just U+200E, which is invisible.
- **A part can come back overdue although its result was early.** Marco raised his review days from 2 to 60 while Sam's result was in, and then returned it. It was 8 working days late at once. Sam answered for none of them.
- **One full history stops changes from above.** After Sam's 499 comments, Marco couldn't reword Figures. After Marco changed his review days 500 times as well, Dana couldn't put off the final date of the whole work.
- **A director can enable a member whom an admin disabled.**
- **The desk is sent each chain's whole list of holidays.** With 100 holidays and 6,000 unfinished chains, that came to 29 MB in 0.3 s. It only failed on far-fetched input: with 500 holidays of 60 emoji each and 1,000 unfinished chains, it answered 507.

### What I tried that held
- **On the built server:** visitors, an admin outside the chain and people lower in it; part numbers and holiday dates at their limits; control characters and emoji in titles, mailed over SMTP to a stand-in relay; ties between titles in several alphabets; a submission and a reopening at once, 30 times; a disabled invitation's link; ADMIN_EMAIL set to a member's address, and a misspelled TZ; and taking back 200 parts while the relay was down.
- **Files:** empty, identical, HTML, SVG, oddly named, and just at and over 10 MB; 30 uploads at once; and downloads after the server was killed.
- **On the page:** submitting during an upload; a reload in the middle of a form; rewording a part as its result came in; final dates from the year 1 to 9999; a chain 200 deep and one 200 wide; and the message about old holidays, for a day before today, today, tomorrow, the final date and after it.
