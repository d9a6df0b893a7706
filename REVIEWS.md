# Reviews
The ticket "A missing 50 mm, and four other faults" has since fixed all four bugs below. It also settled three of the first review's cases: the finished hold that kept back a replacement, the focal length that typed dates dropped, and whom an operator may ask.

## 9 January 2027, a second review
I looked where the review below didn't, on the built server and with real keys in Chromium. I didn't retry its three bugs, and the code hasn't changed since. These all came out right:
- **Accounts:** an invitee who tries to join, a disabled invitee's link, a first manager who is disabled and then replaced, and a session that ends under a set's editor before someone else signs in.
- **Saved data:** an upgrade from before retirements and holds, four kills during 900 deliveries, a second server on the same folder, and a journal cut short. An old store with one engraving twice stops the upgrade, and names both lenses.
- **Forms:** a delivery through reloads, a sign-out, two tabs and 41 rows, and numbers in German, French and Egyptian browsers. Also a set edited on two devices, a rating sent late across a service, and a hold moved while a manager is asked to release it.
- **Screens:** searching, sorting and filtering with odd series, Back and Forward between matches, dates typed offline, and midnight under an open hold. Also the bench's order, Holds on a phone, and a PDF of a held set of 19 lenses.
- **Load:** with 2,004 lenses and eight tabs following 100 sets, a match took at most 0.12 s.

### One bug
**Choosing one quality's score by keyboard overwrites another's.** The rating dialog's three scales act as one row of 33 buttons.
- Input: a technician whose rating of a lens is 2/1/5 presses "Change your rating", clicks Contrast 1, and presses Left twice and then Enter.
- Right: the arrow keys stay within Contrast, as in any group of radio buttons, so the warmth is still 2.
- Seen: 10/0/5 is saved, and becomes the lens's character if it's the only rating. The dialog does move the mark to Warmth 10 first, but the toast only says "Your rating is saved."
- Also seen: Tab goes to the next score, and not the next quality. On a new rating, Right three times, Tab, and Right five times leave a warmth of 9 and no contrast. On a rating of 5/5/5, Tab, Right and Enter save 2/5/5. The note is 33 presses of Tab away.

### For the owner to decide
- **A disabled manager's invitations still work.** Max invited another address as a manager, and was then disabled. The link still set a password, and that account signed in as a manager, who may disable all the others. People lists the invitation, but not who sent it.
- **A correction can turn a held lens into another with no notice.** Olga held the Cooke 35 mm #C, a T2. A technician corrected it to Zeiss #Q, a T5.6, and her set then listed that with no flag or change. Only a corrected focal length is flagged, though NOTES.md leaves the speed for the operator to check.
- **A set's name stays in the browser's history after a sign-out,** since it's the page's title. The next person at a shared computer can read "Unannounced film" there, though rule 10 says that nobody else ever sees a set's name. Back shows them nothing of the set.

## 9 January 2027, after "Say which hold is in the way"
I read the server and the page, and drove the built server by its calls and with real keys in Chromium. These all came out right:
- **Callers:** a visitor, an operator using the staff's calls and another's set, a technician demoted with a notice open, twelve people holding the same lenses at once, and restarts with a page open.
- **Dates:** a leap day, the year 9999, a finished hold, readers in other time zones, and bad days in a set's editor.
- **The workshop:** a service while a rating is being typed, a held lens with all three flags, a swap, and oddly typed focal lengths.
- **Size:** with 2,020 lenses, the picks around 100 favorites agreed with a search of my own, ties included. My sets drew 100 sets of 101 lenses in 1.5 s, and the page showed a refusal with 365 holds on each of 101 lenses in 0.4 s.

Each case below starts from the ticket's. A and B are 50 mm, C and D are 35 mm, and Olga holds C and A for 10 to 20 June 2027.

### Bugs, worst first
**1. My sets shows a held set as having its favorite, when it holds no lens of that focal length.**
- Input: Otto matches around A and ticks 35 mm. He then types 12 to 14 June, which unticks the 50 mm, since A is taken. He saves and holds the set, which has only D. Olga releases her hold, and Otto opens My sets.
- Right: the card doesn't present A as part of the hold. It isn't promised to him, and NOTES.md says that a favorite that a held set doesn't hold "is only the chart's line".
- Seen: "Cooke 50 mm, with 35 mm", "Held" and "All match", which is word for word the card of a set that holds both C and A. The notice about the favorite has gone from the set's screen too. So he could come for a 50 mm that anyone else was free to take.

**2. A match with incomplete or invalid days can be saved, and loses its dates.**
- Input: in Chromium, match around A with a 35 mm. Type 06/10/27 and 06/20/27 as the days, press "Save set", give a name and save. It's the same with 06/10 and 06/20 and no years, or with just the first day half typed.
- Right: "While a match's days are incomplete or invalid, it says so, takes no account of holds, and can't be saved" (NOTES.md). That does happen if one of the two days is valid.
- Seen: a toast complains of the field, but "For now, these picks may not be free" doesn't appear and "Save set" stays on. The set is saved with no dates, and with C and A, which Olga holds on those days. "Save set" also stays on with 31 June in both fields, and a link with `first=2027-06-31&last=2027-06-31` opens with no dates and no warning at all.

**3. Anyone who joins can choose a name that falsifies what the staff are told of the holds in their way.**
- Input: someone joins as "Eve" followed by U+202E, the right-to-left override, and holds A for 12 to 13 June. Olga's hold is for 21 to 25 June instead. A technician matches around A for 12 to 25 June.
- Right: each hold's owner and whole dates can be read, earliest first (NOTES.md). One person's name shouldn't change how another's hold is shown.
- Seen: "…by Eve.7202 ,52 nuJ ot 7202 ,12 nuJ morf aglO yb dna ,7202 ,31 nuJ ot 7202 ,21 nuJ morf". A refused move is garbled in the same way.
- Also seen: the hold of someone who joins as "you" is given to a technician as "held for another film by you from Jun 10, 2027 to Jun 11, 2027". And the name "Eve.", a line break and "Cooke 50 mm #Z, by Olga" adds a line to a refusal, for a lens and a hold that don't exist.

### For the owner to decide
These follow the rules as they're written, but could hurt someone.
- **A stranger can hold the stock for a year.** Someone who had just joined held all four lenses for 366 days, and Olga then got no picks. Each account may hold five sets of 101 lenses, and nobody approves a hold. Disabling them leaves their holds, to be released one by one.
- **A finished hold can keep a replacement from a film that's shooting.** On 9 January, C went out of stock in a hold for 8 to 30 January. It said "No free lens can replace it", since D had been held on 8 January alone. That hold isn't under Holds, and a manager can't release it. Moving the first day to 9 January got D offered, but nothing suggests that.
- **Typing dates can drop the favorite's focal length from a new match,** as in bug 1. The dates come after the focal lengths on the screen, so that's the usual order. The notice says to add it back, but the set can be saved and held without it, and the taken favorite still has a card among the picks until then.
- **Deleting a set can free a hold with no warning.** If the set is held from another device while "Delete?" is open, the question doesn't mention the hold, and both go.
- **An operator still isn't told whom to ask,** which was half of the ticket's complaint. It's the first open question in NOTES.md.
