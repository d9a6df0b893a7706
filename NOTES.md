# Notes

## Open questions about the spec
None.

## Rules that must always hold
Who may see and do what:

| | Operator | Technician | Manager |
|-|-|-|-|
| See the lenses and their ratings, match a set, and keep and hold sets of their own | yes | yes | yes |
| See the dates of a lens's unfinished holds, and of any hold that's in their way | yes | yes | yes |
| See each unfinished hold's owner, dates, lenses and flags | | yes | yes |
| Release someone else's hold | | | yes |
| See who gave a rating, and the workshop's notes | | yes | yes |
| Add a lens, correct its details, take it out of stock or put it back | | yes | yes |
| Rate a lens, or mark it as serviced | | yes | |
| Invite people, give roles and disable accounts | | | yes |
| Retire the ratings of someone who is disabled or is no longer a technician | | | yes |

Anyone who joins is an operator. A visitor who hasn't signed in sees nothing.

1. Only a technician can rate a lens, and only in their own name. Nobody else can change or remove that rating, except that a manager can retire it once its author is disabled or is no longer a technician.
2. A technician counts once for a lens. Rating it again replaces their earlier rating.
3. A lens's warmth, contrast and softness are each the middle one of its current ratings.
4. Marking a lens as serviced retires all of its ratings, and it's unrated until someone tests it again.
5. A retired rating never changes, disappears or counts again, however it was retired, and a service is never erased.
6. A rating that was begun before a service is never saved as one from after it.
7. Each pick has the focal length that was asked for, and no other lens on offer has a smaller worst difference from the favorite.
8. An unrated lens is never offered as a match, and nor is one that's out of stock or taken. A lens is taken if another set holds it on any day of the match's or set's dates.
9. If a rated lens of that focal length is in stock and isn't taken, one is offered. A held set keeps its own lenses instead.
10. Only its owner can see or change a saved set, apart from what the table says of holds. Nobody else ever sees its name or note.
11. No two lenses of a series have the same serial number, and no lens is ever erased.
12. A saved set never loses a focal length that it asks for, unless its owner drops it.
13. Only a service or its own author can stop a working technician's rating from counting. A working technician is one who isn't disabled.
14. No lens is ever held by two sets on the same day.
15. A hold's lenses and dates change only when its owner changes them, or a manager releases it.
16. An operator never learns who else holds a lens, even when that hold is in their way.
17. A hold is only said to be in the way if it has that lens on one of the days asked for. A set's own hold is never in its way.
18. The staff aren't told who owns someone else's finished hold, even when it's in their way.
19. A held set never presents a lens as held that it doesn't hold.
20. Choosing one quality's score never changes another's.
21. A match is never saved without the days that were typed for it.
22. Wherever a person's name is shown, it has no line breaks and can't disturb the text around it, whenever it was saved.

## Other rules that a user would notice
- The middle of an even number of ratings is halfway between the two middle ones, so 4 and 7 give 5.5.
- A manager who tests lenses needs a second account, as a technician.
- A name is saved as it was typed. It's shown with one space for each run of blanks or line breaks, with no control characters or marks that change the direction of text, and with at most four accents on a letter. An Arabic or Hebrew name still reads from right to left.
- A service can't be undone.
- The mount, the speed and the image circle rule no lens out. The operator checks those with the rental desk.
- A near focal length isn't good enough, so a 32 mm is never offered for a 35 mm. Each is shown with its angle of view, so that an operator can choose by either.
- A tie goes to the smaller total of the three differences, then to the lens with more ratings, and then to the one that was added first.
- A pick is a close match if it's within 1 point of the favorite in every quality, and a fair one within 2. Beyond that it's an odd one out, but is still offered.
- Each focal length lists up to three runners-up. They're for comparing, and can't be swapped into the set.
- The favorite fills its own focal length. If it's out of stock, that focal length can be matched too, and every screen that shows the set says that it's out of stock. A taken favorite is treated the same, but is said to be held.
- Whenever a set is saved, held, or edited while it isn't held, it also asks for the focal length that its favorite then fills. "Got it" adds none, and a set that was saved without it gains it at its next edit.
- If the favorite stops filling that focal length, by a correction, by going out of stock or by being taken, it's matched like any other and listed as a changed pick. Only then can the owner drop it.
- If that happens while a match is open, the focal length stays ticked until the operator unticks it, and a reload or a copied link keeps that choice. It's ticked again whenever the favorite fills it, as a taken one does while the days are half typed.
- An unrated favorite gets no matches, and no new set can be saved around it.
- A saved set's picks follow the latest ratings. It lists the ones that have changed until its owner presses "Got it". Saving a set doesn't hold its lenses.
- A pick has also changed if the favorite takes its place or gives it up, as when it comes back into stock.
- A saved set lists no changes while its favorite is unrated.
- A new set is refused if the pick at any of its focal lengths has changed since it was chosen, even if the screen has followed the change. That includes the favorite leaving a focal length or coming to fill one. Saving again takes the picks as they now are.
- Each person may keep 100 sets, with 1 to 100 focal lengths in each besides the one that its favorite fills. A change to the favorite can take a saved set outside those limits. It still opens, and an edit or a hold is only refused for that if it would change the set's focal lengths and leave it outside them.
- The camera that's chosen changes only the angles of view, which are horizontal and for spherical lenses.
- Correcting a lens's details, or taking it out of stock, keeps its ratings.
- If two technicians report a service from screens that show the same history, the second is refused.
- Ratings don't expire, and go on counting when their technician is demoted or disabled.
- Under People, a manager can retire all of such a person's current ratings at once, including those of lenses that are out of stock. The app first says how many there are and that it can't be undone, and refuses once if that number has changed. A manager who was a technician can retire their own.
- Retiring records no service. Characters, picks, saved sets and the bench follow as if those ratings had been withdrawn, and their author can rate the lenses afresh as a working technician.
- The logbook keeps each rating that a manager retired, with its scores and note, who retired it and when.
- In the rating dialog, the arrow keys stay within one quality, and go round from one end of its scale to the other. Tab goes to the next quality and then the note, Shift+Tab goes back, and neither chooses a score.
- A reload clears the scores of a rating that hasn't been saved.
- The bench lists the lenses in stock of which the technician has no current rating: those back from service, then those never tested, then those whose scores are 4 or more apart, and then those with fewer than three ratings.
- Lenses are added up to 40 at a time, and either all are added or none. Until then the form keeps them on that device, through a reload or a sign-out. Serial numbers and series are compared without regard to case, extra spaces or invisible characters. Letters that only look alike, such as O and 0, are different.

### Dates and holds
- A match or a saved set has either no dates, or a first and a last day that cover 1 to 366 days. They may be in the past. Links, printouts and "Choose another favorite" carry them, and the list of favorites includes those that are taken.
- A copy or a shared link of a held set is a new match, so that set's lenses are taken there.
- The notice of a taken favorite, on a match or a saved set, lists every hold that's in the way, and stays up to date. A refusal to move a held set lists them for each lens that it names. Each hold has its whole dates, earliest first, and is by "you", by its owner's name if the reader may see that, or else by "someone else".
- There a name goes in quotation marks, as in by “Olga”, and "you" and "someone else" have none. A double quotation mark in the name, or a run of marks, is shown as a single one. Between two Hebrew letters it's Hebrew's sign for an abbreviation.
- The refusal writes its dates in English, as in Jun 10, 2027, whatever the reader's settings.
- On the screen, that notice only says "for another film" if one of those holds is someone else's. A printout and My sets always say just that the favorite is held for another film.
- While a match has only one day, or either is half typed or invalid, in its field or in a link, the match says that its picks may not be free, takes no account of holds, and can't be saved. A year before 1000 counts as half typed.
- That lasts through a reload, a copied link and "Choose another favorite", though the field may then be blank. It ends when the operator gives valid days, erases both, or presses "Use no dates".
- Each focal length, including the favorite's, says how many of its rated lenses in stock are taken, if any are.
- A pick that changes because of a hold, or because the set's dates were edited, is listed like any other.
- Holding a set holds all its picks, including a favorite that fills its focal length, and clears its listed changes. It's refused if the set has no dates, the favorite is unrated, the picks or dates aren't those that the owner saw, a focal length has no pick, the last day has passed, or the owner has five unfinished holds.
- A held set lists no changes or runners-up, and charts the current ratings of just the lenses that it holds. A favorite that it doesn't hold is only the chart's line.
- If a held set doesn't hold its favorite, its card, its screen and its printout say so, even if the favorite is free or the hold is finished. Its card then doesn't say "All match".
- A held set's card gives just the focal lengths that its lenses are held for. It only begins with the favorite, as in "Cooke 50 mm, with 35 mm", if that's held for its own focal length.
- A held lens that's unrated, out of stock or corrected to another focal length stays held. It's flagged with each of those reasons, and isn't shown as a match. Its card and its row in the chart give those flags, in a printout too. Its owner can swap in the pick at that focal length, which may be the favorite. There's no chart or replacement while the favorite is unrated.
- Once an unfinished hold's first day has passed, a flagged lens might get a replacement, or a different one, if the first day were moved to today. The set's screen then names that lens and the move, beside any replacement that's offered now, and doesn't say that none can replace it. The owner makes the move and the swap. Today is the server's, and a printout has neither offer.
- A replacement may be a lens that the same set holds at another focal length. Its old place stays flagged until that's swapped too.
- A held set's focal lengths can't change, and its dates can't be removed. They can move, unless the new last day has passed or one of its lenses is taken then.
- A released set keeps its dates, and lists each pick that differs from what it held. If a manager released it, it says when but not which manager, with a "Got it" of its own.
- A hold is finished after its last day, in the server's time zone. Its set still lists and flags its lenses, and they're still taken on its days. It has no replacements, and a manager can't release it.
- An owner may move a finished hold to new dates, and it then counts toward the five again. They may also release it. Either one replaces the record of what was held.
- Disabling someone leaves their holds, for a manager to release.
- Servicing a lens with an unfinished hold, or taking it out of stock, warns first.
