# Notes

## Rules that must always hold
Who may see and do what:

| | Operator | Technician | Manager |
|-|-|-|-|
| See the lenses and their ratings, match a set, and keep and hold sets of their own | yes | yes | yes |
| See the dates of a lens's unfinished holds, and of any hold that's in their way | yes | yes | yes |
| See each unfinished hold's owner, dates, lenses and flags | | yes | yes |
| Release someone else's hold | | | yes |
| See who gave a rating, and the workshop's notes | | yes | yes |
| Add a lens, correct its details, take it out of stock or put it back | | yes | yes |
| Rate a lens, or mark it as serviced | | yes | |
| Invite people, give roles and disable accounts | | | yes |
| Retire the ratings of someone who is disabled or is no longer a technician | | | yes |

Anyone who joins is an operator. A visitor who hasn't signed in sees nothing.

1. Only a technician can rate a lens, and only in their own name. Nobody else can change or remove that rating. It stops counting only by its author's doing, by a service, or by a manager's retiring it once its author is disabled or is no longer a technician.
2. A lens's warmth, contrast and softness are each the middle one of its current ratings. A technician counts once, so rating it again replaces their earlier rating.
3. Choosing one quality's score never changes another's.
4. Marking a lens as serviced retires all of its ratings, and it's unrated until someone tests it again. A rating that was begun before a service is never saved as one from after it.
5. A retired rating never changes, disappears or counts again, however it was retired. A service is never undone or erased.
6. No two lenses of a series have the same serial number, and no lens is ever erased.
7. A lens is on offer only if it's rated, in stock and not taken. It's taken if another set holds it on any day of the match's or set's dates.
8. If a lens of a focal length that's asked for is on offer, there's a pick. It has that focal length, and no other on offer has a smaller worst difference from the favorite. A held set keeps its own lenses instead.
9. Only its owner can see or change a saved set, apart from what the table says of holds. Nobody else ever sees its name or note.
10. A saved set never loses a focal length that it asks for, unless its owner drops it.
11. A match is never saved without the days that were typed for it.
12. No lens is ever held by two sets on the same day.
13. A hold's lenses and dates change only when its owner changes them, or a manager releases it.
14. A held set never presents a lens as held that it doesn't hold.
15. A hold is only said to be in the way if it has that lens on one of the days asked for. A set's own hold is never in its way.
16. An operator never learns who else holds a lens, and the staff aren't told who owns someone else's finished hold. That's so even when the hold is in their way.
17. Wherever a person's name is shown, it has no line breaks and can't disturb the text around it, whenever it was saved.

## Other rules that a user would notice

### People
- A manager who tests lenses needs a second account, as a technician.
- Disabling someone leaves their holds, for a manager to release.
- A name is saved as it was typed. It's shown with one space for each run of blanks or line breaks, with no control characters or marks that change the direction of text, and with at most four accents on a letter. An Arabic or Hebrew name reads from right to left.

### Lenses and ratings
- Lenses are added up to 40 at a time, and either all are added or none. Until then the form keeps them on that device, through a reload or a sign-out.
- Serial numbers and series are compared without regard to case, extra spaces or invisible characters. Letters that only look alike, such as O and 0, are different.
- The middle of an even number of ratings is halfway between the two middle ones, so 4 and 7 give 5.5.
- Ratings don't expire. They go on counting when their lens is corrected or taken out of stock, and when their technician is demoted or disabled.
- Under People, a manager can retire all of such a person's current ratings at once, including those of lenses that are out of stock. The app first says how many there are and that it can't be undone, and refuses once if that number has changed. A manager who was a technician can retire their own.
- Retiring records no service. Everything follows as if those ratings had been withdrawn, except that the logbook keeps each with its scores and note, who retired it and when. Their author can rate the lenses afresh as a technician who isn't disabled.
- If two technicians report a service from screens that show the same history, the second is refused.
- In the rating dialog, the arrow keys stay within one quality, and go round from one end of its scale to the other. Tab goes to the next quality and then the note, Shift+Tab goes back, and neither chooses a score.
- The bench lists the lenses in stock of which the technician has no current rating: those back from service, then those never tested, then those whose scores are 4 or more apart, and then those with fewer than three ratings.

### Picks
- The mount, the speed and the image circle rule no lens out. The operator checks those with the rental desk.
- A near focal length isn't good enough, so a 32 mm is never offered for a 35 mm. Each is shown with its angle of view, which is horizontal and for spherical lenses. The camera that's chosen changes only those angles.
- A tie goes to the smaller total of the three differences, then to the lens with more ratings, and then to the one that was added first.
- A pick is a close match if it's within 1 point of the favorite in every quality, and a fair one within 2. Beyond that it's an odd one out, but is still offered.
- Each focal length lists up to three runners-up. They're for comparing, and can't be swapped into the set.
- Each focal length, including the favorite's, says how many of its rated lenses in stock are taken, if any are.
- An unrated favorite gets no matches, and no new set can be saved around it. A set that's already saved then lists no changes, and has no chart or replacements.
- The favorite fills its own focal length, unless it's out of stock or taken, which every screen that shows the set then says. A focal length that it fills is always asked for, and one that it stops filling, as by a correction, stays and is matched like any other. Only then can it be dropped.
  - An open match ticks it whenever the favorite fills it, as a taken one does while the days are half typed. A reload or a copied link keeps the tick, or its removal.
  - A set gains it when it's saved, held, or edited while it isn't held, but not by "Got it".

### Saved sets
- Each person may keep 100 sets, with 1 to 100 focal lengths in each besides the one that its favorite fills. A change to the favorite can take a saved set outside those limits. It still opens, and an edit or a hold is only refused for that if it would change the set's focal lengths and leave it outside them.
- A new set is refused if the pick at any of its focal lengths has changed since it was chosen, even if the screen has followed the change. That includes the favorite leaving a focal length or coming to fill one. Saving again takes the picks as they now are.
- A saved set lists each pick that has changed until its owner presses "Got it". The cause may be a rating, the stock, a hold, an edit of its dates, or the favorite taking that place or giving it up.

### Dates
- A match or a saved set has either no dates, or a first and a last day that cover 1 to 366 days. They may be in the past. Links, printouts and "Choose another favorite" carry them, and the list of favorites includes those that are taken.
- While a match has only one day, or either is half typed or invalid, in its field or in a link, the match says that its picks may not be free, takes no account of holds, and can't be saved. A year before 1000 counts as half typed. That lasts through a reload, a copied link and "Choose another favorite", though the field may then be blank. It ends when the operator gives valid days, erases both, or presses "Use no dates".

### Holds
- Holding a set holds all its picks, including a favorite that fills its focal length, and clears its listed changes. It's refused if the set has no dates, the favorite is unrated, the picks or dates aren't those that the owner saw, a focal length has no pick, the last day has passed, or the owner has five unfinished holds.
- A held set shows just the lenses that it holds, with their current ratings, and lists no changes or runners-up. Its card gives just the focal lengths that they're held for, and only begins with the favorite, as in "Cooke 50 mm, with 35 mm", if that's held for its own. A favorite that it doesn't hold is only the chart's line. The card, the screen and the printout then say so, even if the favorite is free or the hold is finished, and the card doesn't say "All match".
- A held set's focal lengths can't change, and its dates can't be removed. They can move, unless the new last day has passed or one of its lenses is taken then.
- A copy or a shared link of a held set is a new match, so that set's lenses are taken there.
- Servicing a lens with an unfinished hold, or taking it out of stock, warns first.
- A held lens that's unrated, out of stock or corrected to another focal length stays held. It's flagged with each of those reasons, on its card and in its row of the chart, in a printout too, and isn't shown as a match.
- The owner can swap in the pick at a flagged lens's focal length. That may be the favorite, or a lens that the set holds at another focal length, whose old place stays flagged until that's swapped too.
- Once an unfinished hold's first day has passed, a flagged lens might get a replacement, or a different one, if the first day were moved to today. The set's screen then names that lens and the move, beside any replacement that's offered now, and doesn't say that none can replace it. The owner makes the move and the swap. Today is the server's, and a printout has neither offer.
- A released set keeps its dates, and lists each pick that differs from what it held. If a manager released it, it says when but not which manager, with a "Got it" of its own.
- A hold is finished after its last day, in the server's time zone. Its set still lists and flags its lenses, and they're still taken on its days. It has no replacements, and a manager can't release it. Its owner may release it, or move it to new dates, when it counts toward the five again. Either one replaces the record of what was held.

### Holds in the way
- The notice of a taken favorite, on a match or a saved set, lists every hold that's in the way, and stays up to date. It only says "for another film" if one of them is someone else's. A printout and My sets list none, and say just that the favorite is held for another film.
- A refusal to move a held set lists the holds for each lens that it names. It writes their dates in English, as in Jun 10, 2027, whatever the reader's settings.
- In both, each hold has its whole dates, earliest first. It's by "you", by its owner's name if the reader may see that, or else by "someone else".
- Only a name goes in quotation marks there, as in by “Olga”. A double quotation mark in it, or a run of marks, is shown as a single one. Between two Hebrew letters it's Hebrew's sign for an abbreviation.
