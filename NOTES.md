# Notes

## Open questions about the spec
None.

## Rules that must always hold
Who may see and do what:

| | Operator | Technician | Manager |
|-|-|-|-|
| See the lenses and their ratings, match a set, and keep sets of their own | yes | yes | yes |
| See who gave a rating, and the workshop's notes | | yes | yes |
| Add a lens, correct its details, take it out of stock or put it back | | yes | yes |
| Rate a lens, or mark it as serviced | | yes | |
| Invite people, give roles and disable accounts | | | yes |
| Retire the ratings of someone who is disabled or is no longer a technician | | | yes |

Anyone who joins is an operator. A visitor who hasn't signed in sees nothing.

1. Only a technician can rate a lens, and only in their own name. Nobody else can change or remove that rating, except that a manager can retire it once its author is disabled or is no longer a technician.
2. A technician counts once for a lens. Rating it again replaces their earlier rating.
3. A lens's warmth, contrast and softness are each the middle one of its current ratings.
4. Marking a lens as serviced retires all of its ratings, and it's unrated until someone tests it again.
5. A retired rating never changes, disappears or counts again, however it was retired, and a service is never erased.
6. A rating that was begun before a service is never saved as one from after it.
7. Each pick has the focal length that was asked for, and no other lens on offer has a smaller worst difference from the favorite.
8. An unrated lens is never offered as a match, and nor is one that's out of stock.
9. If a rated lens of that focal length is in stock, one is offered.
10. Only its owner can see or change a saved set.
11. No two lenses of a series have the same serial number, and no lens is ever erased.
12. A saved set never loses a focal length that it asks for, unless its owner drops it.
13. Only a service or its own author can stop a working technician's rating from counting. A working technician is one who isn't disabled.

## Other rules that a user would notice
- The middle of an even number of ratings is halfway between the two middle ones, so 4 and 7 give 5.5.
- A manager who tests lenses needs a second account, as a technician.
- A service can't be undone.
- The mount, the speed, the image circle and bookings rule no lens out. The operator checks those with the rental desk.
- A near focal length isn't good enough, so a 32 mm is never offered for a 35 mm. Each is shown with its angle of view, so that an operator can choose by either.
- A tie goes to the smaller total of the three differences, then to the lens with more ratings, and then to the one that was added first.
- A pick is a close match if it's within 1 point of the favorite in every quality, and a fair one within 2. Beyond that it's an odd one out, but is still offered.
- Each focal length lists up to three runners-up. They're for comparing, and can't be swapped into the set.
- The favorite fills its own focal length. If it's out of stock, that focal length can be matched too, and every screen that shows the set says that it's out of stock.
- Whenever a set is saved or edited, it also asks for the focal length that its favorite then fills. "Got it" adds none, and a set that was saved without it gains it at its next edit.
- If the favorite stops filling that focal length, by a correction or by going out of stock, it's matched like any other and listed as a changed pick. Only then can the owner drop it.
- An unrated favorite gets no matches, and no new set can be saved around it.
- A saved set's picks follow the latest ratings. It lists the ones that have changed until its owner presses "Got it". Saving a set doesn't book its lenses.
- A pick has also changed if the favorite takes its place or gives it up, as when it comes back into stock.
- A saved set lists no changes while its favorite is unrated.
- A new set is refused if the pick at any of its focal lengths has changed since it was chosen, even if the screen has followed the change. That includes the favorite leaving a focal length or coming to fill one. Saving again takes the picks as they now are, and keeps the focal length that the favorite filled when "Save set" was pressed.
- Each person may keep 100 sets, with 1 to 100 focal lengths in each besides the one that its favorite fills. A change to the favorite can take a saved set outside those limits. It still opens, and an edit is only refused if it would change the set's focal lengths and leave it outside them.
- The camera that's chosen changes only the angles of view, which are horizontal and for spherical lenses.
- Correcting a lens's details, or taking it out of stock, keeps its ratings.
- If two technicians report a service from screens that show the same history, the second is refused.
- Ratings don't expire, and go on counting when their technician is demoted or disabled.
- Under People, a manager can retire all of such a person's current ratings at once, including those of lenses that are out of stock. The app first says how many there are and that it can't be undone, and refuses once if that number has changed. A manager who was a technician can retire their own.
- Retiring records no service. Characters, picks, saved sets and the bench follow as if those ratings had been withdrawn, and their author can rate the lenses afresh as a working technician.
- The logbook keeps each rating that a manager retired, with its scores and note, who retired it and when.
- A reload clears the scores of a rating that hasn't been saved.
- The bench lists the lenses in stock of which the technician has no current rating: those back from service, then those never tested, then those whose scores are 4 or more apart, and then those with fewer than three ratings.
- Lenses are added up to 40 at a time, and either all are added or none. Until then the form keeps them on that device, through a reload or a sign-out. Serial numbers and series are compared without regard to case, extra spaces or invisible characters. Letters that only look alike, such as O and 0, are different.
