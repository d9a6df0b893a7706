# Notes

## Open questions about the spec
Each has the answer that the app follows today. The first can mislead an operator, so it needs the owner's answer before a release.

- **Should a technician's ratings count after they're demoted or disabled?** They do, until the lens is serviced, and ratings don't expire. So the only way to be rid of a careless or spiteful one is to record a service that never happened, which retires everyone's. Instead, a manager could retire one technician's ratings, which rule 1 now forbids.
- **What is the middle of an even number of ratings?** Halfway between the two middle ones, so 4 and 7 give 5.5.
- **May the manager rate?** No. The spec says only technicians, so a manager who tests lenses needs a second account.
- **Who marks a lens as serviced?** Only a technician, since it retires ratings. It can't be undone.
- **Should the mount, the speed, the image circle or a booking rule a lens out?** None does. The spec picks by character alone, so the operator checks those with the rental desk.
- **Is a near focal length good enough?** No. A 32 mm is never offered for a 35 mm. Each focal length is shown with its angle of view, so that an operator can choose by either.
- **What settles a tie?** The smaller total of the three differences, then the lens with more ratings, and then the one that was added first.

## Rules that must always hold
Who may see and do what:

| | Operator | Technician | Manager |
|-|-|-|-|
| See the lenses and their ratings, match a set, and keep sets of their own | yes | yes | yes |
| See who gave a rating, and the workshop's notes | | yes | yes |
| Add a lens, correct its details, take it out of stock or put it back | | yes | yes |
| Rate a lens, or mark it as serviced | | yes | |
| Invite people, give roles and disable accounts | | | yes |

Anyone who joins is an operator. A visitor who hasn't signed in sees nothing.

1. Only a technician can rate a lens, and only in their own name. Nobody else can change or remove that rating.
2. A technician counts once for a lens. Rating it again replaces their earlier rating.
3. A lens's warmth, contrast and softness are each the middle one of its current ratings.
4. Marking a lens as serviced retires all of its ratings, and it's unrated until someone tests it again.
5. A retired rating never changes or counts again, and a service is never erased.
6. A rating that was begun before a service is never saved as one from after it.
7. Each pick has the focal length that was asked for, and no other lens on offer has a smaller worst difference from the favorite.
8. An unrated lens is never offered as a match, and nor is one that's out of stock.
9. If a rated lens of that focal length is in stock, one is offered.
10. Only its owner can see or change a saved set.
11. No two lenses of a series have the same serial number, and no lens is ever erased.
12. A saved set never loses a focal length that it asks for, unless its owner drops it.

## Other rules that a user would notice
- A pick is a close match if it's within 1 point of the favorite in every quality, and a fair one within 2. Beyond that it's an odd one out, but is still offered.
- Each focal length lists up to three runners-up. They're for comparing, and can't be swapped into the set.
- The favorite fills its own focal length. If it's out of stock, that focal length can be matched too, and every screen that shows the set says that it's out of stock.
- Whenever a set is saved or edited, it also asks for the focal length that its favorite then fills. "Got it" adds none, and a set that was saved without it gains it at its next edit.
- If the favorite stops filling that focal length, by a correction or by going out of stock, it's matched like any other and listed as a changed pick. Only then can the owner drop it.
- An unrated favorite gets no matches, and no new set can be saved around it.
- A saved set's picks follow the latest ratings. It lists the ones that have changed until its owner presses "Got it". Saving a set doesn't book its lenses.
- A pick has also changed if the favorite takes its place or gives it up, as when it comes back into stock.
- A saved set lists no changes while its favorite is unrated.
- A new set is refused if the pick at any of its focal lengths has changed since it was chosen, even if the screen has followed the change. That includes the favorite leaving a focal length or coming to fill one. Saving again takes the picks as they now are, and keeps the focal length that the favorite filled when "Save set" was pressed.
- Each person may keep 100 sets, with 1 to 100 focal lengths in each besides the one that its favorite fills. A change to the favorite can take a saved set outside those limits. It still opens, and an edit is only refused if it would change the set's focal lengths and leave it outside them.
- The camera that's chosen changes only the angles of view, which are horizontal and for spherical lenses.
- Correcting a lens's details, or taking it out of stock, keeps its ratings.
- If two technicians report a service from screens that show the same history, the second is refused.
- The bench lists the lenses in stock that the technician hasn't rated since their last service: those back from service, then those never tested, then those whose scores are 4 or more apart, and then those with fewer than three ratings.
- Lenses are added up to 40 at a time, and either all are added or none. Until then the form keeps them on that device, through a reload or a sign-out. Serial numbers and series are compared without regard to case, extra spaces or invisible characters.
