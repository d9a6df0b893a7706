# Notes

## Open questions about the spec
Each has the answer that the app follows today.

- **What is the middle of an even number of ratings?** Halfway between the two middle ones, so 4 and 7 give 5.5.
- **May the manager rate?** No. The spec says only technicians, so a manager who tests lenses needs a second account.
- **Who marks a lens as serviced?** Only a technician, since it retires ratings. It can't be undone.
- **Should the mount, the speed, the image circle or a booking rule a lens out?** None does. The spec picks by character alone, so the operator checks those with the rental desk.
- **Is a near focal length good enough?** No. A 32 mm is never offered for a 35 mm. Each focal length is shown with its angle of view, so that an operator can choose by either.
- **What settles a tie?** The smaller total of the three differences, then the lens with more ratings, and then the one that was added first.

## Rules that must always hold
Who may see and do what:

| | Operator | Technician | Manager |
|-|-|-|-|
| See the lenses and their ratings, match a set, and keep sets of their own | yes | yes | yes |
| See who gave a rating, and the workshop's notes | | yes | yes |
| Add a lens, correct its details, take it out of stock or put it back | | yes | yes |
| Rate a lens, or mark it as serviced | | yes | |
| Invite people, give roles and disable accounts | | | yes |

Anyone who joins is an operator. A visitor who hasn't signed in sees nothing.

1. Only a technician can rate a lens, and only in their own name. Nobody else can change or remove that rating.
2. A technician counts once for a lens. Rating it again replaces their earlier rating.
3. A lens's warmth, contrast and softness are each the middle one of its current ratings.
4. Marking a lens as serviced retires all of its ratings, and it's unrated until someone tests it again.
5. A retired rating never changes or counts again, and a service is never erased.
6. A rating that was begun before a service is never saved as one from after it.
7. Each pick has the focal length that was asked for, and no other lens on offer has a smaller worst difference from the favorite.
8. An unrated lens is never offered as a match, and nor is one that's out of stock.
9. If a rated lens of that focal length is in stock, one is offered.
10. Only its owner can see or change a saved set.
11. No two lenses of a series have the same serial number, and no lens is ever erased.
