# Reviews

## 2027-01-07, of 164cd5c
One small bug was found, and no lost data, panic or slow command. In each case below the server begins empty, the cook sends what has no name, and a reply that isn't given is `OK`.

### Bugs
1. **Correcting a conversion that was first given during the trip makes no EXTRA.**
   - Input: `PACK 1 kg flour`, `WANT 10 cup flour`, Ann's `START s`, `CONVERT 1 cup = 12 g flour`. Ann's list is `BUY 1 kg flour, 1 x 1 kg, no aisle`. Then `CONVERT 1 cup = 120 g flour`.
   - Right answer: `BUY 2 kg flour, 2 x 1 kg, no aisle` and `EXTRA 1 kg flour`. NOTES.md says "Changing or clearing a conversion during a trip makes an EXTRA of whatever more is then needed", and that's the answer if the first CONVERT comes before START.
   - What it did: the BUY line alone, with no EXTRA. The amount is right, and the EXTRA does come once Ann checks off her 1 kg. The program matches README.md's rule 2, so the owner could instead narrow the line in NOTES.md.

### For the owner to decide
README.md or NOTES.md allows each of these, and each could hurt. All were seen on the built server. The first three belong to the open question in NOTES.md.

1. **A shopper's own late request can take an old name, and her check-off then misses.** `WANT 1 kg tomatos`, Ann's `START s`, `RENAME tomatos: tomatoes`. Ann, back in signal, sends `AISLE 4 tomatos` and `GOT a1 1 kg tomatos`. The list is `BUY 1000 g tomatoes, loose, no aisle` and `SPARE 1000 g tomatos, ann`, so she's told to put back what's needed. If Bob then buys the tomatoes, there's no DOUBLE. A late WANT does the same. So nobody has to mean to reuse the name.
2. **A reused name takes a late check-off, with no notice.** `WANT 1 l milk`, Ann's `START s`, `RENAME milk: oat milk`, `WANT 1 l milk`, and Ann's late `GOT a1 1 l milk`. The oat milk that she bought stays on the list, and the milk that nobody bought leaves it.
3. **An old name takes the check-off of something new, with no notice.** `WANT 1 l milk` and `RENAME milk: oat milk` at home, with nobody out. Later Ann sends `START s`, picks up real milk and sends `GOT a 1 l milk`. The oat milk leaves the list. It's the same after `SAVE 1 p: 1 l milk`, though RENAME then counts `milk` as in use.
4. **Resending after lost replies, as README.md says to, can double a need or undo a rename.** `WANT 1 kg tomatos` and `RENAME tomatos: tomatoes`, both sent again, leave 1000 g of each on the list, and the second RENAME gets `ERR name_in_use`. Three RENAMEs that swap two names swap them back. A resent PLAN puts a meal that has since been cooked back on the list.
5. **A check-off that comes after FORCE DONE hides a double.** `WANT 1 l milk`, Ann's `START s`, Bob's `GOT b1 1 l milk`, `FORCE DONE d`, `WANT 1 l milk`, and Ann's late `GOT a1 1 l milk`. The list is empty, and nobody is told that both bought it.
6. **The pantry can go wrong around DONE.** `HAVE 6 each egg`, `RECIPE r: 2 each egg, 1 lb beef`, `DONE`, `DROP r` leaves 4 eggs, though nothing was cooked. Sending the recipe again in place of the DROP, say to correct the beef, leaves 2 after the next DONE. And counting the shopping before DONE doubles it: `GOT g 1 l milk`, `HAVE 1 l milk`, `DONE` leaves 2000 ml.
7. **A new package size can hide a double.** `PACK 6 each egg`, `WANT 18 each egg`, and Ann and Bob each check off 12. `DOUBLE 6 each egg, ann, bob` goes away after `PACK 12 each egg`.

### What was tried
- RENAME: two servers got the same 13,684 random requests, and just one also got renames, check-offs of old names and restarts. Names aside, their replies, lists, PANTRY, MEALS, RECIPES, BOOK and SHOW always agreed.
- Text: 65,000 odd Unicode names, of which each that was accepted read back as itself. Also odd numbers, spacing and separators, and CRLF.
- Connections: strangers, 200 wrong tokens before a right one, a line that's cut off or stalls, a half-closed socket, and a phone that's silent for 70 s.
- Storage: 15 kills while three phones checked off and one renamed, with everything then resent, and each check-off counted once. A failed write gave `BYE down` and lost nothing confirmed. With each data file cut, changed or removed, the server had all its data or exited with 4. A second server on the folder, or on a link to it, exited with 3.
- Limits: 2,000 items with 200 shares and 3 check-offs each, which made a list of 12,000 lines. START, GOT, RENAME, UNDO, DONE and a restart each took under a second. An item that leaves the list during a trip keeps its place among the 2,000 until DONE. The million ids weren't tried.
