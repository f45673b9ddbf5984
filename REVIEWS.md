# Reviews

## 2027-01-07, of 164cd5c
One small bug was found, and no lost data, panic or slow command. In each case below the server begins empty, the cook sends what has no name, and a reply that isn't given is `OK`.

### Bugs
1. **Correcting a conversion that was first given during the trip makes no EXTRA.**
   - Input: `PACK 1 kg flour`, `WANT 10 cup flour`, Ann's `START s`, `CONVERT 1 cup = 12 g flour`. Ann's list is `BUY 1 kg flour, 1 x 1 kg, no aisle`. Then `CONVERT 1 cup = 120 g flour`.
   - Right answer: `BUY 2 kg flour, 2 x 1 kg, no aisle` and `EXTRA 1 kg flour`. NOTES.md says "Changing or clearing a conversion during a trip makes an EXTRA of whatever more is then needed", and that's the answer if the first CONVERT comes before START.
   - What it did: the BUY line alone, with no EXTRA. The amount is right, and the EXTRA does come once Ann checks off her 1 kg. The program matches README.md's rule 2, so the owner could instead narrow the line in NOTES.md.

### For the owner to decide
README.md or NOTES.md allows each of these, and each could hurt. All were seen on the built server. The first three belong to the open question in NOTES.md.

1. **A shopper's own late request can take an old name, and her check-off then misses.** `WANT 1 kg tomatos`, Ann's `START s`, `RENAME tomatos: tomatoes`. Ann, back in signal, sends `AISLE 4 tomatos` and `GOT a1 1 kg tomatos`. The list is `BUY 1000 g tomatoes, loose, no aisle` and `SPARE 1000 g tomatos, ann`, so she's told to put back what's needed. If Bob then buys the tomatoes, there's no DOUBLE. A late WANT does the same. So nobody has to mean to reuse the name.
2. **A reused name takes a late check-off, with no notice.** `WANT 1 l milk`, Ann's `START s`, `RENAME milk: oat milk`, `WANT 1 l milk`, and Ann's late `GOT a1 1 l milk`. The oat milk that she bought stays on the list, and the milk that nobody bought leaves it.
3. **An old name takes the check-off of something new, with no notice.** `WANT 1 l milk` and `RENAME milk: oat milk` at home, with nobody out. Later Ann sends `START s`, picks up real milk and sends `GOT a 1 l milk`. The oat milk leaves the list. It's the same after `SAVE 1 p: 1 l milk`, though RENAME then counts `milk` as in use.
4. **Resending after lost replies, as README.md says to, can double a need or undo a rename.** `WANT 1 kg tomatos` and `RENAME tomatos: tomatoes`, both sent again, leave 1000 g of each on the list, and the second RENAME gets `ERR name_in_use`. Three RENAMEs that swap two names swap them back. A resent PLAN puts a meal that has since been cooked back on the list.
5. **A check-off that comes after FORCE DONE hides a double.** `WANT 1 l milk`, Ann's `START s`, Bob's `GOT b1 1 l milk`, `FORCE DONE d`, `WANT 1 l milk`, and Ann's late `GOT a1 1 l milk`. The list is empty, and nobody is told that both bought it.
6. **The pantry can go wrong around DONE.** `HAVE 6 each egg`, `RECIPE r: 2 each egg, 1 lb beef`, `DONE`, `DROP r` leaves 4 eggs, though nothing was cooked. Sending the recipe again in place of the DROP, say to correct the beef, leaves 2 after the next DONE. And counting the shopping before DONE doubles it: `GOT g 1 l milk`, `HAVE 1 l milk`, `DONE` leaves 2000 ml.
7. **A new package size can hide a double.** `PACK 6 each egg`, `WANT 18 each egg`, and Ann and Bob each check off 12. `DOUBLE 6 each egg, ann, bob` goes away after `PACK 12 each egg`.

### What was tried
- RENAME: two servers got the same 13,684 random requests, and just one also got renames, check-offs of old names and restarts. Names aside, their replies, lists, PANTRY, MEALS, RECIPES, BOOK and SHOW always agreed.
- Text: 65,000 odd Unicode names, of which each that was accepted read back as itself. Also odd numbers, spacing and separators, and CRLF.
- Connections: strangers, 200 wrong tokens before a right one, a line that's cut off or stalls, a half-closed socket, and a phone that's silent for 70 s.
- Storage: 15 kills while three phones checked off and one renamed, with everything then resent, and each check-off counted once. A failed write gave `BYE down` and lost nothing confirmed. With each data file cut, changed or removed, the server had all its data or exited with 4. A second server on the folder, or on a link to it, exited with 3.
- Limits: 2,000 items with 200 shares and 3 check-offs each, which made a list of 12,000 lines. START, GOT, RENAME, UNDO, DONE and a restart each took under a second. An item that leaves the list during a trip keeps its place among the 2,000 until DONE. The million ids weren't tried.

## 2027-01-07, a second review, of b3f434f
The code is as it was for the review above, so that review's findings still stand, and aren't repeated. One more small bug was found, and no lost data, panic or slow command. The cases are written in the same way.

### Bugs
1. **Nobody is told of a double when the last shopper's backlog ends with DONE.**
   - Input: `PACK 1 l milk`, `WANT 1 l milk`, and `START s` from Ann and from Bob, who then loses his signal. Ann sends `GOT a1 1 l milk` and `BACK k`, and she and the cook disconnect. At home Bob reconnects, and his phone sends what it has kept in one write: `GOT b1 1 l milk`, `BACK k`, `DONE d`.
   - Right answer: Bob is sent `DOUBLE 1 l milk, ann, bob`. Rule 6 says "If we both bought the same thing and have too much, we're told", and README.md says that a list arrives "whenever the list changes". Both check-offs arrived within the trip, and nothing was forced or renamed.
   - What it did: Bob got three `OK`s and no new list, in 20 runs of 20. Ann got `LIST 0` when she reconnected. The pantry is right, with 1000 ml. If Bob's lines come 30 ms apart he does get the DOUBLE, and so does any other phone that's connected, but only until the DONE. So the owner could instead say that rule 6 only holds for those who look before DONE.

### For the owner to decide
README.md or NOTES.md allows each of these, and each could hurt. All were seen on the built server.

1. **Putting a double back after BACK can leave food in the pantry that isn't there.** README.md's step 3 has shoppers do that once they're no longer out, so DONE doesn't wait for their UNDO. `PACK 1 l milk`, `WANT 2 l milk`, and Ann and Bob each send `START s`. Ann sends `GOT a1 1 l milk`, Bob `GOT b1 2 l milk`, and each `BACK k`. Bob returns a carton in a dead spot, and the cook sends `DONE d`. Bob's `UNDO b1` gets `ERR trip_over`, but his `GOT b2 1 l milk` for the rest gets `OK`. Next week's `WANT 2 l milk` lists nothing, though no milk was left over. An UNDO that did work also gets `ERR trip_over` if it's resent after DONE, so a phone can't tell the two apart.
2. **A second phone's late DONE erases a new recipe.** `HAVE 6 each egg`, Ann's `START s` and `BACK b`, `DONE d1`, `RECIPE omelet: 2 each egg`, and then the `DONE d2` that Ann pressed with no signal. The omelet is gone and 4 eggs are left, with no trip under way. That's the fault that DONE was given an id to prevent. It also happens when she resends a DONE that got `ERR still_out`, if that reply was lost and someone else has since ended the trip.
3. **Cooking before a late check-off arrives leaves eaten food in the pantry.** `SAVE 1 chili: 1 lb beef`, `PLAN mon: 1 chili`, Ann's `START s`, and `COOKED c mon`, which is accepted while she's still out. Then come her `GOT a 454 g beef` and `DONE d`. After `PLAN tue: 1 chili` the list is empty, and MEALS says `ready`. The only sign is a SPARE between her two requests.
4. **Correcting a conversion doesn't correct the pantry, once COOKED has used it.** `HAVE 6 each apple`, a mistyped `CONVERT 1 each = 1500 g apple`, `SAVE 1 pie: 2 each apple`, `PLAN mon: 1 pie`, `COOKED c mon`, `CONVERT 1 each = 150 g apple`. The 4 apples now count as 40, so `PLAN tue: 10 pie`, which needs 20, is `ready` and lists nothing. Replacing a right conversion with `CONVERT 1 cup = 110 g apple` goes wrong the other way, and lists the apples that were set aside for another meal.
5. **A late COOKED cooks whatever meal now has the name.** If monday is replanned from omelet to chili before Ann's `COOKED c1 monday` for the omelet arrives, the chili and its beef go, and the eggs stay in the pantry.
6. **An amount in two units becomes part of the name, and gets `OK`.** `WANT 2 lb 4 oz beef` lists `BUY 908 g 4 oz beef`, which is 4 oz short and isn't added to any other beef. It's the same with `1 cup plus 2 tbsp flour`. And a phone's curly apostrophe makes `baker’s yeast` another item than `baker's yeast`.

### What was tried
- Whole weeks: 1,000 trips and 1,561 cooked meals, with every unit, uneven conversions and names such as `none` and `1/2 and 1/2`. Shoppers checked off just the text that they were shown. The amounts, package counts, order, DOUBLEs and PANTRY agreed with a separate count in exact fractions.
- Upgrades: five earlier commits were built, covering all four earlier formats, and each wrote 30 random households. All opened with the same answers and ids, apart from notices that the two oldest didn't yet give. The old build then refused the folder, and left the data whole.
- Syncing: with each sync delayed by a second, no `OK`, `OK repeat` or `ERR` came before the change that it rested on was on disk, and SHOW didn't show that change early.
- Storage: with the folder removed, replaced or moved while in use, the server said `BYE down`, and confirmed nothing that it hadn't written. After 12 kills under heavy writes, each of 20,223 check-offs had counted once.
- Connections: 40 listeners each got the latest list after 400 rounds of changes by three phones at once. Also a phone that stops reading, a list that's sent while a character is half received, lines of 16,384 and 16,385 bytes, more silent strangers than there are slots, and empty or malformed TOKENS.
- Limits: slow/largest.sh passed, with the million ids. No restart took over a second.
