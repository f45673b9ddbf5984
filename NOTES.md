# Notes

## Open questions
- **Should a resent DONE be sent its trip's doubles again?** Rule 18's list is sent once, just ahead of the `OK`, and isn't saved. If a lost signal, a crash or `BYE down` takes both, the trip may still have ended, and the resent DONE gets only `OK repeat`. Sending the list again would mean saving it with each trip.

## Rules that must always hold
1. The list has enough for everything we planned, after the pantry and the carts, and not one package more.
2. Checking something off covers only the amount that I saw. If more is needed later, that stays on the list.
3. Removing a recipe removes exactly its share, and nobody else's.
4. Weights and volumes are never added together, unless we gave a conversion for that item.
5. A check-off counts once, however late it comes and however often my phone sends it. Once it's confirmed, it's never lost.
6. If we both bought the same thing and have too much, we're told.
7. Every phone in the household, and nobody else, gets the current list in aisle order.
8. Unless someone forces it, nobody else can end the trip while I'm out.
9. A request with an id counts once, however often my phone sends it.
10. If we need more than when the first of us set out, it's pointed out as an extra.
11. A planned meal's food stays set aside until we cook, unplan or replan it, however many trips end.
12. Cooking a meal takes just its own ingredients from the pantry, and only once.
13. Changing the book never changes what we've already planned.
14. Renaming changes only what a thing is called. We need and have just as much of it as before.
15. Renaming never joins two items, or changes any other.
16. While I'm out, what I check off counts for the item that I named.
17. With no trip under way, DONE takes nothing away.
18. Whoever ends a trip has been sent its doubles.

## Other rules
- Everyone who has a token may do everything, including FORCE DONE.
- The pantry covers requests too. Asking for 2 l of milk with 1 l at home puts 1 l on the list.
- A purchase is a double when two people have bought a thing, and together have more than the list now calls for. So if the cook has meanwhile asked for more, the second purchase covers that, and isn't a double. The server doesn't know what packages a check-off was made of, so if Ann has 18 eggs in cartons of 6, the package is now 12, and 6 are too many, nobody is told.
- A request is counted like a recipe's share. Each person has one for each item, and only they can cancel it.
- A check-off is accepted even if its item has left the list, so a misspelled one shows up as SPARE.
- Checking off less than the line showed leaves the rest as an EXTRA, since the server can't tell that from an increase.
- START leaves the beginning of a trip that's under way. So if nobody sent DONE last week, or a late check-off came after it, rule 10 counts from then, and this week's meals are all EXTRA. A DONE before planning avoids that.
- Rule 10 counts in the packages that a thing is now sold in, so a need that takes no more of them isn't an EXTRA.
- Changing or clearing a conversion that an item had when the trip began makes an EXTRA of whatever more is then needed. Giving an item its first conversion during the trip, correcting that one, or giving it a new package size doesn't, unless the line has been checked off.
- A check-off from before DONE can't be undone.
- After DONE, a RECIPE has only the ingredients that are still to be bought, and it's gone if there are none.
- DONE uses up a RECIPE item by item. With 6 eggs at home and a recipe for 2 eggs and beef that wasn't bought, DONE leaves 4 eggs, and dropping the recipe doesn't give the 2 back. Sending the recipe again counts them twice.
- Food is set aside by counting it as needed, and no part of the pantry belongs to one meal. So if there isn't enough for two meals, cooking one may leave the other no longer `ready`, and the list still has what it lacks.
- For a meal, rule 1's "everything we planned" means its shares as they were rounded.
- DONE and COOKED round up a leftover that the pantry can't hold exactly, such as 4/7 kg. So afterwards, rule 1's "enough" holds to within a hundred-billionth of a g, a ml or a thing for each of them.
- When DONE uses up an item's shares, or COOKED takes a meal's, all that's left of the item is kept in the measures of its lines, by its conversion at the time. That includes the other meals' food.
- `DONE d1` and `FORCE DONE d1` are different requests, so once either has been carried out, the other gets `ERR id_in_use`.
- A DONE is judged first by its id, then by who is out, and then by the limits. FORCE only overrides who is out.
- A COOKED is judged by its id, then by whether there's such a meal, then by the carts, then by who is out, and then by the limits. A check-off that was undone isn't in a cart.
- A PLAN is judged by whether there's such a recipe, then by its scaled amounts, and then by the room for it. One that's refused leaves any meal of that name as it was.
- Servings are one word of digits, so `2.0` and `100.5` get `ERR bad_number`, and `SAVE 1 1/2 stew: …` is one serving of "1/2 stew".
- A check-off from someone who isn't out follows its item through any number of renames, and anyone's UNDO does. A resend has to have the name that it was first sent with, or it gets `ERR id_in_use`.
- An old name stops leading check-offs to its item once SHOW has had a line for it again, a RENAME has given another item either that name or the one that it led to, or a trip has ended with nobody else out. So it outlasts a DONE with no trip under way, and a FORCE DONE that leaves someone's reports to come. Saving a recipe with it makes no difference, but a check-off of it from someone who is out gives it a line.
- Only GOT follows an old name. A late WANT or HAVE makes a new item, and a late UNWANT gets `ERR missing`.
- For rule 10, a renamed item is compared with what it lacked itself when the trip began, whatever had its new name then.
- Being out belongs to a person, and not to a phone or a connection. It doesn't time out, so someone who has left TOKENS stays out until FORCE DONE.
- Of requests that have no id, the last to arrive wins. A resent DROP, UNWANT, FORGET or UNPLAN gets `ERR missing`, and a resent PLAN plans its meal again, even if it has been cooked since. A resent RENAME is judged by the names that are then in use.
- An item has one package size and one conversion. An amount in a measure that neither reaches gets a loose line of its own.
- Names aren't matched by meaning, so "egg" and "eggs" are two items. They're shown with their case folded, so "Weißwurst" is "weisswurst".
- A person is their name in TOKENS, exactly as it's written. If "ann" becomes "Ann", she can't cancel her old requests or undo her check-offs, and a resent one counts again.
- A number has to be a whole count of 1/6000ths, which allows thousandths, thirds and sixteenths. Any other is refused, and not rounded.
- PANTRY and SHOW give the pantry in g, ml and each, rounded down to hundredths. They leave out anything under 1/6000.
- One quantity may be up to 1,000 kg, 1,000 l or a million things, so a larger line takes several check-offs. DONE or COOKED gets `ERR too_large` if it would leave over 200 times that of one item in the pantry.
- The limits are 2,000 items, 1,000 saved recipes, 200 meals, 100 ingredients in a recipe, 200 shares and 200 check-offs a trip for an item, a million ids in all, 64 bytes in a name, and aisles 0 to 9,999. A saved recipe's ingredients only count as items and shares once it's planned.
- Once the ids are used up, BACK and COOKED get `ERR full` as any new id does. DONE and FORCE DONE still work without one.
- A line may have 16 KB, and may stall for 60 s partway. A phone that has signed in may otherwise be silent for as long as it likes, and a mistyped command doesn't end its connection.
- If a change can't be saved, the phone gets `BYE down`. The change may or may not have happened.
