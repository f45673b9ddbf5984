# Notes

## Rules that must always hold
1. **Enough, and no more.** The list has enough for everything we planned, after the pantry and the carts, and not one package more.
2. **Only what I saw.** Checking something off covers only the amount that I saw. If more is needed later, that stays on the list.
3. **Exactly its share.** Removing a recipe removes exactly its share, and nobody else's.
4. **Measures.** Weights and volumes are never added together, unless we gave a conversion for that item.
5. **Once, and never lost.** A check-off, or any other request with an id, counts once, however late it comes and however often my phone sends it. Once a check-off is confirmed, it's never lost.
6. **Doubles.** If we both bought the same thing and have too much, the list says so. Whoever ends the trip is sent that list before the `OK`, but not again for a resent DONE.
7. **For the household.** Every phone in the household, and nobody else, gets the current list in aisle order.
8. **Not without me.** Unless someone forces it, nobody else can end the trip while I'm out.
9. **Nothing to end.** With no trip under way, DONE takes nothing away.
10. **Extras.** If we need more than when the first of us set out, it's pointed out as an extra.
11. **Set aside.** A planned meal's food stays set aside until we cook, unplan or replan it, however many trips end.
12. **Just its own.** Cooking a meal takes just its own ingredients from the pantry, and only once.
13. **Already planned.** Changing the book never changes what we've already planned.
14. **Only its name.** Renaming changes only what one item is called. We need and have just as much of it as before, and it's never joined with another.
15. **What I named.** While I'm out, what I check off counts for the item that I named.

## Other rules

### People
- Everyone who has a token may do everything, including FORCE DONE.
- A person is their name in TOKENS, exactly as it's written. If "ann" becomes "Ann", she can't cancel her old WANTs or undo her check-offs, and a resent one counts again.
- Being out belongs to a person, and not to a phone or a connection. It doesn't time out, so someone who has left TOKENS stays out until FORCE DONE.

### The list
- Each person has one WANT for an item. The pantry covers it as it does a recipe's share, so asking for 2 l of milk with 1 l at home puts 1 l on the list.
- An item has one package size and one conversion. An amount in a measure that neither reaches gets a loose line of its own.
- A check-off is accepted even if its item has left the list, so a misspelled one shows up as SPARE.
- A double goes by what the list calls for now. So if the cook has meanwhile asked for more, the second purchase covers that, and isn't a double. It also goes by the present package, so if Ann has 18 eggs in cartons of 6, the package is now 12, and 6 are too many, nobody is told.
- All that's left of a line that has been checked off is an EXTRA, even if its shopper just took less than it showed. On any other line, the EXTRA is the packages, of today's size, beyond those that would have done when the trip began:
  - A later START doesn't move that beginning. So if nobody sent DONE last week, or a late check-off came after it, this week's meals are all EXTRA. A DONE before planning avoids that.
  - Changing or clearing a conversion that the item had then makes an EXTRA of whatever more is needed. Giving it its first conversion, correcting that one, or giving it a new package size doesn't.
  - A renamed item is compared with what it lacked itself, whatever had its new name then.

### The pantry
- DONE uses up a RECIPE item by item, so the RECIPE keeps only the ingredients that are still to be bought, and it's gone if there are none. With 6 eggs at home and a recipe for 2 eggs and beef that wasn't bought, DONE leaves 4 eggs. Dropping the recipe doesn't give the 2 back, and sending it again counts them twice.
- Food is set aside by counting it as needed, and no part of the pantry belongs to one meal. So if there isn't enough for two meals, cooking one may leave the other no longer `ready`, and the list still has what it lacks.
- When DONE uses up an item's shares, or COOKED takes a meal's, all that's left of the item is kept in the measures of its lines, by its conversion at the time. That includes the other meals' food, and a later conversion doesn't change it back.
- Rule 1 counts a meal's shares as they were rounded. DONE and COOKED round up a leftover that the pantry can't hold exactly, such as 4/7 kg, so afterwards "enough" holds to within a hundred-billionth of a g, a ml or a thing for each of them.
- PANTRY and SHOW give the pantry in g, ml and each, rounded down to hundredths. They leave out anything under 1/6000.

### Late and resent requests
- Of requests that have no id, the last to arrive wins. A resent DROP, UNWANT, FORGET or UNPLAN gets `ERR missing`, and a resent PLAN plans its meal again, even if it has been cooked since. A resent RENAME is judged by the names that are then in use.
- `DONE d1` and `FORCE DONE d1` are different requests, so once either has been carried out, the other gets `ERR id_in_use`. So does a check-off that's resent under its item's new name.
- Only a check-off follows an old name, through any number of renames, and anyone's UNDO finds its item however that has been renamed. A late WANT or HAVE makes a new item, and a late UNWANT gets `ERR missing`. Besides the ways in README.md, an old name stops leading to its item when a RENAME gives another item either that name or the one that it led to.
- If a change can't be saved, the phone gets `BYE down`. The change may or may not have happened.

### Which refusal comes first
- A DONE is judged by its id, then by who is out, and then by the limits. FORCE only overrides who is out.
- A COOKED is judged by its id, then by whether there's such a meal, then by the carts, then by who is out, and then by the limits. A check-off that was undone isn't in a cart.
- A PLAN is judged by whether there's such a recipe, then by its scaled amounts, and then by the room for it.

### Names, numbers and limits
- Names aren't matched by meaning, so "egg" and "eggs" are two items. They're shown with their case folded, so "Weißwurst" is "weisswurst".
- A number has to be a whole count of 1/6000ths, which allows thousandths, thirds and sixteenths. Any other is refused, and not rounded.
- Servings are one word of digits, so `2.0` and `100.5` get `ERR bad_number`, and `SAVE 1 1/2 stew: …` is one serving of "1/2 stew".
- One quantity may be up to 1,000 kg, 1,000 l or a million things, so a larger line takes several check-offs. DONE or COOKED gets `ERR too_large` if it would leave over 200 times that of one item in the pantry.
- The limits are 2,000 items, 1,000 saved recipes, 200 meals, 100 ingredients in a recipe, 200 shares and 200 check-offs a trip for an item, a million ids in all, 64 bytes in a name, and aisles 0 to 9,999. A saved recipe's ingredients only count as items and shares once it's planned, and a RENAME needs no room.
- Once the ids are used up, every request with a new one gets `ERR full`, so a trip then has to be ended by a DONE or a FORCE DONE with none.
- A line may have 16 KB, and may stall for 60 s partway. A phone that has signed in may otherwise be silent for as long as it likes, and a mistyped command doesn't end its connection.
