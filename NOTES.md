# Notes

## Open questions
SPEC.md is a short brief. These are the guesses that its owner is likeliest to want changed.

- **Who may connect?** One server is one household. Each person has a token, and may do everything. Nothing is encrypted, so phones should come in through a VPN or a TLS tunnel.
- **Does the pantry cover requests too?** Yes. Asking for 2 l of milk with 1 l at home puts 1 l on the list.
- **When is a purchase a double?** When two people have bought a thing, and together have more than the list now calls for. So if the cook has meanwhile asked for more, the second purchase covers that, and isn't a double. There's a notice once a whole package or a whole check-off could go back. The server doesn't know what packages a check-off was made of, so if Ann has 18 eggs in cartons of 6, the package is now 12, and 6 are too many, nobody is told.
- **What is a newly needed extra?** More of something that was already checked off, or anything that's added after the trip's first check-off arrives. So if the shoppers have no signal from the start, what the cook adds meanwhile is listed, but isn't an EXTRA. A command that begins the trip would close that gap.
- **How does a trip end?** The brief doesn't say, so there's a command for it, which keeps whatever wasn't bought on the list.
- **Should DONE use up part of a recipe?** It does, item by item. With 6 eggs at home and a recipe for 2 eggs and beef that wasn't bought, DONE leaves 4 eggs, and dropping the recipe doesn't give the 2 back. Sending the recipe again counts them twice. The alternative is a command that says a recipe has been cooked.
- **Should DONE have an id, as a check-off does?** It has none, so one that's resent ends whatever trip has begun since, and uses up any new share that the pantry covers.
- **Where does a check-off go if it first arrives after DONE?** It begins a new trip, so a double shows as SPARE, or covers next week's needs with no notice. Until the next DONE it's still in a cart, so a HAVE that includes it counts it twice. The alternative is for GOT to say which trip it's from.
- **Which way is a leftover rounded?** A conversion can leave an amount that the pantry can't hold exactly, such as 4/7 kg. DONE rounds it up, by less than a hundred-billionth of the g, ml or thing that it's kept in. So on later trips, rule 1's "enough" holds to within that much for each DONE. Rounding down would buy a whole package too many.

## Rules that must always hold
1. The list has enough for everything we planned, after the pantry and the carts, and not one package more.
2. Checking something off covers only the amount that I saw. If more is needed later, that stays on the list.
3. Removing a recipe removes exactly its share, and nobody else's.
4. Weights and volumes are never added together, unless we gave a conversion for that item.
5. A check-off counts once, however late it comes and however often my phone sends it. Once it's confirmed, it's never lost.
6. If we both bought the same thing and have too much, we're told.
7. Every phone in the household, and nobody else, gets the current list in aisle order.

## Other rules
- A request is counted like a recipe's share. Each person has one for each item, and only they can cancel it.
- A check-off is accepted even if its item has left the list, so a misspelled one shows up as SPARE.
- Checking off less than the line showed leaves the rest as an EXTRA, since the server can't tell that from an increase.
- Changing or clearing a conversion during a trip makes an EXTRA of whatever more is then needed. Giving an item its first conversion or a new package size doesn't, unless the line has been checked off.
- A check-off from before DONE can't be undone.
- After DONE, a recipe has only the ingredients that are still to be bought, and it's gone if there are none.
- Apart from check-offs, the last request to arrive wins. A resent DROP or UNWANT gets `ERR missing`.
- An item has one package size and one conversion. An amount in a measure that neither reaches gets a loose line of its own.
- Names aren't matched by meaning, so "egg" and "eggs" are two items. They're shown with their case folded, so "Weißwurst" is "weisswurst".
- A person is their name in TOKENS, exactly as it's written. If "ann" becomes "Ann", she can't cancel her old requests or undo her check-offs, and a resent one counts again.
- A number has to be a whole count of 1/6000ths, which allows thousandths, thirds and sixteenths. Any other is refused, and not rounded.
- PANTRY and SHOW give the pantry in g, ml and each, rounded down to hundredths. They leave out anything under 1/6000.
- One quantity may be up to 1,000 kg, 1,000 l or a million things, so a larger line takes several check-offs. DONE is refused if it would leave over 200 times that of one item in the pantry.
- The limits are 2,000 items, 100 ingredients in a recipe, 200 shares and 200 check-offs a trip for an item, a million check-offs in all, 64 bytes in a name, and aisles 0 to 9,999.
- A line may have 16 KB, and may stall for 60 s partway. A phone that has signed in may otherwise be silent for as long as it likes, and a mistyped command doesn't end its connection.
- If a change can't be saved, the phone gets `BYE down`. The change may or may not have happened.
