# Notes

## Open questions
SPEC.md is a short brief. These are the guesses that its owner is likeliest to want changed.

- **Who may connect?** One server is one household. Each person has a token, and may do everything. Nothing is encrypted, so phones should come in through a VPN or a TLS tunnel.
- **Does the pantry cover requests too?** Yes. Asking for 2 l of milk with 1 l at home puts 1 l on the list.
- **When is a purchase a double?** When two people have bought a thing, and together have more than the list now calls for. So if the cook has meanwhile asked for more, the second purchase covers that, and isn't a double.
- **What is a newly needed extra?** More of something that was already checked off, or anything that's added after the trip's first check-off.
- **How does a trip end?** The brief doesn't say, so there's a command for it, which keeps whatever wasn't bought on the list.

## Rules that must always hold
1. The list has enough for everything we planned, after the pantry and the carts, and not one package more.
2. Checking something off covers only the amount that I saw. If more is needed later, that stays on the list.
3. Removing a recipe removes exactly its share, and nobody else's.
4. Weights and volumes are never added together, unless we gave a conversion for that item.
5. A check-off counts once, however late it comes and however often my phone sends it. Once it's confirmed, it's never lost.
6. If we both bought the same thing and have too much, we're told.
7. Every phone in the household, and nobody else, gets the current list in aisle order.
