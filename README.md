# Household shopping list
A TCP server that combines one household's recipes and requests into a live shopping list. It converts units, subtracts the pantry and rounds up to whole packages. Shoppers check off the amounts that they saw, however late, and every phone is sent what's left in aisle order, with notices of double purchases and extras. It also keeps a recipe book, and sets aside the food for each planned meal until that's cooked.

## Running it
    stet build
    export COOK=$(openssl rand -hex 16) ANN=$(openssl rand -hex 16) BOB=$(openssl rand -hex 16)
    TOKENS=cook:$COOK,ann:$ANN,bob:$BOB tmp/main --listen 127.0.0.1:7000 --data data

Each person needs a token of their own. Connections aren't encrypted, so have phones come in through a VPN or a TLS tunnel.

Data from an earlier build opens as it is. That build can't open it afterwards, so take a backup before you upgrade.

Here the cook asks for more milk, and Ann checks off the one carton that she had seen. Lines that are sent begin with the sender, which isn't part of the line, and the rest is what the sender receives.

    cook> HELLO $COOK
    OK cook
    LIST 0
    cook> PACK 1 l milk
    OK
    cook> RECIPE pancakes: 2 cup milk, 3 each egg
    OK
    LIST 2
    BUY 3 each egg, loose, no aisle
    BUY 1 l milk, 1 x 1 l, no aisle
    cook> WANT 1 l milk
    OK
    LIST 2
    BUY 3 each egg, loose, no aisle
    BUY 2 l milk, 2 x 1 l, no aisle
    ann> HELLO $ANN
    OK ann
    LIST 2
    BUY 3 each egg, loose, no aisle
    BUY 2 l milk, 2 x 1 l, no aisle
    ann> GOT a1 1 l milk
    OK
    LIST 3
    BUY 3 each egg, loose, no aisle
    BUY 1 l milk, 1 x 1 l, no aisle
    EXTRA 1 l milk

### A week of meals
Here the cook saves a recipe for 4, and plans it for 6 on Monday and for 2 on Friday. Each meal's eggs stay in the pantry until it's cooked. They're set aside for it, so a cake in midweek needs another box.

    cook> PACK 12 each egg
    OK
    cook> SAVE 4 omelet: 6 each egg
    OK
    cook> PLAN monday: 6 omelet
    OK
    LIST 1
    BUY 12 each egg, 1 x 12 each, no aisle
    cook> PLAN friday: 2 omelet
    OK
    cook> MEALS
    OK 2
    PLAN friday: 2 omelet, lacks egg
    PLAN monday: 6 omelet, lacks egg
    cook> GOT g1 12 each egg
    OK
    LIST 0
    cook> COOKED c1 monday
    ERR in_cart egg
    cook> DONE d1
    OK
    cook> COOKED c1 monday
    OK
    cook> SHOW egg
    OK 3
    MEAL friday: 3 each egg
    HAVE 3 each egg
    PACK 12 each egg
    cook> RECIPE cake: 2 each egg
    OK
    LIST 1
    BUY 12 each egg, 1 x 12 each, no aisle
    cook> MEALS
    OK 1
    PLAN friday: 2 omelet, ready
    cook> COOKED c2 friday
    OK

## The protocol
A request is one line of UTF-8, and the first has to be `HELLO token`. Each gets one reply, in order: `OK` once it's on disk, or `ERR reason` if nothing changed (src/rejection.stet has the reasons). `BYE reason` ends the connection.

| Request | What it does |
|-|-|
| `RECIPE chili: 1 lb beef, 2 each onion` | Adds a one-off recipe, or replaces the one with that name |
| `DROP chili` | Removes it |
| `SAVE 4 chili: 1 lb beef, 2 each onion` | Puts a recipe that serves 4 in the book, in place of any with that name |
| `FORGET chili` | Takes it out. Neither changes the list or a planned meal |
| `PLAN monday: 6 chili` | Plans a meal for 6 from the book as it is now, in place of any meal with that name |
| `UNPLAN monday` | Removes the meal, and leaves the pantry alone |
| `COOKED c1 monday` | Removes the meal, and takes its food out of the pantry. It has an id, as a check-off does |
| `WANT 2 l milk`, `UNWANT milk` | Sets or removes your own request for an item |
| `HAVE 300 g flour` | Says all that the pantry has of an item, which may be 0. **That includes the meals' food** |
| `PACK 1 kg flour` | Says what size it's sold in |
| `CONVERT 1 cup = 120 g flour` | Joins two measures of this item, in place of any earlier conversion |
| `AISLE 4 flour` | Says where it is. `AISLE none flour` clears that, and so it is for PACK and CONVERT |
| `RENAME tomatos: canned tomatoes` | Gives an item a new name, on the list, in the pantry and in the book. It's refused while anyone is out |
| `GOT a1 2 kg flour` | Checks off an amount, under an id that the phone makes up |
| `UNDO a1` | Takes back one of your check-offs. To return only part, undo it and check off the rest |
| `START s1` | Says that you're out shopping, and begins a trip if none is under way. So does a check-off, but that doesn't make you out |
| `BACK b1` | Says that you've reported everything, and are no longer out. It never begins or ends a trip |
| `DONE d1`, `DONE` | Ends the trip. While anyone else is out, it gets their names, as in `ERR still_out ann, bob` |
| `FORCE DONE d1`, `FORCE DONE` | Ends the trip whoever is out, as when a phone has died |
| `RECIPES`, `PANTRY`, `SHOW flour` | Replies with `OK n` and n lines |
| `BOOK`, `BOOK chili` | The same, with a line such as `SAVE 4 chili` for each saved recipe, or with one recipe's whole SAVE line |
| `MEALS` | The same, with a line such as `PLAN monday: 6 chili, ready` or `PLAN monday: 6 chili, lacks beef, onion` for each meal |
| `PING` | Replies with `OK`, to show that there's a signal |

A number is written as `2`, `0.75`, `1/3` or `1 1/2`. The weights are `g kg oz lb`, the volumes are `ml l` and the US `tsp tbsp floz cup pint quart gallon`, and things are counted in `each`. Servings are whole, from 1 to 100. The names of items, recipes and meals may have spaces, but no commas or colons, and their case is ignored. Meals, saved recipes and RECIPEs each have their own names.

### The list
`LIST n` and n lines arrive after HELLO, and whenever the list changes. They replace the previous list, and never come in the middle of a reply. The BUY lines come first and then the notices, each in aisle order.

A trip's notices go when it ends. So the phone that ends it is sent the list as it stood just before that DONE, ahead of the `OK`, unless that's the last list it was sent. The current list follows as usual, so a phone should keep those notices in view. **A phone that's off until after DONE doesn't see that trip's notices.** Another phone can also miss one that came just before the DONE, and `OK repeat` doesn't bring them again.

| Line | What it means |
|-|-|
| `BUY 2 kg flour, 2 x 1 kg, aisle 4` | This is left to buy. With no package, it's `loose`, and rounded up to 1 g, 1 ml or 1 each |
| `EXTRA 1 kg flour` | This much of a BUY line is news. Either the line has been checked off and that didn't cover it, or more is needed than when the trip began |
| `DOUBLE 1 kg flour, ann, bob` | These people have all bought it, and this much can go back |
| `SPARE 1 kg flour, ann` | One person has bought this much more than is needed |

A DOUBLE or a SPARE counts whole packages, or whole g, ml or things. If there's less than one of those too much, it gives the largest check-off that could go back, and if none could, there's no notice.

### From setting out to coming home
1. Before it can lose its signal, a phone sends `START` and a new id, and waits for the reply. The server only knows that you're out once that has arrived.
2. To check a line off, it sends `GOT`, a new id, and the line's first field just as it showed it. `UNDO` takes that back.
3. After its last check-off, it sends `BACK` and a new id. The notices stay, so everyone can read them.
4. **To put something back after BACK, go out again.** The phone first sends `START` and a new id, and waits for the reply. Then come the `UNDO`, a `GOT` for any part that you keep, and `BACK` with a new id. DONE doesn't wait for someone who isn't out.
5. At home, one phone sends `DONE` and a new id. If that gets `ERR still_out`, wait for those people's BACK and send it again, or send `FORCE DONE` if a phone is dead. Either way, nobody is out once the trip has ended.

If an UNDO gets `ERR trip_over`, the trip has ended, and the pantry may have what you put back. To put that right:
1. Don't check off the part that you kept, since it would count again in the next trip. If that GOT has already been sent, UNDO it. If that gets `ERR trip_over` too, carry on.
2. Send `HAVE` with all that's really at home, less what's for the RECIPEs and requests that DONE used up. Count it, and don't subtract from PANTRY, since an UNDO that worked also gets `ERR trip_over` if it's resent after DONE.
3. Send `BACK`. A START or a GOT that came after DONE has begun a new trip, so end that with `DONE` before more is planned.

### Out of signal
A phone keeps each request until it has a reply, and after reconnecting it resends what it has kept, in order. One whose id was already carried out gets `OK repeat` and changes nothing, whatever has happened since. A DONE with no id is carried out each time, so a phone should always give one.

Each person has one stock of ids for GOT, START, BACK, DONE and COOKED. Using one for a different request gets `ERR id_in_use`, but a request that was refused doesn't use its id up. Ids last for good, so make them random. Each is up to 64 visible ASCII characters.

**A check-off that first arrives after its trip has ended still counts toward the next one.** That can happen after FORCE DONE, or if its shopper wasn't out. A double then shows as SPARE, or covers the next trip's needs with no notice. It's in a cart until the next DONE, so a HAVE that includes it counts it twice. A START that first arrives that late joins the next trip too.

With no trip under way, a DONE or a FORCE DONE gets `OK` and changes nothing, except that its id is used. So a second phone's DONE leaves new recipes alone. But **a late DONE can still end the next trip,** if it first arrives once that has begun, and is forced or finds nobody else out.

### After a trip
`DONE` puts what was bought in the pantry. Where an item has nothing left to buy, even for its meals, its RECIPEs' and requests' shares count as used up, and only the leftovers and the meals' food stay in the pantry. Any other item keeps its shares, and stays on the list. DONE never uses up a meal's shares. In a week when nobody needs to shop, send START and then DONE.

### Meals
A meal's shares are its recipe's ingredients, each scaled in its own unit and rounded down to a whole 1/6000, but never to 0. They count toward the list as a RECIPE's do, and SHOW gives one as `MEAL monday: 4.5 each egg`. A meal is `ready` if the pantry alone covers it, whatever else needs the same food.

`COOKED` takes the shares out of the pantry, by each item's present conversion. If the pantry has too little, it goes to 0, since you made do. But if that line has a check-off from this trip, the reply names the items, as in `ERR in_cart beef, onion`, and DONE has to come first. Otherwise, while anyone else is out, a meal that isn't `ready` gets their names, as in `ERR still_out ann`, since they may have bought what it lacks. COOKED never begins or ends a trip.

### Renaming
A renamed item keeps its shares, pantry, check-offs and settings, and its place in each saved recipe. Recipes and meals keep their own names. A name is in use if SHOW has a line for it, or a saved recipe has it as an ingredient. `RENAME` gets `ERR missing` if the old name isn't in use, and otherwise `ERR name_in_use` if the new one is. It has no id.

**Names hold still for a shopper who's out.** While anyone is, a RENAME that would otherwise be accepted gets all their names, the sender's too, as in `ERR still_out ann, bob`. A check-off from someone who's out is for the name that it gives, and never follows an old name. So a phone should have the current list before it leaves.

The old name is free for another item at once. But the phone of someone who isn't out may still show it, so their check-off of the old name counts for the renamed item, until another item takes that name or a trip ends with nobody else out. Any request that gives the old name a line in SHOW takes it, even a late WANT or AISLE from that same phone. A SAVE doesn't. So **an old name from someone who isn't out is a guess,** and they may have meant the other item. A phone resends a check-off just as it first sent it, with the old name.

## What's proved
These go by the numbers of the rules in NOTES.md. An item is the same item after a RENAME, and 14 says what that does to it. The proofs start at a request that has been parsed, and end at the list's text. They take the store and the token check on trust, and they're about calls that don't crash. "Room" means room within the limits in NOTES.md.

**What's proved of a check-off holds for the trip in which it arrives. If its shopper isn't out, it holds for the item that its name then leads to.** That may not be what they meant, if the trip has ended or the name has changed hands since they looked. Then what they bought can stay on the list, another line can go, and a double can be missed. See "Out of signal" and "Renaming" above.

1. **Enough, and no more.**
   - A line asks for enough to cover its item's shares, after the pantry and the check-offs, and one package fewer wouldn't do. Working that out can't overflow.
   - DONE never changes what's left to buy. When it ends a trip, it puts purchases in the pantry and uses up shares as "After a trip" says. Leftovers are rounded up, by less than a hundred-billionth of a g, a ml or a thing.
   - A new DONE is refused just if someone else is out and it isn't forced, if it ends a trip and the pantry couldn't hold the result, or if there's no room for its id.
   - Apart from DONE and COOKED, an item's pantry, package, conversion and aisle are only changed by the command that sets them, and to what it gave. That command is accepted whenever there's room for the item.
2. **Only what I saw.**
   - A check-off covers just its own amount, however the item's shares, pantry or settings have changed since its shopper looked.
   - If you check off what a line showed, and only the shares have changed since, any increase stays on the list, less what your last package has to spare.
   - During a trip, all that's left of a line that has been checked off is an EXTRA.
   - On any other line, the EXTRA is the packages beyond those needed when the trip began. If the conversion has changed, that need is counted by both the old one and the new, and the smaller is used. An item that began the trip with no conversion goes by its present one alone, so correcting that makes no EXTRA.
3. **Exactly its share.**
   - Adding, replacing or dropping a recipe or a meal, and making or canceling a request, set just that recipe's, meal's or person's shares, and change nothing else about any item. No other command but DONE and COOKED changes a share.
   - DROP and UNWANT are accepted whenever there's a share to remove, and WANT whenever there's room. RECIPE is accepted if there's room for its shares, and for every ingredient to be a new item. Accepting it nearer to the limit of items is only tested.
4. **Measures.** An amount counts on exactly one line, and toward another measure only if the item's conversion mentions both. A conversion's two sides count the same, and if the package is in either measure, their line is the package's.
5. **Once, and never lost.**
   - A new check-off is accepted if the limits leave room for it, and adds just its own amount to the purchases of its item, which 14 and 16 identify. A resent one is always accepted, and changes no item.
   - Every purchase has the amount that was checked off, and is there only once among all the items. The record of what an id was used for is never changed or removed, which is also checked on every change.
   - A purchase stays until its own shopper undoes it, or DONE ends the trip. UNDO is accepted for any of your check-offs from this trip, and removes just that one.
6. **Doubles.**
   - If two people have check-offs on the same line, and either one or a whole package could go back and leave enough, the list has a DOUBLE that names them both. If one person bought it all, there's a notice too.
   - The amount that can go back is as many packages as possible, or else the largest check-off that can, and never leaves the household short. A late check-off of whole packages covers those that are still to buy, and any beyond those can go back.
7. **The list, for the household alone.**
   - The text is a heading with the right count, and then one line for each BUY, EXTRA, DOUBLE or SPARE that's due, and no others. The BUY lines come first, and both groups are in aisle order. Each line begins with its kind, an amount and its item. The number of packages behind that amount is proved, but multiplying it out, as from 2 x 400 g to 800 g, is only tested.
   - A connection can't read or change the data until its token has been accepted, and its changes are made as that token's owner.
8. **Not without me.**
   - While you're out, no command of anyone else's but FORCE DONE ends the trip or makes you no longer out.
   - You're out from your START until your BACK or the trip's end, and nothing else changes who is out. A START or a BACK with a new id is accepted whenever there's room for the id.
9. **Once for each id.**
   - A GOT, START, BACK, DONE or COOKED that's accepted is remembered under its sender and its id, and uses up no other id. Sent again, it gets `OK repeat` and changes nothing. Any other request with that id is refused.
   - UNDO is refused for an id that isn't a check-off's.
10. **Extras from the start.** If no trip is under way, a new START or check-off begins one, and notes what each item lacks. Nothing else begins a trip, and only DONE ends one or changes what it noted. Rule 2 says how much of a line is then an EXTRA.
11. **Set aside.**
    - A meal and its shares are only changed by a PLAN, an UNPLAN or a COOKED that names it. RENAME moves a share with its item.
    - Of what was at home or in the carts, DONE takes none that the meals need.
    - A PLAN's shares are its recipe's ingredients as the book then has them, scaled as described above. It's refused if there's no such recipe or an amount would be over the limit. Otherwise it's accepted if there's room for the meal, for its shares, and for every ingredient to be a new item. UNPLAN is accepted just if there's such a meal.
12. **Just its own, and once.**
    - A new COOKED removes its meal and that meal's shares. On each line of those items, the pantry loses what the meal needed, or all that it had if that's less, and what's left is rounded up as DONE's leftovers are. Nothing else about any item changes, and there's never more to buy than before.
    - It's refused just if there's no such meal, if the pantry has too little on a line that has a check-off, if it has too little on any line while someone else is out, if it couldn't hold the result, or if there's no room for its id. Rule 9 covers sending it again.
    - So while you're out, nobody else can cook a meal that the pantry doesn't cover.
13. **The book.** SAVE and FORGET change nothing but their own entry in the book, and nothing else but RENAME changes the book. SAVE is accepted just if there's room, and FORGET just if there's such a recipe.
14. **Only its name.**
    - After a RENAME, the new name has exactly what the old one had: its shares and check-offs in their order, its pantry, its settings and what it lacked when the trip began. The old name has nothing.
    - Each saved recipe has the new name wherever it had the old, and is otherwise as it was. The meals, the ids and who is out don't change, and no trip begins or ends.
    - From someone who isn't out, a check-off of an item's old name counts for that item, through any number of renames. That stops when a new item takes the old name, when a RENAME gives another item the old name or the one that it led to, or when a trip ends with nobody else out.
15. **Never joined.**
    - RENAME is accepted just if the old name is in use, the new one isn't and nobody is out, even at the limit of items. So the new name had no share or check-off, and was in no saved recipe. That it had no pantry or settings either is only tested, as is that "in use" matches what SHOW gives.
    - No other item changes, and no other item's old names lead to the renamed one.
    - A check-off of an item's present name is for that item, unless the item is only in the book. If that name is also another item's old name, a check-off from someone who isn't out goes to the other item.
16. **What I named.**
    - While you're out, a new check-off of yours that's accepted is added to the item with the name that it gives, and to no other.
    - While anyone is out, RENAME is refused, and no other command moves a share, a purchase, the pantry or a setting to another name.
17. **Nothing to end.** With no trip under way, a DONE or a FORCE DONE changes nothing but the record of its id.
18. **Its doubles.** The change that ends a trip also makes the list as it stood just before, for its sender, and no other change does. By 6 and 7, that list has the trip's doubles. Sending it is only tested.

Items, the book and who is out are only edited within `commands.run`, and a change's reply is the one that it gave. So the claims there also cover a command that's added later.

## What's only tested
- Reading a request, and each unit's size and measure.
- Which reason an `ERR` gives, and the names after `still_out` and `in_cart`.
- That a refused request changes nothing and leaves its id free, since it's the store that discards its edits.
- How numbers are written, the rest of each line after its item, that a line has no line break in it, and the order of names within an aisle.
- RECIPES, PANTRY, SHOW, BOOK and MEALS.
- That a 201st meal is refused.
- That every phone is sent the latest list, and that a confirmed change survives a crash.
- That the phone that ends a trip is sent that trip's last list ahead of its `OK`.
- That an earlier build's data opens, with its ids and with any book that it had.

src/model.tests compares the replies, the list, the pantry and MEALS with a plain model in exact fractions, with every unit, uneven conversions and aisles. src/dead_spots.tests draws lost replies, late reports and renames, src/main.tests simulates strangers, races and failures, and test/run.py and slow/largest.sh run the built server up to its limits.
