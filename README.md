# Household shopping list
This server keeps one household's shopping list, for a cook who plans at home and shoppers whose phones lose their signal in the store. It adds up the recipes and what each person wants, converts units, subtracts the pantry and rounds up to whole packages. Shoppers check off the amounts that they saw, however late, and every phone is sent what's left in aisle order, with notices of double purchases and extras. It also keeps a recipe book, and sets aside the food for each planned meal until that's cooked.

A phone talks to it in lines of text over TCP. No phone app comes with it, but you can type those lines yourself.

## A first shopping trip
Build the server, and start it with a token for each person. It keeps the list in the folder after `--data`, so remove that to begin again. It warns that it has no data and no backup, which is fine here.

    stet build
    export TOKENS=cook:example-token-cook,ann:example-token-ann,bob:example-token-bob
    tmp/main --listen 127.0.0.1:7000 --data tmp/example

Open three more terminals, for the cook, Ann and Bob, and connect each with netcat or any other TCP client.

    nc 127.0.0.1 7000

Below, `cook>` marks a line to type in the cook's terminal, without that mark, and the lines under it are the answer. The other terminals that are connected get each new list too, which isn't shown again.

The cook signs in, says how things are sold and what's at home, and plans pancakes.

    cook> HELLO example-token-cook
    OK cook
    LIST 0
    cook> PACK 1 l milk
    OK
    cook> AISLE 1 milk
    OK
    cook> PACK 6 each egg
    OK
    cook> HAVE 1 each egg
    OK
    cook> RECIPE pancakes: 2 cup milk, 3 each egg
    OK
    LIST 2
    BUY 1 l milk, 1 x 1 l, aisle 1
    BUY 6 each egg, 1 x 6 each, no aisle

Ann and Bob sign in, and each sends START to say that they're out shopping. Words such as `s1` are ids that the phone makes up, so that a request counts once even if it's sent twice.

    ann> HELLO example-token-ann
    OK ann
    LIST 2
    BUY 1 l milk, 1 x 1 l, aisle 1
    BUY 6 each egg, 1 x 6 each, no aisle
    ann> START s1
    OK
    bob> HELLO example-token-bob
    OK bob
    LIST 2
    BUY 1 l milk, 1 x 1 l, aisle 1
    BUY 6 each egg, 1 x 6 each, no aisle
    bob> START s1
    OK

Both lose their signal, so press Ctrl-C in their terminals. Ann takes the milk and the eggs, and Bob takes eggs too. Meanwhile, the cook asks for more milk.

    cook> WANT 1 l milk
    OK
    LIST 3
    BUY 2 l milk, 2 x 1 l, aisle 1
    BUY 6 each egg, 1 x 6 each, no aisle
    EXTRA 1 l milk

Ann gets her signal back, so run `nc` again in her terminal. She checks off the one carton that she saw, and the second stays on the list until she has fetched that too. BACK says that she has reported everything.

    ann> HELLO example-token-ann
    OK ann
    LIST 3
    BUY 2 l milk, 2 x 1 l, aisle 1
    BUY 6 each egg, 1 x 6 each, no aisle
    EXTRA 1 l milk
    ann> GOT a1 6 each egg
    OK
    LIST 2
    BUY 2 l milk, 2 x 1 l, aisle 1
    EXTRA 1 l milk
    ann> GOT a2 1 l milk
    OK
    LIST 2
    BUY 1 l milk, 1 x 1 l, aisle 1
    EXTRA 1 l milk
    ann> GOT a3 1 l milk
    OK
    LIST 0
    ann> BACK k1
    OK

The list is empty, but the cook can't end the trip until Bob has reported.

    cook> DONE d1
    ERR still_out bob

Run `nc` again for Bob. His late check-off shows everyone that the eggs were bought twice.

    bob> HELLO example-token-bob
    OK bob
    LIST 0
    bob> GOT b1 6 each egg
    OK
    LIST 1
    DOUBLE 6 each egg, ann, bob
    bob> BACK k1
    OK

He could have put his eggs back with `UNDO b1`, but he keeps them. Now DONE ends the trip. The pancakes and the cook's milk count as used up, and the pantry has the rest for next week.

    cook> DONE d1
    OK
    LIST 0
    cook> PANTRY
    OK 2
    HAVE 10 each egg
    HAVE 526.82 ml milk

## A week of meals
This carries on in the cook's terminal, once those eggs have been eaten. The cook saves a recipe for 4, and plans it for 6 on Monday and for 2 on Friday. Each meal's eggs stay in the pantry until it's cooked. They're set aside for it, so a cake in midweek needs another box.

    cook> HAVE 0 each egg
    OK
    cook> PACK 12 each egg
    OK
    cook> SAVE 4 omelet: 6 each egg
    OK
    cook> PLAN monday: 6 omelet
    OK
    LIST 1
    BUY 12 each egg, 1 x 12 each, no aisle
    cook> PLAN friday: 2 omelet
    OK
    cook> MEALS
    OK 2
    PLAN friday: 2 omelet, lacks egg
    PLAN monday: 6 omelet, lacks egg
    cook> GOT g1 12 each egg
    OK
    LIST 0
    cook> COOKED c1 monday
    ERR in_cart egg
    cook> DONE d2
    OK
    cook> COOKED c1 monday
    OK
    cook> SHOW egg
    OK 3
    MEAL friday: 3 each egg
    HAVE 3 each egg
    PACK 12 each egg
    cook> RECIPE cake: 2 each egg
    OK
    LIST 1
    BUY 12 each egg, 1 x 12 each, no aisle
    cook> MEALS
    OK 1
    PLAN friday: 2 omelet, ready
    cook> COOKED c2 friday
    OK

## Running it for a household
Give each person a random token of their own, such as one from `openssl rand -hex 16`, and keep the data in a folder that you back up. Connections aren't encrypted, so have phones come in through a VPN or a TLS tunnel.

Data from an earlier build opens as it is. That build may not open it afterwards, so take a backup before you upgrade. **It's best to upgrade between trips.** An earlier build may have renamed an item while someone was out, and their check-off of the old name would no longer follow it.

## The protocol
A request is one line of UTF-8, and the first has to be `HELLO token`. Each gets one reply, in order: `OK` once it's on disk, or `ERR reason` if nothing changed (src/rejection.stet has the reasons). `BYE reason` ends the connection.

| Request | What it does |
|-|-|
| `RECIPE chili: 1 lb beef, 2 each onion` | Adds a one-off recipe, or replaces the one with that name |
| `DROP chili` | Removes it |
| `SAVE 4 chili: 1 lb beef, 2 each onion` | Puts a recipe that serves 4 in the book, in place of any with that name |
| `FORGET chili` | Takes it out. Neither changes the list or a planned meal |
| `PLAN monday: 6 chili` | Plans a meal for 6 from the book as it is now, in place of any meal with that name |
| `UNPLAN monday` | Removes the meal, and leaves the pantry alone |
| `COOKED c1 monday` | Removes the meal, and takes its food out of the pantry. It has an id, as a check-off does |
| `WANT 2 l milk`, `UNWANT milk` | Sets or removes how much of an item you want yourself |
| `HAVE 300 g flour` | Says all that the pantry has of an item, which may be 0. **That includes the meals' food** |
| `PACK 1 kg flour` | Says what size it's sold in |
| `CONVERT 1 cup = 120 g flour` | Joins two measures of this item, in place of any earlier conversion |
| `AISLE 4 flour` | Says where it is. `AISLE none flour` clears that, and so it is for PACK and CONVERT |
| `RENAME tomatos: canned tomatoes` | Gives an item a new name, on the list, in the pantry and in the book. It's refused while anyone is out |
| `GOT a1 2 kg flour` | Checks off an amount, under an id that the phone makes up |
| `UNDO a1` | Takes back one of your check-offs from this trip. To return only part, undo it and check off the rest |
| `START s1` | Says that you're out shopping, and begins a trip if none is under way. So does a check-off, but that doesn't make you out |
| `BACK b1` | Says that you've reported everything, and are no longer out. It never begins or ends a trip |
| `DONE d1`, `DONE` | Ends the trip. While anyone else is out, it gets their names, as in `ERR still_out ann, bob` |
| `FORCE DONE d1`, `FORCE DONE` | Ends the trip whoever is out, as when a phone has died |
| `RECIPES`, `PANTRY`, `SHOW flour` | Replies with `OK n` and n lines |
| `BOOK`, `BOOK chili` | The same, with a line such as `SAVE 4 chili` for each saved recipe, or with one recipe's whole SAVE line |
| `MEALS` | The same, with a line such as `PLAN monday: 6 chili, ready` or `PLAN monday: 6 chili, lacks beef, onion` for each meal |
| `PING` | Replies with `OK`, to show that there's a signal |

A number is written as `2`, `0.75`, `1/3` or `1 1/2`. The weights are `g kg oz lb`, the volumes are `ml l` and the US `tsp tbsp floz cup pint quart gallon`, and things are counted in `each`. Servings are whole, from 1 to 100. The names of items, recipes and meals may have spaces, but no commas or colons, and their case is ignored. Meals, saved recipes and RECIPEs each have their own names.

### The list
`LIST n` and n lines arrive after HELLO, and whenever the list changes. They replace the previous list, and never come in the middle of a reply. The BUY lines come first and then the notices, each in aisle order.

A trip's notices go when it ends. So the phone that ends it is sent the list as it stood just before that DONE, ahead of the `OK`, unless that's the last list it was sent. The current list follows as usual, so a phone should keep those notices in view. **A phone that's off until after DONE doesn't see that trip's notices.** Another phone can also miss one that came just before the DONE. If a lost signal or a crash takes both that last list and the `OK`, **the resent DONE gets only `OK repeat`,** and isn't sent the trip's doubles again.

| Line | What it means |
|-|-|
| `BUY 2 kg flour, 2 x 1 kg, aisle 4` | This is left to buy. With no package, it's `loose`, and rounded up to 1 g, 1 ml or 1 each |
| `EXTRA 1 kg flour` | This much of a BUY line is news. Either the line has been checked off and that didn't cover it, or more is needed than when the trip began |
| `DOUBLE 1 kg flour, ann, bob` | These people have all bought it, and this much can go back |
| `SPARE 1 kg flour, ann` | One person has bought this much more than is needed |

A DOUBLE or a SPARE counts whole packages, or whole g, ml or things. If there's less than one of those too much, it gives the largest check-off that could go back, and if none could, there's no notice.

### From setting out to coming home
1. Before it can lose its signal, a phone sends `START` and a new id, and waits for the reply. The server only knows that you're out once that has arrived.
2. To check a line off, it sends `GOT`, a new id, and the line's first field just as it showed it. `UNDO` takes that back.
3. After its last check-off, it sends `BACK` and a new id. The notices stay, so everyone can read them.
4. **To put something back after BACK, go out again.** The phone first sends `START` and a new id, and waits for the reply. Then come the `UNDO`, a `GOT` for any part that you keep, and `BACK` with a new id. DONE doesn't wait for someone who isn't out.
5. At home, one phone sends `DONE` and a new id. If that gets `ERR still_out`, wait for those people's BACK and send it again, or send `FORCE DONE` if a phone is dead. Either way, nobody is out once the trip has ended.

If an UNDO gets `ERR trip_over`, the trip has ended, and the pantry may have what you put back. To put that right:
1. Don't check off the part that you kept, since it would count again in the next trip. If that GOT has already been sent, UNDO it. If that gets `ERR trip_over` too, carry on.
2. Send `HAVE` with all that's really at home, less what's for the RECIPEs and WANTs that DONE used up. Count it, and don't subtract from PANTRY, since an UNDO that worked also gets `ERR trip_over` if it's resent after DONE.
3. Send `BACK`. A START or a GOT that came after DONE has begun a new trip, so end that with `DONE` before more is planned.

### Out of signal
A phone keeps each request until it has a reply, and after reconnecting it resends what it has kept, in order. One whose id was already carried out gets `OK repeat` and changes nothing, whatever has happened since. A DONE with no id is carried out each time, so a phone should always give one.

Each person has one stock of ids for GOT, START, BACK, DONE and COOKED. Using one for a different request gets `ERR id_in_use`, but a request that was refused doesn't use its id up. Ids last for good, so make them random. Each is up to 64 visible ASCII characters.

**A check-off that first arrives after its trip has ended still counts toward the next one.** That can happen after FORCE DONE, or if its shopper wasn't out. A double then shows as SPARE, or covers the next trip's needs with no notice. It's in a cart until the next DONE, so a HAVE that includes it counts it twice. A START that first arrives that late joins the next trip too.

With no trip under way, a DONE or a FORCE DONE gets `OK` and changes nothing, except that its id is used. So a second phone's DONE leaves new recipes alone. But **a late DONE can still end the next trip,** if it first arrives once that has begun, and is forced or finds nobody else out.

### After a trip
`DONE` puts what was bought in the pantry. Where an item has nothing left to buy, even for its meals, its RECIPEs' and WANTs' shares count as used up, and only the leftovers and the meals' food stay in the pantry. Any other item keeps its shares, and stays on the list. DONE never uses up a meal's shares. In a week when nobody needs to shop, send START and then DONE.

### Meals
A meal's shares are its recipe's ingredients, each scaled in its own unit and rounded down to a whole 1/6000, but never to 0. They count toward the list as a RECIPE's do, and SHOW gives one as `MEAL monday: 4.5 each egg`. A meal is `ready` if the pantry alone covers it, whatever else needs the same food.

`COOKED` takes the shares out of the pantry, by each item's present conversion. If the pantry has too little, it goes to 0, since you made do. But if that line has a check-off from this trip, the reply names the items, as in `ERR in_cart beef, onion`, and DONE has to come first. Otherwise, while anyone else is out, a meal that isn't `ready` gets their names, as in `ERR still_out ann`, since they may have bought what it lacks. COOKED never begins or ends a trip.

### Renaming
A renamed item keeps its shares, pantry, check-offs and settings, and its place in each saved recipe. Recipes and meals keep their own names. A name is in use if SHOW has a line for it, or a saved recipe has it as an ingredient. `RENAME` gets `ERR missing` if the old name isn't in use, and otherwise `ERR name_in_use` if the new one is. It has no id.

**Names hold still for a shopper who's out.** While anyone is, a RENAME that would otherwise be accepted gets all their names, the sender's too, as in `ERR still_out ann, bob`. A check-off from someone who's out is for the name that it gives, and never follows an old name. So a phone should have the current list before it leaves.

The old name is free for another item at once. But the phone of someone who isn't out may still show it, so their check-off of the old name counts for the renamed item, until another item takes that name or a trip ends with nobody else out. Any request that gives the old name a line in SHOW takes it, even a late WANT or AISLE from that same phone. A SAVE doesn't. So **an old name from someone who isn't out is a guess,** and they may have meant the other item. A phone resends a check-off just as it first sent it, with the old name.

## What's proved
The compiler proves these for every request, from when it has been parsed to the text of the list. It takes the store and the token check on trust, and the proofs are about calls that don't crash. NOTES.md has the rules behind them, and `stet prove --list-claims` prints the exact claims.

- **The list has enough, and no more.** Each line covers what's needed after the pantry and the carts, and one package fewer wouldn't do. Weights, volumes and counts are only added together by the item's own conversion.
- **The list is whole and in order.** It has each line and notice that's due, once, and no others. The BUY lines and the notices are each in aisle order.
- **A check-off covers only its own amount,** so a later increase stays on the list, less what the last package has to spare. It stays in the cart until its shopper undoes it or the trip ends.
- **A GOT, START, BACK, DONE or COOKED counts once for its id.** Sent again, it changes nothing.
- **Doubles and extras are listed.** If two people have check-offs on the same line, and a check-off or a whole package could go back, a DOUBLE names them both. Returning its amount leaves enough. During a trip, what's left of a checked-off line is an EXTRA, and so are any packages beyond those that would have done at the start.
- **Adding or removing a recipe, a meal or a WANT changes just its own shares.** Changing the book changes nothing that's planned.
- **DONE never changes what's left to buy,** or takes food that the meals need. With no trip under way, it only uses up its id. While you're out, nobody else can end the trip without FORCE.
- **COOKED takes just its meal's food from the pantry,** and never leaves more to buy. While you're out, nobody else can cook a meal that the pantry doesn't cover.
- **RENAME moves all that an item has,** changes no other, and never takes a name that has shares, check-offs or a place in the book. While you're out, it's refused, and your check-offs count for the names that you give.
- **Nothing is read or changed without a token,** and each change is made as that token's owner.

What's proved of a check-off holds for the trip in which it arrives, and for the item that its name then leads to. If it's very late, those may not be the ones that its shopper meant, as "Out of signal" and "Renaming" warn.

## What's only tested
- Reading a request, and each unit's size and measure.
- Which reason an `ERR` gives, and that a refused request changes nothing and leaves its id free.
- That the limits in NOTES.md are kept exactly, such as that a 201st meal is refused, or that a recipe is accepted close to the limit of items.
- Multiplying packages out, as from 2 x 400 g to 800 g, how numbers and the rest of each line are written, and the order of names within an aisle.
- The replies to RECIPES, PANTRY, SHOW, BOOK and MEALS.
- That RENAME doesn't take a name that has only a pantry or settings, and that "in use" matches what SHOW gives.
- That every phone is sent the latest list, and that the phone that ends a trip is sent that trip's last one.
- That a confirmed change survives a crash, and that an earlier build's data opens.

src/model.tests compares the replies, the list, the pantry and MEALS with a plain model in exact fractions. src/dead_spots.tests draws lost replies, late reports and renames, and src/main.tests simulates strangers, races and failures. test/run.py and slow/largest.sh run the built server up to its limits, and test/readme.py types this page's examples into it. To run the proofs and the tests, apart from the one in slow/, use `stet prove` and `stet test --scripts`.
