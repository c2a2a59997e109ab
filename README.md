# Fish at Market Price

Preorders for a fish stall. The fishmonger lists what's expected on Friday. Customers order a weight, name the most they'd pay a pound, and choose whether a higher price cancels the order or shrinks it. On the day, the fishmonger posts each price without having seen any orders, and gets a cutting list and a list of pickups. If they give the catch too, it's shared out first come, first served, and what's left is offered to those who would get more. Each customer gets a receipt and an email that say what they're getting and what they'll pay. People shows the fishmonger who the regulars are, and who has left fish uncollected.

    ADMIN_EMAIL=you@example.com ADMIN_PASSWORD=choose-one stet run --watch

Open http://127.0.0.1:8081, and sign in with those to be the stall's owner. Anyone else can join as a customer, with a code that `stet run` prints in place of mailing it. To try a whole market at once, list a fish for today. Owners give out roles under People, and can demote or disable each other. Running and testing need Node 22.15 or later, and the tests need Chromium.

[NOTES.md](NOTES.md) has the rules, and the choices that the brief left open.

## What's proved

A *piece* is the fish that an order gets, which is a line on the cutting list. An order is *short* if the price suits it but the catch doesn't cover it. The proofs are about what the server works out, saves and answers. **What the screens, the printed cutting list and the emails make of that is only tested.** [REVIEWS.md](REVIEWS.md) has some gaps that the owner has chosen to keep.

Orders stay sealed (src/seal.stet):
- The board, the fishmonger's lists and the figures on People show nothing of the orders but their pieces, and a fish has no pieces until it has a price. The one exception is for a fish with a catch, where the cutting list says how many orders are short, and by how much in all. It doesn't say whose, or whose piece is part filled.
- Whether a price is accepted doesn't depend on the orders. Posting it reveals only who gets what weight of that fish, and those two totals. An order that drops looks like no order.
- The fishmonger learns no more by listing a fish, changing its note, calling it off, lowering its price, changing its catch, cutting, handing over or changing the stall.
- Placing, changing or withdrawing an order changes nothing but the orders and the places in the queue, which are sealed too.
- A customer learns nothing of anyone else's orders, except whether their own fitted in the catch, and how much of that is left.

The compiler also checks that only two functions in src/access.stet, and the rules, can look inside a saved order.

Weights and money, for every weight and price (share/, src/pieces.stet and src/offers.stet):
- If the price is at or under an order's limit, the order stands to get its whole weight. If it's over, the order is canceled, or shrunk to the most whole ounces that its original weight at its limit pays for.
- A piece costs its weight times the price, rounded down to the cent. That's never more than the original weight at the limit, even after the price is lowered. A piece that's paid for keeps the price that was paid.
- An offer is for all that the customer would now get, if the extra fits in the catch. If not, it's for what they have plus all that's left, as long as 4 oz is left. Finding who would get more is only tested.
- What's left to pay is the sum of the pieces that are waiting, and what's paid is the sum of those collected. That the receipt, the counter and the email each add up the right pieces is only tested.

A fish that's called off and listed again (src/call_offs.stet):
- Of a customer's orders, one is only picked to be left out if it's called off, and they have another for the same kind and day. If a called-off one is kept, all those others are left out. It's only tested that they're never all left out, and that the board and the email follow this.

The figures on People, for any saved data (src/histories.stet):
- A person's Orders is the number of their pieces, whatever became of them, and Latest is the last market day of those. An order that got no piece isn't counted.
- Missed is the number of their pieces that are still waiting from days that are over, and what those cost at the posted price. So someone whose pieces are all paid for, run out or not yet late has missed nothing. That the counter asks for the same sum is only tested.

Every change that the server can make keeps these rules (src/state.stet, which also checks each change as it's saved):
- Each new account gets a ticket that isn't already someone's, and keeps it. The number that's picked has four digits if any is free, but that new accounts are given that number is only tested.
- A posted price is never raised or taken back, and a fish never changes its name or its day.
- A kind of fish is never listed twice for one day, unless the first was called off. Telling which names are one kind is only tested.
- A fish that's called off is never reopened or given a price.
- Only a fishmonger changes the board, or marks a piece as cut, collected or run out.
- Only its customer changes an order, and not once its fish has a price, is called off, or its day is over. A fishmonger can't place or change one, though they can withdraw one from before they had that role.
- A price is only set on market day. So is a catch, and only for a fish that has a price.
- Changing the time zone never ends or reopens the day of a fish that's waiting for a price. Once any price has been posted, the zone only changes when every fish's day is over, or it's called off.
- A new or heavier order goes behind all the others for its fish. No other change moves an order, and a withdrawn one loses its place.
- Posting a price gives every order that stands a piece of the right weight, unless it doesn't fit in what's left. Only such an order is recorded as short.
- After that, only the customer can change a piece's weight. They can take all that their order gets at the current price, or else all that's left, if that's 4 oz or more.
- A piece is recorded as part filled when its customer takes less than their order gets at the current price. That record goes when they take all that it gets, and nothing else changes it.
- No change to a catch or to a weight leaves a fish's pieces weighing more than its catch.
- A payment is only recorded for a piece that's due, and at the price that's posted then. A piece that's paid for can't run out or change at all, unless the payment is undone first.
- A payment is only undone on the day that's saved with it, and no new time zone moves that day. That the right day is saved is only tested.
- A piece that ran out only changes on its market day.

A server that refused everything would keep those rules, so it's also proved that:
- A customer's valid order for an open fish is saved as they sent it, and can be withdrawn, unless their screen is out of date.
- On market day, a first price and its catch are saved as they were sent, unless the fish is called off. The catch has to be blank, or from 1 oz to 9,999 lb. A lower price is saved too.
- Posting serves the orders that stand from the front of the queue. Each gets its piece if it fits in what the earlier ones left, and otherwise gets none. Orders from before there was a queue come first, lowest ticket first.
- On market day, a new catch that's blank or covers the pieces is saved, unless the screen is out of date. It changes no piece.

That taking an offer, cutting, handing over and undoing are accepted, and change the right pieces, is only tested.

## Where the proofs stop

- **Market day is whichever day it is in the stall's time zone, and a fishmonger chooses that.** Nothing checks that it's where the stall is, and customers aren't shown it. Until the stall's first price, they can also move it with fish on the board, and so start that market up to about a day early, or make it last longer. Working out the date in a zone is only tested.
- **The seal's proofs cover the exports that they name,** which is all but those for accounts, and a test fails if another is added. They say nothing of timing, the size of a page, panics, the emails or the connection that keeps a page up to date. With a catch, the proof that a dropped order looks like none assumes that no two orders tie in the queue. A customer who takes up an offer shows that they had an order. Whoever runs the server can read its data, its log and its mail, so the seal only holds against a fishmonger who can't.
- **Timing and the size of a page are outside the seal, and do give something away.** Lowering a price takes longer for each dropped order whose limit it has reached, which can show where limits cluster, though not whose they are. Calling a fish off or changing its catch takes longer the more orders it had, dropped ones included. And a customer's page is compressed, so someone who watches their network can tell whether a fish's note matches their limit.
- **Totals can hint at an order.** If just one is short, the total is the weight that it stood to get, and its customer's name appears if they take an offer.
- **A fishmonger can run out of a fish, and list it under another name at a higher price,** since the app can't tell "Fresh cod" from a new fish. Nobody's order carries over, but the fishmonger has seen the demand.
- **The rules are about changes,** and not about rows that another release saved. Of those, a start only checks that a fish with no price has no pieces.
- They take Stet's store on trust, and that sign-in finds the right person and role.

## Older data

Older releases didn't record that an offer was cut down to what was left. A piece from one says "Part filled" if its order is still short, or if no price at all would give the order that weight, as with part of an order that was to be canceled. Otherwise the data can't tell it from a piece that shrank at a price on the way down, so it keeps its old words: "Shrunk", and perhaps that the price was higher. Once an offer has been cut down under this release, an older one won't open the data.

## What's only checked as it runs

A change is refused if a customer would name someone else, or if two accounts would have one ticket. Posting stops if the fish somehow has pieces already, and an order isn't saved if the server would save it as someone else.

## What's only tested

- The seal through the whole server, accounts included. Scenes are played with and without a secret, as orders are changed, withdrawn, called off, left to lapse or passed by a falling price. Outsiders then try every route. Another checks that an open page is sent nothing when someone orders.
- That the receipt, the counter, the cutting list and the email agree, who is emailed, when more fish is offered and in what words, and how many orders are short and by how much. Generated markets are compared with a plain model after every step (src/model/), which also says which steps have to be accepted.
- That a payment is recorded once, and just when its pieces, weights and total are as they were at "Hand over", and that a refusal says whose and why. Generated changes are made from another device, before the press and while the question is up (src/model/).
- When a piece says "Part filled" or "Shrunk", and when its receipt blames the price.
- That the printed cutting list has every row once, and that no name pushes a column out of it, Pickups or People. The scripts in test/ press Print in Chromium and read the PDF. No other browser is tried.
- That People puts each person's figures in their row, sorts by them, and keeps up with changes and with midnight.
- That orders and prices in older data still open, with no catch, and that its pieces are counted on People.
- That accounts in older data keep their ticket numbers, and that each screen and email shows the right one.
- That the wait before an email logs no warning, and that a relay that's down does.
- Which names are the same kind of fish. Capitals, extra spaces and most invisible characters are ignored. But "Sword fish" isn't "Swordfish", and a look-alike letter from another alphabet makes a new kind too.
- Who may read each list, the figures on People, the accounts, and the screens, with the day's totals that they add up, which Undo buttons they offer, and whose rows say "Account disabled".
- Screens that are out of date, people acting at once, lost replies, crashes and restarts.

To check it all, run `stet prove --thorough` and `stet test --thorough --scripts`. slow/print_thousands.mjs prints over 10,000 rows, and is run by hand.

## Finding your way

Start with share/terms.stet, which settles an order, src/queue.stet, which shares out a catch, and src/state.stet, which has the saved data and its rules. The other files in src/ each serve one job, and have their tests beside them. The screens are in site/src/. Run `stet accept` after changing a saved type. The figures on People aren't saved: src/histories.stet adds up every piece for each read, which an open page repeats every two seconds.

The page uses Stet's look, icons, dialogs, menus and data tables. A data table can't be relied on to print all its rows, so site/src/printing.stet draws them for paper. Receipts are plain lists and not data tables, since their lines are sentences with nothing to sort. Recent fish are buttons and not a combobox, so that listing one takes a single press, and the time zone, which is set once, is a plain select. Market days are links and not tabs, since there's another each week. There are no toasts, since each change shows where it was made.

## Putting it online
Stet's pages are experimental, and `stet doc KNOWN.pages` lists their known bugs.

For a hosting service, run `stet release --verify --target x86_64-linux-gnu` and then `stet deploy docker`, which adds a Dockerfile and out/backup. Ship everything in out/, and give it these settings. `stet doc DEPLOY BACKUPS` has the rest.
- HOST=0.0.0.0 serves other machines, and PORT is 8080 by default. HOSTS lists the names that people call it by, separated by commas, such as notes.example.com or a router's nas.lan or nas.fritz.box. The server refuses any other, apart from an address or a local name such as localhost.
- STET_BEHIND_PROXY=https says that a proxy in front of it handles TLS. With no proxy, as on a local network, set it to `none`. Passwords and cookies then travel unencrypted.
- DATA is the folder that it saves in, which has to be on a disk that lasts. After the first start, set DATA_THERE=1, so that it won't start empty if that disk is missing. Back it up with `out/backup --from FOLDER --to NEW_FOLDER`, and never with cp.
- ADMIN_EMAIL and ADMIN_PASSWORD add an owner. Use an address that's yours, since its mail can reset the password. If no owner can sign in, a new address adds another.
- SMTP is the mail relay's HOST:PORT, and SMTP_LOGIN is user:password@HOST if it needs a login. MAIL_FROM is the sender's address, and SITE_URL is where a mail's links lead.
