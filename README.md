# Fish at Market Price

This web app takes preorders for a fish stall before the day's prices are known. A customer orders a weight, names the most they would pay a pound, and chooses whether a higher price should cancel the order or shrink it to the same spend. The fishmonger posts each price without having seen any orders, and can't raise it afterward. The app then gives the fishmonger a cutting list, and tells each customer what they are getting and what they will pay.

## Try it

You need Stet, and Node 22.15 or later. Start the server:

    ADMIN_EMAIL=you@example.com ADMIN_PASSWORD=choose-one stet run --watch

1. Open http://127.0.0.1:8081, and sign in with that address and password. You are now the stall's owner.
2. Press **List a fish**, and call it Cod. Set **Market day** to today's date in New York, which is the stall's time zone until you change it. Press **Add to the board**.
3. Open the same address in a private window, press **Create an account**, and join as Ann. The server prints her code in your terminal, in place of mailing it.
4. As Ann, press **Order**. Ask for 2 pounds, with $20 as the most you would pay. Choose **Shrink it to the same spend**, and press **Place order**.
5. As the owner, press **Post the price**. Enter $25, with a catch of 3 pounds, and press **Post at $25.00/lb**.
6. Open **Cutting list**. Ann was ready to spend $40, which at this price pays for 25 whole ounces. So under Cod it has these figures, and a row for Ann with 1 lb 9 oz and $39.06.

       1 lb 9 oz in 1 piece, at $25.00/lb
       1 lb 7 oz is left of the 3 lb catch. No order is short.

Ann's page now says "1 lb 9 oz for $39.06" and "Shrunk".

## Running a market

Anyone can join as a *customer*. A *fishmonger* runs the stall, and an *owner* is a fishmonger who can also give out roles, under People.

**During the week,** list the fish that you expect. Their orders stay sealed from you. If a fish doesn't come in, call it off.

**On market day,** post each price. An order that the price suits *stands*, and the fish that it gets is its *piece*. One that is canceled by the price has *dropped*. If you may not have enough, give the *catch* too, which is the weight that you have for orders. It is shared out first come, first served, and an order that it doesn't cover is *short*. If there is some fish left, or you lower the price or raise the catch, customers who would get more are sent an *offer*.

**On the cutting list,** which you can print, mark each piece as *cut*, or say that you ran out.

**At the counter,** open Pickups and find the customer by their name or their *ticket* number. Hand over their pieces, and take their money. The app only records the payment. People then shows who your regulars are, and who has left fish uncollected.

[NOTES.md](NOTES.md) has the exact rules.

## Known gaps

- An offer can be taken after the cutting list is printed, so the paper can go out of date.
- "Ran out" neither stops offers nor frees fish for anyone else.
- A disabled customer keeps their place in the queue, and can miss a piece that they were never told of.
- A tiny catch shows the fishmonger the demand, and commits them to no sale.
- Past prices and receipts show no year.

## What is proved

The proofs are about what the server works out, saves and answers.

- **Orders stay sealed** (src/seal.stet). The fishmonger's lists show nothing of a fish's orders until it has a price. After that they show its pieces and, if it has a catch, how many orders are short and by how much in all. An order that drops looks like no order. A customer learns nothing of other people's orders, except whether their own fitted and how much of the catch is left.
- **Nobody gets or pays more than they agreed to** (share/terms.stet). An order stands at its whole weight if the price is within its limit, and otherwise drops or shrinks as its customer chose. A piece costs its weight times the price, rounded down to the cent, which is never more than the original weight at the limit.
- **A catch is shared out in turn** (src/queue.stet). Each order that stands gets its piece if that fits in what the earlier ones left. No change leaves a fish's pieces weighing more than its catch.
- **Every change keeps the rules in src/state.stet.** For instance, a posted price is never raised, and only its customer changes an order, while its fish is still open. A piece is paid for once, at the posted price. Each account keeps a ticket of its own.
- **Valid changes are accepted.** That is proved of placing and withdrawing an order, posting and lowering a price, and changing a catch.
- **People's figures add up each person's pieces** (src/histories.stet).

The compiler also checks that only src/access.stet and the rules can look inside an order, and that an email can only ask what weight it gets at the posted price.

The proofs don't cover these:

- Whoever runs the server can read its data, its log and its mail.
- The seal's proofs leave out the calls for accounts, the emails, panics and the connection that keeps a page up to date. With a catch, the proof about a dropped order assumes that no two orders tie in the queue.
- Timing and the size of a page give something away. Lowering a price, changing a catch or calling a fish off takes longer with more orders, and someone who watches a customer's network can test guesses at their limit.
- A total can hint at an order, as when just one is short. A customer who takes an offer shows that they had an order.
- A fishmonger can list a fish again under another name, at a higher price. They also choose the time zone, and until the stall's first price that can move a market by up to about a day.
- The rules are about changes, so they say little of rows that an older release saved. Stet's store and its sign-in are taken on trust.

## What is only tested

- All that the screens, the printed lists and the emails say is only tested, and so is who gets an email. Printing is only tried in Chromium.
- So is finding who gets an offer, counting the short orders, and choosing the pieces that each receipt and pickup adds up. Generated markets are compared with a plain model after every step (src/model/).
- So is that taking an offer, cutting, handing over and undoing are accepted when they should be, and change the right pieces.
- So are who may read each list, which names are one kind of fish, the date in a time zone, and that a customer always hears of one order for a fish that was called off.
- So are older data, screens that are out of date, people acting at once, lost replies and crashes.

A few things are only checked as the server runs. It refuses a change in which a customer names someone else or orders as them, two accounts have one ticket, or a fish is posted that already has pieces.

To check it all, run `stet prove --thorough` and `stet test --thorough --scripts`, which needs Chromium. slow/print_thousands.mjs prints over 10,000 rows, and is run by hand.

## Finding your way

The server is in src/, the screens are in site/src/, and what they both use is in share/. Start with share/terms.stet, which settles an order, and src/state.stet, which has the saved data and its rules. Then read src/queue.stet, which shares out a catch, and src/outcomes.stet, which says what became of each order. Tests are filed by subject beside the code, and what they share is in src/helpers/. [AGENTS.md](AGENTS.md) says what to keep in mind when you make a change.

The page uses Stet's look, icons, dialogs, menus and data tables. A data table can't be relied on to print all its rows, so site/src/printing.stet draws them for paper. Receipts are plain lists and not data tables, since their lines are sentences with nothing to sort. Recent fish are buttons and not a combobox, so that listing one takes a single press, and the time zone, which is set once, is a plain select. Market days are links and not tabs, since there's another each week. There are no toasts, since each change shows where it was made.

## Putting it online

For a hosting service, run `stet release --verify --target x86_64-linux-gnu` and then `stet deploy docker`, which adds a Dockerfile and out/backup. Ship everything in out/, and give it these settings. `stet doc DEPLOY BACKUPS` has the rest.
- HOST=0.0.0.0 serves other machines, and PORT is 8080 by default. HOSTS lists the names that people call it by, separated by commas, such as notes.example.com or a router's nas.lan or nas.fritz.box. The server refuses any other, apart from an address or a local name such as localhost.
- STET_BEHIND_PROXY=https says that a proxy in front of it handles TLS. With no proxy, as on a local network, set it to `none`. Passwords and cookies then travel unencrypted.
- DATA is the folder that it saves in, which has to be on a disk that lasts. After the first start, set DATA_THERE=1, so that it won't start empty if that disk is missing. Back it up with `out/backup --from FOLDER --to NEW_FOLDER`, and never with cp. Do that before an upgrade, since an older release may not open what a newer one has saved.
- ADMIN_EMAIL and ADMIN_PASSWORD add an owner. Use an address that's yours, since its mail can reset the password. If no owner can sign in, a new address adds another.
- SMTP is the mail relay's HOST:PORT, and SMTP_LOGIN is user:password@HOST if it needs a login. MAIL_FROM is the sender's address, and SITE_URL is where a mail's links lead.
