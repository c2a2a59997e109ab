# Notes

## Open questions

The brief is silent on these. Each says what the app does until the owner decides otherwise.

1. **Should lowering a price bring dropped orders back?** Not by itself. Otherwise a fishmonger could post a high price and walk it down to find everyone's limit, and someone who was told "dropped" could owe money after all. So weights are settled by the first price, a lower one only makes them cheaper, and each customer who would now get more is offered that.
2. **Does the fishmonger see limits once the price is posted?** No, and not dropped orders either, since this week's limits would give away next week's. They see who gets how much. A shrunken weight can still hint at what someone meant to spend.
3. **Is it always Friday?** Friday is suggested, but fish can be listed for any day in the next eight weeks, for holidays.
4. **What if there isn't enough fish?** The fishmonger chooses which orders go unfilled. The app doesn't ration.
5. **May the time zone change while fish are listed?** Only until the stall posts its first price, so that one that was left on New York's time can correct that on its first morning. After that it only changes between markets. So a fishmonger can still start the very first market up to about a day early, or choose a false zone before listing anything, and customers aren't shown the zone. The alternative is for whoever runs the server to set it.
6. **Should the seal hold against a fishmonger with a stopwatch, or one who can watch a customer's network?** It doesn't. Lowering a price takes longer for each dropped order whose limit it has reached, so walking it down after the market can show where limits cluster, though not whose they are. Calling a fish off takes longer the more orders it had. And a customer's page is compressed, so its size shows whether a fish's note matches their limit. Closing these would mean finding whom to email in a later job, and sending pages uncompressed.
7. **May a fishmonger run out of a fish, and then list it under another name at a higher price?** Yes, since the app can't tell "Fresh cod" from a new fish. Nobody's order carries over, but the fishmonger has seen the demand. The alternative is to list nothing more for a day once its first price is up, which also shuts out a late catch.
8. **How long can "ran out" or a payment be undone?** Forever. So someone who was told "nothing to pay" or "paid" can be shown as owing weeks later, and undoing a payment sends no email. The alternative is to allow it only on the same day.
9. **Should disabling a customer cancel their orders?** It doesn't. Their fish goes on the cutting list, though they can no longer withdraw it and aren't emailed.
10. **Must tickets be unique?** They aren't, though a customer is told that their ticket is enough. Among 100 customers there's about a 40% chance that two share one, and the counter then finds both. Unique ones would have to be saved, and a few would change.

## Rules that must always hold

Who may see and do what:
- A visitor sees the stall's details, the fish and their prices, and nothing else.
- A customer places, changes and withdraws their own orders, and sees nobody else's.
- A fishmonger lists fish, posts prices, cuts and hands over, and can invite or disable customers. They can't place an order, or change anyone's.
- An owner is a fishmonger who also gives out roles. They see no more of the orders than any fishmonger.

Secrets:
- The fishmonger learns nothing of a fish's orders, not even whether there are any, until its price is posted.
- Nobody but the customer is ever shown their limit.

Prices:
- A price is posted or lowered only on the fish's market day.
- A posted price is never raised or taken back, and the same fish can't be listed again for that day.
- A fish keeps the name and the day that it was ordered under.
- A fish that's called off is never reopened or given a price.
- Once the stall has posted its first price, the time zone only changes when every listed fish's day is over in both zones. Even before then, changing it never ends or reopens the day of a fish that's waiting for a price.

Orders:
- No order is placed, changed or withdrawn once its fish has a price, is called off, or its day has passed.
- At or under my limit, I get the whole weight, and pay the posted price and not my limit.
- Over my limit, my order is canceled or shrunk, whichever I chose.
- A shrunken order is the most whole ounces that my original weight at my limit pays for. If that's none, it drops.
- I never get more than I ordered, and never pay more than my original weight at my limit.
- Every order that stands is on the cutting list, and nothing else is.
- Once I've been told what I'm getting, only I can change its weight. The fishmonger can only say that they ran out.
- I pay the price that's posted when I collect, and I'm not charged twice. A piece that I've paid for can't be marked as run out, unless the payment is undone first.

## Other rules that a user would notice

- Prices are in dollars a pound, from $0.01 to $999.99. Each piece's cost is rounded down to the cent.
- A customer has one order for each fish, of 1 oz to 50 lb.
- The cutting list has each fish's heaviest pieces first, and opens at the latest market day that has come.
- A fishmonger can mark a piece as cut, or say that they ran out, and can undo either. A piece that ran out costs nothing.
- Each customer has a four-digit ticket number, to tell apart two with the same name.
- Money changes hands at the stall, and the app only records it. Handing over covers all that's waiting for a customer from that market day, and still works on a later day. The latest one can be undone.
- The offer of more fish after a price is lowered lasts until the piece is cut or the day ends.
- A fish with no price can be called off, for good. Its orders lapse unseen, as they do if its day ends with no price, and listing it again doesn't bring them back.
- Fish are the same kind if their names differ only in capitals, spacing or invisible characters. Each shows its kind's last four prices.
- A day begins and ends at midnight in the stall's time zone, which is New York's until a fishmonger changes it.
- A customer is emailed when one of their fish is priced, called off or runs out, or when they're offered more. Changes within five minutes of each other go in one email.
- Making a customer a fishmonger leaves their orders in place. They can still withdraw those, or take up an offer on one.
