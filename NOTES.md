# Notes

## Open questions

There are none.

## Rules that must always hold

Who may see and do what:
- A visitor sees the stall's details, the fish and their prices, and nothing else.
- A customer places, changes and withdraws their own orders, and sees nobody else's.
- A fishmonger lists fish, posts prices, cuts and hands over, and can invite or disable customers. They can't place an order, or change anyone's.
- An owner is a fishmonger who also gives out roles. They see no more of the orders than any fishmonger.

Secrets:
- The fishmonger learns nothing of a fish's orders, not even whether there are any, until its price is posted.
- Nobody but the customer is ever shown their limit, or that their order dropped, even after the price is posted. A shrunken weight can still hint at what they meant to spend.

Tickets:
- My ticket is mine alone, whether I joined or was invited. It never changes, and says nothing of what anyone has ordered.

Prices:
- A price is posted or lowered only on the fish's market day.
- A posted price is never raised or taken back, and the same fish can't be listed again for that day.
- A fish keeps the name and the day that it was ordered under.
- A fish that's called off is never reopened or given a price.
- Once the stall has posted its first price, the time zone only changes when every listed fish's day is over in both zones. Even before then, changing it never ends or reopens the day of a fish that's waiting for a price.

Orders:
- No order is placed, changed or withdrawn once its fish has a price, is called off, or its day has passed.
- At or under my limit, I get the whole weight, and pay the posted price and not my limit.
- Over my limit, my order is canceled or shrunk, whichever I chose.
- A shrunken order is the most whole ounces that my original weight at my limit pays for. If that's none, it drops.
- I never get more than I ordered, and never pay more than my original weight at my limit.
- Every order that stands is on the cutting list, and nothing else is.
- Once I've been told what I'm getting, only I can change its weight. The fishmonger can only say that they ran out.
- I pay the price that's posted when I collect, and I'm not charged twice. A piece that I've paid for can't be marked as run out, unless the payment is undone first.
- Once the day on which I paid is over, I never owe for that fish again. Nor do I for a piece that ran out, once its market day is over.

## Other rules that a user would notice

- Friday is suggested, but fish can be listed for any day in the next eight weeks.
- Prices are in dollars a pound, from $0.01 to $999.99. Each piece's cost is rounded down to the cent.
- A customer has one order for each fish, of 1 oz to 50 lb.
- The cutting list has each fish's heaviest pieces first, and opens at the latest market day that has come.
- A fishmonger can mark a piece as cut, and undo that.
- A piece that ran out costs nothing. That can only be undone on its market day. It can still be said on a later day, after a question that says that it's final. If the day ends while the usual question is up, they have to press again.
- Each account has a ticket number, to tell apart two customers with the same name. It has four digits, from 1000, and more only when those have run out. Withdrawing an invitation frees its number.
- Accounts from before tickets were saved keep the numbers that they were shown. If several shared one, one of them keeps it, and a customer comes before staff or someone who's only invited. The others get new ones at the first start, and aren't emailed about it.
- Money changes hands at the stall, and the app only records it. Handing over covers all that's waiting for a customer from that market day, and still works on a later day. The latest one can be undone, on the day that it was recorded.
- An Undo that's too late isn't offered. One from a screen that's behind is refused with the reason.
- Weights are settled by the first price. A lower one only makes them cheaper, and each customer who would now get more is offered that, until the piece is cut or the day ends.
- If there isn't enough fish, the fishmonger chooses which orders go unfilled. The app doesn't ration.
- A fish with no price can be called off, for good. Its orders lapse unseen, as they do if its day ends with no price, and listing it again doesn't bring them back.
- Fish are the same kind if their names differ only in capitals, spacing or invisible characters. Each shows its kind's last four prices.
- A day begins and ends at midnight in the stall's time zone, which is New York's until a fishmonger changes it. A payment's day ends by the zone that the stall had when it was recorded.
- A customer is emailed when one of their fish is priced, called off or runs out, when they're offered more, or when their payment is undone. Changes within five minutes of each other go in one email. That wait logs no warning, and mail that can't be sent does.
- Making a customer a fishmonger leaves their orders in place. They can still withdraw those, or take up an offer on one.
- Disabling a customer leaves their orders in place too, and they aren't emailed. While they're disabled, each of their rows on the cutting list and at the counter says "Account disabled", on screen and in print. The weights, the totals and the buttons are the same as anyone's.
