# Notes

## Open questions

None.

## Rules that must always hold

Who may see and do what:
- A visitor sees the stall's details, the fish and their prices, and nothing else.
- A customer places, changes and withdraws their own orders, and sees nobody else's. An offer may tell them how much of a fish is left, and nothing else of others' orders.
- A fishmonger lists fish, posts prices, sets the catch, cuts and hands over, and can invite or disable customers. They can't place an order, or change anyone's.
- An owner is a fishmonger who also gives out roles. They see no more of the orders than any fishmonger.
- Only fishmongers and owners see the Orders, Latest and Missed figures on People. Nobody is emailed, charged, disabled or moved in a queue because of them.

Secrets:
- The fishmonger learns nothing of a fish's orders, not even whether there are any, until its price is posted.
- Nobody but the customer is ever shown their limit, or that their order dropped, even after the price is posted. A shrunken weight can still hint at what they meant to spend.
- Nobody is shown their place in the queue, and the fishmonger isn't shown whose orders are short or part filled.

Tickets:
- My ticket is mine alone, whether I joined or was invited. It never changes, and says nothing of what anyone has ordered.

Prices:
- A price is posted or lowered only on the fish's market day.
- A posted price is never raised or taken back, and the same fish can't be listed again for that day.
- A fish keeps the name and the day that it was ordered under.
- A fish that's called off is never reopened or given a price.
- Once the stall has posted its first price, the time zone only changes when every listed fish's day is over in both zones. Even before then, changing it never ends or reopens the day of a fish that's waiting for a price.

The catch:
- A fish's pieces never weigh more than its catch, even when people act at once. That includes those that are collected or ran out, and what's *left* is the catch less all of them.
- The catch is given with the price, and after that only changes on market day. That changes no piece.
- Posting serves the orders that stand in the order that they were placed, each at its whole or shrunken weight. It never leaves mine short if it fits in what earlier orders left. One that doesn't fit is *short*, gets no piece and costs nothing.
- My order keeps its place unless I raise its weight, or withdraw it and order again. Either sends it to the back.

Orders:
- No order is placed, changed or withdrawn once its fish has a price, is called off, or its day has passed.
- At or under my limit, I get the whole weight unless my order is short, and pay the posted price and not my limit.
- Over my limit, my order is canceled or shrunk, whichever I chose.
- A shrunken order is the most whole ounces that my original weight at my limit pays for. If that's none, it drops. If it's short, it gets less.
- I never get more than I ordered, and never pay more than my original weight at my limit.
- Every order that stands is on the cutting list, unless it's short and has no piece. Nothing else is.
- The printed cutting list has every piece once, with its customer, ticket, weight and cost, however many there are, and whether the button or the browser prints it.
- Once I've been told what I'm getting, only I can change its weight. The fishmonger can only say that they ran out.
- I pay the price that's posted when I collect, and I'm not charged twice. A piece that I've paid for can't be marked as run out, unless the payment is undone first.
- A payment is recorded once, and only if the waiting pieces, their weights and the total are as they were on the screen when "Hand over" was pressed. If they are, it's recorded. Marking a piece cut, or undoing that, never stops a payment or its Undo.
- Once the day on which I paid is over, I never owe for that fish again. Nor do I for a piece that ran out, once its market day is over.

Missed pieces:
- A piece is never held against me before its market day is over, or once I've paid for it or it has run out.
- What I've missed is just what the counter would ask me for, over all the market days that are over.

## Other rules that a user would notice

- Friday is suggested, but fish can be listed for any day in the next eight weeks.
- Prices are in dollars a pound, from $0.01 to $999.99. Each piece's cost is rounded down to the cent.
- A customer has one order for each fish, of 1 oz to 50 lb.
- The cutting list has each fish's heaviest pieces first, and opens at the latest market day that has come.
- A long name wraps, and pushes no column out of the cutting list, Pickups or People, on screen or in print. A run of letters that a browser can't break is cut off.
- A fishmonger can mark a piece as cut, and undo that.
- A piece that ran out costs nothing. That can only be undone on its market day. It can still be said on a later day, after a question that says that it's final. If the day ends while the usual question is up, they have to press again.
- Each account has a ticket number, to tell apart two customers with the same name. It has four digits, from 1000, and more only when those have run out. Withdrawing an invitation frees its number.
- Accounts from before tickets were saved keep the numbers that they were shown. If several shared one, one of them keeps it, and a customer comes before staff or someone who's only invited. The others get new ones at the first start, and aren't emailed about it.
- Money changes hands at the stall, and the app only records it. Handing over covers all that's waiting for a customer from that market day, and still works on a later day. The latest one can be undone, on the day that it was recorded.
- The question "Take … from …" stays up until it's answered, whatever other devices do. If that payment isn't recorded, a notice says whose it was and why, until it's dismissed or they pay again.
- An Undo that's too late isn't offered. One from a screen that's behind is refused with the reason, as is one for a customer whose payments have changed since it was pressed.
- Weights are settled by the first price. A lower one only makes them cheaper.
- A catch is from 1 oz to 9,999 lb. Blank means enough for everyone, as it does in older data. Only fishmongers are shown it, and they change it on the cutting list, to blank or to any weight that covers its pieces.
- Orders from before there was a queue come first, lowest ticket first. Any others are in the order that the server saved them, so they never tie. The order form says what loses a place.
- A short order with no piece says "Sold out before your turn", and so does its email. While an order is short, its receipt never blames the price. If the last offer that a customer accepted was cut down to what was left, their piece says "Part filled" and not "Shrunk", and doesn't blame the price. A later price or catch doesn't change that.
- Anyone who would get more at the current price than they have is offered it, whether they were short, shrunk or dropped, until their piece is cut or the day ends. If the extra doesn't fit, they're offered what they have plus all that's left, if at least 4 oz is left. Taking that doesn't rule out a later offer.
- An offer holds no fish, and says so if there's a catch. The first to accept gets it, and one that has changed or gone is refused with the reason. It only says that the price has come down if it has.
- For each fish with a catch, the cutting list gives the catch, what's left, and how many orders are short and by how much in all, on screen and in print. An order is short by what it stood to get at the first price, less its piece, if that's more than nothing. So a dropped order never counts, and a lower price changes none of these.
- A fish with no price can be called off, for good. Its orders lapse unseen, as they do if its day ends with no price, and listing it again doesn't bring them back.
- A customer's board and email leave out a called-off order while they have one for the same kind and day that isn't called off. Otherwise they tell of it once for each kind and day, by the name of the last one ordered. The receipt keeps every order.
- Fish are the same kind if their names differ only in capitals, spacing or invisible characters. Each shows its kind's last four prices.
- A day begins and ends at midnight in the stall's time zone, which is New York's until a fishmonger changes it. A payment's day ends by the zone that the stall had when it was recorded.
- A customer is emailed when one of their fish is priced, called off or runs out, when a lower price leaves them with an offer, when a new catch creates or enlarges their offer, or when their payment is undone. Changes within five minutes of each other go in one email. That wait logs no warning, and mail that can't be sent does.
- Making a customer a fishmonger leaves their orders in place. They can still withdraw those, or take up an offer on one.
- Disabling a customer leaves their orders in place too, and their place in the queue, and they aren't emailed. While they're disabled, each of their rows on the cutting list and at the counter says "Account disabled", on screen and in print. The weights, the totals and the buttons are the same as anyone's.
- People gives every account's Orders, Latest and Missed, over all markets, even if it's staff's, disabled or only invited. Orders is how many pieces they've had on the cutting list, whatever became of them, and Latest is the last market day of those. An order with no piece isn't counted: one that has no price yet, was withdrawn or called off, lapsed, dropped or was sold out. One that takes up an offer counts from then on.
- Missed is how many pieces are still waiting from days that are over, cut or not, and what they come to. It sorts by the money, and a dash sorts lowest, even below "1 for $0.00". The search on People doesn't look at those three columns.
