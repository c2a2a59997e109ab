# Notes

README.md explains the words that are used here, such as *piece*, *catch* and *short*.

## Open questions

None.

## Rules that must always hold

Who may see and do what:
- A visitor sees the stall's details, the fish and their prices, and nothing else.
- A customer places, changes and withdraws their own orders, and sees nobody else's. An offer may tell them how much of a fish is left, and nothing else of others' orders.
- A fishmonger lists fish, posts prices, sets the catch, cuts and hands over, and can invite or disable customers. They can't place an order, or change anyone's.
- An owner is a fishmonger who also gives out roles. They see no more of the orders than any fishmonger.
- Only fishmongers and owners see the catch, and the figures on People. Nobody is emailed, charged, disabled or moved in a queue because of those figures.

Secrets:
- The fishmonger learns nothing of a fish's orders, not even whether there are any, until its price is posted.
- Nobody but the customer is ever shown their limit, or that their order dropped, even after the price is posted. A shrunken weight can still hint at what they meant to spend.
- Nobody is shown their place in the queue, and the fishmonger isn't shown whose orders are short or part filled.
- My ticket is mine alone, whether I joined or was invited. It never changes, and says nothing of what anyone has ordered.

Fish and prices:
- A price is posted or lowered only on the fish's market day.
- A posted price is never raised or taken back, and the same fish can't be listed again for that day.
- A fish keeps the name and the day that it was ordered under.
- Only a fish with no price can be called off. It's never reopened or given a price, and listing it again brings back no order.
- Once the stall has posted its first price, the time zone only changes when every listed fish's day is over in both zones. Even before then, changing it never ends or reopens the day of a fish that's waiting for a price.

Orders:
- No order is placed, changed or withdrawn once its fish has a price, is called off, or its day has passed.
- My order keeps its place in the queue unless I raise its weight, or withdraw it and order again. Either sends it to the back.
- At or under my limit, my order stands at its whole weight, and I pay the posted price and not my limit. Over my limit, it's canceled or shrunk, whichever I chose.
- A shrunken order stands at the most whole ounces that my original weight at my limit pays for. If that's none, it drops.
- I never get more than I ordered, and never pay more than my original weight at my limit.

Pieces and the catch:
- Posting a price serves the orders that stand from the front of the queue. Each gets its piece if that fits in what earlier orders left. Otherwise it's short, and has no piece and nothing to pay unless it takes an offer.
- A fish's pieces never weigh more than its catch, even when people act at once. That includes those that are collected or ran out, and what's *left* is the catch less all of them.
- The catch is given with the price, and after that only changes on market day.
- Once I've been told what I'm getting, only I can change its weight. A lower price or a new catch doesn't, and the fishmonger can only say that they ran out.
- The cutting list has every piece once, and nothing else, with its customer, ticket, weight and cost. So does its print, however many there are, and whether the button or the browser prints it.

Paying:
- I pay the price that's posted when I collect, and I'm not charged twice. A piece that ran out costs nothing, and one that I've paid for can't run out unless the payment is undone first.
- A payment is recorded once, and only if the waiting pieces, their weights and the total are as they were on the screen when "Hand over" was pressed. If they are, it's recorded. Marking a piece cut, or undoing that, never stops a payment or its Undo.
- Only my latest payment for a market can be undone, and only on the day that it was recorded. "Ran out" can only be undone on market day. After that, I never owe for that fish again.
- What I've *missed* is just what the counter would ask me for, over all the market days that are over. So it never includes a piece that I've paid for, or that ran out.

## Other rules that a user would notice

The board:
- Friday is suggested, but fish can be listed for any day in the next eight weeks.
- Fish are the same kind if their names differ only in capitals, invisible characters, spaces at either end or the width of a gap between words. So "SWORD  FISH" is "Sword fish", but "Swordfish" isn't. Each fish shows its kind's last four prices.
- A price is from $0.01 to $999.99 a pound, and a catch from 1 oz to 9,999 lb. A customer has one order for each fish, of 1 oz to 50 lb.
- A day begins and ends at midnight in the stall's time zone. A payment's day ends by the zone that the stall had when it was recorded.

Short orders and offers:
- The queue is the order in which the server saved the orders, so there are no ties. Orders from before there was a queue come first, lowest ticket first. The order form says what loses a place.
- An order is short by what it stood to get at the first price, less its piece, if that's more than nothing. So a dropped order is never short. With no piece, its receipt and its email say "Sold out before your turn".
- For each fish with a catch, the cutting list gives the catch, what's left, and how many orders are short and by how much in all. The catch can be changed there, to blank or to any weight that covers its pieces.
- Anyone who would get more at the current price than they have is offered it, whether they were short, shrunk or dropped, until their piece is cut or the day ends. If the extra doesn't fit, they're offered what they have plus all that's left, if at least 4 oz is left.
- An offer holds no fish, and says so if there's a catch. The first to accept gets it, and one that has changed or gone is refused with the reason. It only says that the price has come down if it has.
- A piece is *part filled* if the last offer that its customer accepted was cut down to what was left. It then says "Part filled" and not "Shrunk". The receipt of a short or part-filled order never blames the price.
- Older releases didn't record that. A piece from one is part filled if its order is still short, or if no price would give the order that weight.

The cutting list and the counter:
- The cutting list has each fish's heaviest pieces first, and opens at the latest market day that has come.
- Handing over covers all that's waiting for a customer from that market day, and still works on a later day.
- The question "Take … from …" stays up until it's answered, whatever other devices do. If that payment isn't recorded, a notice says whose it was and why, until it's dismissed or they pay again.
- "Mark cut" can be undone while the piece is waiting. An Undo that's too late isn't offered. One from a screen that's behind is refused with the reason, as is one for a customer whose payments have changed since it was pressed.
- "Ran out" can still be said after market day, once a question has said that it's final. If the day ends while the usual question is up, the fishmonger has to press again.
- A long name wraps, and pushes no column out of the cutting list, Pickups or People, on screen or in print. A run of letters that a browser can't break is cut off.

What a customer is told:
- They're emailed when one of their fish is priced, called off or runs out, when a lower price leaves them with an offer, when a new catch creates or enlarges their offer, or when their payment is undone. Changes within five minutes of each other go in one email. That wait logs no warning, and mail that can't be sent does.
- Their board and their email *leave out* a called-off order while they have one for the same kind and day that isn't called off. Otherwise they tell of it once for each kind and day, by the name of the last one ordered, and the board does until that day is over. The receipt has every order.

People:
- A ticket has four digits, from 1000, and more only when those have run out. Withdrawing an invitation frees its number.
- Accounts from before tickets were saved keep the numbers that they were shown. If several shared one, one of them keeps it, and a customer comes before a fishmonger or someone who's only invited. The others get new ones at the first start, and aren't emailed about it.
- A customer who's made a fishmonger keeps their orders, and can still withdraw one or take an offer on it.
- A customer who's disabled keeps their orders and their place in the queue, and isn't emailed. Their rows on the cutting list and at the counter say "Account disabled", on screen and in print.
- People gives three figures for every account, over all markets. Orders is how many pieces they've had, whatever became of them, so an order with no piece isn't counted. Latest is the last market day of those. Missed is how many they've missed and what those come to, and it sorts by the money, with a dash lowest.
