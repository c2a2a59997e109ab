# Reviews

Bugs 1 to 4 below have since been fixed, and so has the fish that was both canceled and coming. The owner has chosen to keep the other gaps.

## January 8, 2027, at 4f0a3bc

Three bugs were found. None loses saved data or charges a wrong amount.

### Bugs, worst first

**1. The Print button leaves most of a big fish's pieces off the cutting list.**
- Input: 100 customers each get 1 lb of cod. The fishmonger opens the cutting list in Chromium, in a window of 1280 × 800, presses Print and saves it as a PDF.
- Right: all 100 rows. NOTES.md says that every order that stands is on the cutting list, and this is the paper that the fish is cut from.
- Seen: 14 rows, a mark that reads "[… +86]", and then five more pages with no rows. The heading still says "100 lb in 100 pieces". 86 customers' pieces aren't on the paper.
- 82 pieces print in full, and 85 don't. With fish of 300, 40, 25 and 60 pieces, 138 of the 425 rows were printed. All the rows came out when the print was started from outside the page's button, by DevTools' `Page.printToPDF` or by `print()` in a timer.
- To see it, run Chromium with `--ozone-platform=headless --kiosk-printing`, choose "Save as PDF", and click the button itself.

**2. A piece that's small for want of fish says "Shrunk", and blames the price.**
- Input: Bo orders 2 lb of cod at up to $20.00, to shrink. It's posted at $25.00 with a catch of 1 lb 13 oz, so he gets 1 lb 9 oz. It's lowered to $20.00, and he presses "Take 1 lb 13 oz for $36.25".
- Right: "Part filled", and that there wasn't enough left. The price is now at his limit, so only the catch keeps him from his 2 lb. NOTES.md says that a piece that's small for want of fish says "Part filled", and not "Shrunk". A customer who chose to cancel, and who takes what's left, is told that.
- Seen: "Shrunk", and "You asked for 2 lb at up to $20.00/lb. The price was higher when it was first posted." Nothing says that there wasn't enough.

**3. One customer's name can take everyone's weights off the printed cutting list.**
- Input: a customer whose name is 100 W's, which is allowed, gets 1 lb of hake. Another gets 1 lb 8 oz. The cutting list is printed, by the button or otherwise.
- Right: both weights and both costs, as on the screen. Anyone can join and choose a name, and that shouldn't spoil other people's rows.
- Seen: hake's table has only the names and tickets. The Weight and Cost columns are missing for both customers. It takes a deliberate name: 45 W's, 100 x's and a long email address all print well.

### For the owner to decide

These are gaps that README.md or NOTES.md names, or that follow from their rules. Each was tried, and could hurt someone.

- **A sold-out regular looks like a stranger.** Di orders 2 lb and is "Sold out before your turn". People gives her 0 orders and no Latest, though the ticket counts an order "even if I ran out of it".
- **Missed can count a piece that its customer was never told about.** Ann orders, is disabled, and the price is posted. She can't withdraw and gets no email, and on Saturday she has missed 1 for $25.00. Likewise, a price that's posted at 11:58 at night is missed at midnight, before its email goes.
- **A catch of 1 oz shows the demand and commits to no sale.** Cod at $25.00 then has no pieces, and the list says that 4 orders are short by 5 lb 9 oz. "Fresh cod" can be listed and posted at $35.00 straight away. No order carries over.

The owner has already chosen to keep these three, which still hold:
- **A fish can be listed again for more under another name.** That name can look the same: "Cod" and a blank Braille character (U+2800), or "doC" after a right-to-left override (U+202E). "Sword fish" isn't "Swordfish" either, though NOTES.md says that spacing is ignored.
- **A new time zone can move the stall's first market.** At 10:00 on Thursday in New York, a move to Pacific/Kiritimati let Friday's price be posted, and closed its orders. That now reaches People too: at 9:00 on Friday in New York, the piece was already missed.
- **Timing gives something away.** With 100 dropped orders at a limit of $20.00, lowering the price took about 0.9 ms above that and 1.3 ms from there down. Calling a fish off took 0.8 ms with no orders, and 1.8 ms with 100. Four guesses at a limit in a fish's note didn't change the size of the customer's first page.

### What else was tried, and held

- On the built server, with 300 customers: 60 people taking one offer at once, ten hand-overs of one bag at once, and a customer and a visitor asking for the fishmonger's lists.
- `kill -9` with emails waiting. The lists and the figures were the same after the restart, and each customer's email was sent or tried. A relay that refused 40 addresses held up nobody else's.
- In Chromium: scrolling to each of 300 pickups, 390, 844 and 1280 px wide, and People on a phone.
- In scenes: odd weights and prices ("1.5", "12,50", "1,000", ".5"), a reload with a price half typed, a lost reply to a price, and a total or a day that changes while "Take $27.50" is up. Also days in the years 0 and 9999, a fish that's called off and listed again, and a fishmonger trying to change an owner's account or invitation.
- Not tried: data saved by older releases, or any browser but Chromium.

## January 8, 2027, at ee5f0c8

This looked where the review above didn't, and found one more bug. The code is the same, so that review's three are still open.

### The bug

**4. The counter refuses a payment because someone else has marked the fish as cut.**
- Input: Ann, Bo and Cy each get 1 lb of cod at $25.00. One fishmonger has Pickups open on a phone. Another presses "Mark cut" for all three on the cutting list. Two minutes later, with all three rows saying "ready", the first presses "Hand over" and then "Paid $25.00" for each.
- Right: three payments, and "Taken $75.00". The screen was up to date, and no weight, price or total had changed. Cutting a piece and then handing it over is the usual way through a market.
- Seen: none was recorded, and Taken stayed at $0.00. Each got "That wasn't saved, because this has changed since you opened it", but only after "Paid", when the money has been taken. Doing it all again works.
- The notice names no customer, and stays up, so the screen looks the same after the third refusal as after the first. If one is overlooked, someone who has paid still owes. In a scene, People then had her as missing "2 for $27.50" on Saturday.
- With half an hour between the cutting and the first customer, only that first payment was refused. It was seen in Chromium against the built server, and in scenes.

### For the owner to decide

Each was tried. None breaks a written rule, but each could hurt someone.

- **A printed cutting list can go out of date, and the customer is charged for more than was cut.** After a lower price, the list has 1 lb 9 oz for Bo, at $31.25. He takes an offer of 2 lb, and the counter then asks for $40.00. Only "Mark cut" on a screen closes his offer, and cutting from paper doesn't.
- **Running out doesn't stop offers.** With no catch given, every piece of cod is marked "Ran out". Cy, whose order dropped before a lower price, can still take 1 lb, and is told that it stands.
- **A disabled no-show still goes ahead of everyone behind them.** Ann orders 10 lb and is disabled. Cod is posted with a catch of 10 lb, she gets all of it, and Bo is "Sold out before your turn". Marking her piece "Ran out" frees nothing for him.
- **Last year's price reads as this week's.** Shad was last sold on March 1, 2027. On March 3, 2028, its card says "Was $9.00/lb on Mar 1", and the order form gives that date too, as a guide to the limit. Old receipts have no year either.
- **A fish that's called off and listed again is both canceled and coming.** Ann orders the new Tuna, and it's posted. Her board says "Tuna was called off for Friday, Mar 5, so that order is canceled" above a Tuna that stands. Her email has "Tuna: it didn't come in." and then "Tuna: 1 lb at $30.00/lb, $30.00."

### What else was tried, and held

- Data saved by three older builds (2e160ab, 3b41e84 and 6e74a4a), each with 150 customers, and killed with `kill -9` during a market. The current build had the same pickups, receipts and offers, gave shared tickets new numbers, and sent each customer one email. Pages that were left open from the old builds still worked.
- 2,000 customers, 12 fish and 5,148 pieces. Posting a price and reading each list took under 25 ms, the three staff screens opened, and 2,000 emails went, one to each.
- At the counter: turning the phone while "Take …" is up, searching for the next customer while a payment is unsent or refused, 90 seconds offline, and moving between days. Each payment was either saved or reported as unsaved.
- Double taps on "Mark cut" and "List again", searching by accented, Arabic and Chinese names, odd text in a catch or in `?day=`, an order withdrawn in one tab while it's changed in another, and a session that ends with the order form open.
- Inviting an address twice, or one that's taken or disabled, and restarting with a customer's address as ADMIN_EMAIL.
- Bug 3's name of 100 W's leaves the cutting list and Pickups whole on screen. On People, at 900 px wide, it pushes every other column out of view until the table is scrolled sideways.
- Not tried: a damaged data folder, restoring a backup, or any browser but Chromium.
