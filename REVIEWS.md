# Reviews

## January 8, 2027, at 4f0a3bc

Three bugs were found. None loses saved data or charges a wrong amount.

### Bugs, worst first

**1. The Print button leaves most of a big fish's pieces off the cutting list.**
- Input: 100 customers each get 1 lb of cod. The fishmonger opens the cutting list in Chromium, in a window of 1280 × 800, presses Print and saves it as a PDF.
- Right: all 100 rows. NOTES.md says that every order that stands is on the cutting list, and this is the paper that the fish is cut from.
- Seen: 14 rows, a mark that reads "[… +86]", and then five more pages with no rows. The heading still says "100 lb in 100 pieces". 86 customers' pieces aren't on the paper.
- 82 pieces print in full, and 85 don't. With fish of 300, 40, 25 and 60 pieces, 138 of the 425 rows were printed. All the rows came out when the print was started from outside the page's button, by DevTools' `Page.printToPDF` or by `print()` in a timer.
- To see it, run Chromium with `--ozone-platform=headless --kiosk-printing`, choose "Save as PDF", and click the button itself.

**2. A piece that's small for want of fish says "Shrunk", and blames the price.**
- Input: Bo orders 2 lb of cod at up to $20.00, to shrink. It's posted at $25.00 with a catch of 1 lb 13 oz, so he gets 1 lb 9 oz. It's lowered to $20.00, and he presses "Take 1 lb 13 oz for $36.25".
- Right: "Part filled", and that there wasn't enough left. The price is now at his limit, so only the catch keeps him from his 2 lb. NOTES.md says that a piece that's small for want of fish says "Part filled", and not "Shrunk". A customer who chose to cancel, and who takes what's left, is told that.
- Seen: "Shrunk", and "You asked for 2 lb at up to $20.00/lb. The price was higher when it was first posted." Nothing says that there wasn't enough.

**3. One customer's name can take everyone's weights off the printed cutting list.**
- Input: a customer whose name is 100 W's, which is allowed, gets 1 lb of hake. Another gets 1 lb 8 oz. The cutting list is printed, by the button or otherwise.
- Right: both weights and both costs, as on the screen. Anyone can join and choose a name, and that shouldn't spoil other people's rows.
- Seen: hake's table has only the names and tickets. The Weight and Cost columns are missing for both customers. It takes a deliberate name: 45 W's, 100 x's and a long email address all print well.

### For the owner to decide

These are gaps that README.md or NOTES.md names, or that follow from their rules. Each was tried, and could hurt someone.

- **A sold-out regular looks like a stranger.** Di orders 2 lb and is "Sold out before your turn". People gives her 0 orders and no Latest, though the ticket counts an order "even if I ran out of it". This is the open question in NOTES.md.
- **Missed can count a piece that its customer was never told about.** Ann orders, is disabled, and the price is posted. She can't withdraw and gets no email, and on Saturday she has missed 1 for $25.00. Likewise, a price that's posted at 11:58 at night is missed at midnight, before its email goes.
- **A catch of 1 oz shows the demand and commits to no sale.** Cod at $25.00 then has no pieces, and the list says that 4 orders are short by 5 lb 9 oz. "Fresh cod" can be listed and posted at $35.00 straight away. No order carries over.

The owner has already chosen to keep these three, which still hold:
- **A fish can be listed again for more under another name.** That name can look the same: "Cod" and a blank Braille character (U+2800), or "doC" after a right-to-left override (U+202E). "Sword fish" isn't "Swordfish" either, though NOTES.md says that spacing is ignored.
- **A new time zone can move the stall's first market.** At 10:00 on Thursday in New York, a move to Pacific/Kiritimati let Friday's price be posted, and closed its orders. That now reaches People too: at 9:00 on Friday in New York, the piece was already missed.
- **Timing gives something away.** With 100 dropped orders at a limit of $20.00, lowering the price took about 0.9 ms above that and 1.3 ms from there down. Calling a fish off took 0.8 ms with no orders, and 1.8 ms with 100. Four guesses at a limit in a fish's note didn't change the size of the customer's first page.

### What else was tried, and held

- On the built server, with 300 customers: 60 people taking one offer at once, ten hand-overs of one bag at once, and a customer and a visitor asking for the fishmonger's lists.
- `kill -9` with emails waiting. The lists and the figures were the same after the restart, and each customer's email was sent or tried. A relay that refused 40 addresses held up nobody else's.
- In Chromium: scrolling to each of 300 pickups, 390, 844 and 1280 px wide, and People on a phone.
- In scenes: odd weights and prices ("1.5", "12,50", "1,000", ".5"), a reload with a price half typed, a lost reply to a price, and a total or a day that changes while "Take $27.50" is up. Also days in the years 0 and 9999, a fish that's called off and listed again, and a fishmonger trying to change an owner's account or invitation.
- Not tried: data saved by older releases, or any browser but Chromium.
