// Whether a small piece is put down to the price or to the catch. The numbered cases are the
// owner's.
import calls { Seen }
import test_tabs
import server/scenarios { TestClient, kill, start }
import ../share/amounts { Catch, Ounces, Price, Usd }
import ../share/catch_form { CatchForm }
import ./account { joined }
import ./board { fishmonger, friday, list_fish, set_clock }
import ./catches { read_page }
import ./main { play }
import ./offers { Offer }
import ./orders { place }
import ./prices { changing_catch, lower_price }

with scenarios, test_tabs

// Bo has ordered 2 lb at up to $20, to shrink.
data Stall { flo: TestClient, bo: TestClient, cod: Int }

fn Stall.new(price: Price, catch_ounces: Catch) -> Stall {
  set_clock(friday, 10h)
  (flo, bo) = (fishmonger(), joined("bo"))
  cod = list_fish(flo, "Cod", friday)
  place(bo, cod, 32, 20.00, :shrink)
  flo.send(Server.prices.post(cod, price, CatchForm(catch_ounces)))
  Stall { flo, bo, cod }
}

fn Stall.accept(self, ounces: Ounces, cost: Usd) {
  @bo.send(Server.offers.accept(@cod, Seen.of(Offer { ounces, cost })))
}

// What the receipt says of their orders, which the board has to say too.
pub fn words_for(customer: TestClient) -> List<Text> {
  words = read_page(customer, "/orders", ".own-order > :is(b, .badge, small)")
  expect read_page(customer, "/", ".own-order > :is(b, .badge, small)") == words
  words
}

const asked = "You asked for 2 lb at up to $20.00/lb."
const not_enough = "{asked} There wasn’t enough left for all of it."
const was_higher = "{asked} The price was higher when it was first posted."

test "case 6: a shrunken order that takes what's left is part filled, until it gets the rest" {
  set_time_limit(2m)
  play(() => {
    stall = Stall(25.00, 29)
    expect words_for(stall.bo) == ["1 lb 9 oz for $39.06", "Shrunk", asked]
    lower_price(stall.flo, stall.cod, 20.00)
    stall.accept(29, 36.25)
    for _ in 0..2 {
      expect words_for(stall.bo) == ["1 lb 13 oz for $36.25", "Part filled", not_enough]
      expect read_page(stall.flo, "/cutting", ".catch")
        == ["Nothing is left of the 1 lb 13 oz catch. No order is short."]
      kill()
      start([])
    }

    _ = stall.flo.send(changing_catch(stall.cod, 29, 32))
    expect words_for(stall.bo)[1] == "Part filled"
    stall.accept(32, 40.00)
    expect words_for(stall.bo) == ["2 lb for $40.00", "Stands", asked]
  })
}

test "case 7: an offer that's cut down is part filled, even while the price is over the limit" {
  set_time_limit(2m)
  play(() => {
    stall = Stall(32.00, 25)
    lower_price(stall.flo, stall.cod, 22.00)
    stall.accept(25, 34.37)
    expect words_for(stall.bo) == ["1 lb 9 oz for $34.37", "Part filled", not_enough]
  })
}

test "case 7: an offer that just fits is shrunk, and stays so when the price comes down" {
  set_time_limit(2m)
  play(() => {
    stall = Stall(25.00, 29)
    lower_price(stall.flo, stall.cod, 22.00)
    stall.accept(29, 39.87)
    expect words_for(stall.bo) == ["1 lb 13 oz for $39.87", "Shrunk", asked]
    lower_price(stall.flo, stall.cod, 20.00)
    expect words_for(stall.bo) == ["1 lb 13 oz for $36.25", "Shrunk", was_higher]
  })
}
