// Tells a customer what has become of one order, and why.
import calls
import ../../share/amounts { dollars, per_pound, weight }
import ../../src/offers { ExplainedOffer }
import ../../src/orders { OwnOrder }

pub view OrderSummary(own: OwnOrder) {
  (label, tone) = badge(own)

  <div class="own-order">
    <b>{headline(own)}</b>
    <span class="badge {tone}">{label}</span>
    <small>{explanation(own)}</small>
    if own.offer is some(offer) { <OfferOfMore fish_id={own.fish_id} offer={offer}/> }
  </div>
}

view OfferOfMore(fish_id: Int, offer: ExplainedOffer) {
  live decision = calls.deciding_on(offer.terms)

  <div class="offer">
    <p>
      if offer.is_at_first_price { "There’s some left." } else { "The price has come down since." }
      if offer.has_catch { " It isn’t held for you, and the first to accept gets it." }
    </p>
    <button class="primary" on.click={await Server.offers.accept(fish_id, @decision.seen)}>
      "Take {weight(offer.terms.ounces)} for {dollars(offer.terms.cost)}"
    </button>
  </div>
}

fn badge(own: OwnOrder) -> (Literal, Literal) {
  match own.outcome {
    :waiting => ("Sealed", "primary")
    :lapsed | :called_off(_) => ("Not landed", "")
    :dropped(_) => ("Dropped", "danger")
    :sold_out => ("Sold out before your turn", "danger")
    :filled(piece) => match piece.stage {
      :to_cut if own.is_part_filled => ("Part filled", "warning")
      :to_cut if piece.ounces < own.order.ounces => ("Shrunk", "warning")
      :to_cut => ("Stands", "success")
      :cut => ("Ready", "success")
      :collected => ("Collected", "")
      :ran_out => ("Ran out", "danger")
    }
  }
}

fn headline(own: OwnOrder) -> Text {
  match own.outcome {
    :waiting => "{weight(own.order.ounces)}, up to {per_pound(own.order.limit)}"
    :lapsed | :called_off(_) | :dropped(_) | :sold_out => "Nothing to pay"
    :filled(piece) if piece.stage is :ran_out => "Nothing to pay"
    :filled(piece) => "{weight(piece.ounces)} for {dollars(piece.cost)}"
  }
}

fn explanation(own: OwnOrder) -> Text {
  order = own.order
  if own.outcome is not :waiting {
    var why = ""
    if was_settled_higher(own) { why += " The price was higher when it was first posted." }
    if own.is_part_filled { why += " There wasn’t enough left for all of it." }
    return "You asked for {weight(order.ounces)} at up to {per_pound(order.limit)}.{why}"
  }

  match order.if_higher {
    :cancel => "Canceled if it’s higher. At most {dollars(order.ceiling())}."
    :shrink => "Shrinks if it’s higher. At most {dollars(order.ceiling())}."
  }
}

// The first price settles the weight, so a lower one that's shown may not account for it.
fn was_settled_higher(own: OwnOrder) -> Bool {
  if own.is_part_filled { return false }
  match own.outcome {
    :waiting | :lapsed | :called_off(_) | :sold_out => false
    :dropped(price) => own.order.ounces_at(price) is not none
    :filled(piece) => own.order.ounces_at(piece.price) != piece.ounces
  }
}
