// The email that tells a customer what became of their orders, before they make the trip.
import error
import json { Json }
import smtp
import time { Date }
import server/jobs
import server/mail
import server/private_rows
import server/saved_state { Tx }
import ../share/amounts { dollars, per_pound, weight }
import ./access
import ./calendar
import ./mail_settings { Mailer }
import ./offers { ExplainedOffer }
import ./outcomes { Outcome }
import ./pieces { Bill, Piece }
import ./state { HeldMail, MailKey, State, database }
import ./tickets

// Prices tend to be posted one after another, so waiting turns several emails into one.
const quiet_time = 5m

// This says nothing of the orders. They're read as the email is sent, so that it's up to date.
data Notice { customer_id: Text, day: Date }

Notice is Json {
  is_saved = true
  removed = ["send_at"]
}

data Notices {}

Notices is jobs.Queue {
  name = "order_mail"
  Value = Notice
}

// The email is held outside the queue, which takes a job that waits for minutes to be stuck. It
// replaces any earlier one that hasn't gone yet.
pub fn tell(edit held: HeldMail, edit tx: Tx, customer_id: Str, day: Date) {
  Notices {}.remove_for(edit tx, owner(customer_id, day))
  held.put((customer_id, day), tx.now + quiet_time)
}

fn owner(customer_id: Str, day: Date) -> Text { "{customer_id} {day}" }

pub fn tell_all_who_ordered(edit db: State, edit tx: Tx, fish_id: Int, day: Date) {
  for (_, customer_id) in db.orders.keys_in(:under(fish_id)) {
    tell(edit db.held_mail, edit tx, customer_id, day)
  }
}

// Queues each email when its time comes, until the server stops.
pub fn queue_when_due() {
  jobs.when_due(database, db => db.held_mail.times(it => it.send_at), queue)
}

fn queue(edit db: State, edit tx: Tx, key: MailKey) {
  (customer_id, day) = key
  db.held_mail.remove(key)
  Notices {}.add(edit tx, owner(customer_id, day), Notice { customer_id, day })
}

// Sends these emails until the server stops. `account_mail` logs what's wrong with the settings.
pub fn send_all() {
  (mailer, site_url) = (mail_settings.mailer(), mail_settings.site_url()) catch _ { return }
  Notices {}.run_calls(database, :one_peer, job => send(mailer, site_url, job.value))
}

fn send(mailer: Mailer, site_url: Href, notice: Notice) {
  member = database.members().get(notice.customer_id) else return
  if member.disabled { return }
  address =
    smtp.Address.parse_international(member.name) else fail jobs.give_up(error.other("bad address"))
  link: Href = "{site_url}/orders"
  message = smtp.Mail {
    sender: smtp.Mailbox { name: "", address: mailer.sender },
    to: [smtp.Mailbox { name: "", address }],
    subject: "Your fish for {time.month_names[notice.day.month - 1]} {notice.day.day}",
    text: "{summary(database.state(), notice, Clock.now())}\nFor the latest, see {link}\n",
  }

  with mail.Transport = mailer.relay { jobs.require_sent(mail.try_send("", message)) }
}

fn summary(db: State, notice: Notice, now: Moment) -> Text {
  // All that an email can tell of an order is the weight that it gets at the posted price.
  claim never uses private_rows.read_as except [access.weight_at_posted_price]

  today = calendar.today(db.stall, now)
  var text = "", pieces = List<Piece>()
  for report in outcomes.reports(db, notice.customer_id, today, only: notice.day) {
    if report.outcome is :called_off(is_left_out: true) { continue }
    text += "{report.fish_name}: {describe(report.outcome)}.\n"
    if report.outcome is :filled(piece) { pieces.push(piece) }
    if report.offer is some(offer) { text += "  {describe_offer(offer)}\n" }
  }

  to_pay = Bill(pieces).to_pay
  "{text}\nTo pay at {db.stall.name}: {dollars(to_pay)}\nYour ticket: {tickets.number(db, notice.customer_id)}\n"
}

fn describe(outcome: Outcome) -> Text {
  match outcome {
    :waiting => "no price yet, so it isn't in the total"
    :lapsed | :called_off(_) => "it didn't come in"
    :dropped(_) => "dropped, since it was posted over your limit"
    :sold_out => "sold out before your turn"
    :filled(piece) => {
      sold = "{weight(piece.ounces)} at {per_pound(piece.price)}, {dollars(piece.cost)}"
      match piece.stage {
        :to_cut | :cut => sold
        :collected => "{sold}, already paid"
        :ran_out => "sorry, we ran out"
      }
    }
  }
}

fn describe_offer(offer: ExplainedOffer) -> Text {
  why = if offer.is_at_first_price { "There's some left" } else { "The price has come down" }
  warning = if offer.has_catch {
    " It isn't held for you, and the first to accept gets it."
  } else {
    ""
  }

  "{why}, so you can ask for {weight(offer.terms.ounces)} for {dollars(offer.terms.cost)} at the link below.{warning}"
}
