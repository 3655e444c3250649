// The mail that tells a customer that their piece is ready, that the workshop has canceled it, or
// what has become of their request.
import error
import json { Json }
import smtp
import server/backend { Router, Tx }
import server/jobs
import server/mail
import server/members { Member }
import server/private_rows { Private }
import ../share/wording { unlisted_reason }
import ./access { Progress }
import ./mail_settings { Mailer }
import ./model/order { Order }
import ./model/request { Request }
import ./roles { Role }
import ./state { database, State }

// A mail as it would be sent now. The account is looked up at each try, since it may have been
// disabled or demoted meanwhile.
pub data Letter { to: Text, subject: Text, text: Text }

// ## Orders

pub table News    | subject: Str {
  in_the_workshop | "Your order is in the workshop"
  ready           | "Your order is ready"
  canceled        | "Your order has been canceled"
}

News is Json { is_saved = true }

// An order never comes back to earlier news, so news that's still true is also its latest.
table true_news(progress: Progress) -> News? {
  :ordered or :being_made => :in_the_workshop
  :ready                  => :ready
  :canceled               => :canceled
  :collected              => none
}

// This holds no text, which could be out of date by the time that it's sent.
data OrderNotice { customer_id: Text, order_id: Text, news: News }
OrderNotice is Json { is_saved = true }

data OrderNotices {}

OrderNotices is jobs.Queue {
  name = "order_notices"
  Value = OrderNotice
}

// Call this in the change that takes the step, so that a crash can't lose the mail.
pub fn add_for_order(edit tx: Tx, order_id: Text, order: Order) {
  news: News = match order.stage {
    :passed => :ready
    :canceled => :canceled
    else => return
  }

  customer_id = order.customer_id
  if customer_id != tx.user_id {
    OrderNotices {}.add(edit tx, customer_id, OrderNotice { customer_id, order_id, news })
  }
}

// Returns none if the news is no longer true, or if this account may not be mailed about it.
pub fn order_letter(
  db: State,
  customer: Member,
  id: Str,
  stored: Private<Order>,
  news: News,
) -> Letter? {
  spec saved = stored.read(private_rows.read_as(stored.owner))
  claim (result is not none)
    == (saved is some(order)
      and order.customer_id == customer.id
      and not customer.disabled
      and (customer.role >= Role.master.rank() or not order.is_counter_order)
      and match news {
        :in_the_workshop => order.stage is :queued | :started | :finished | :sent_back
        :ready => order.stage is :passed
        :canceled => order.stage is :canceled
      })

  // Nobody is left waiting for a piece that won't be made, or sent to fetch one that isn't there.
  claim if result is some(letter) {
    letter.to == customer.name
      and (saved?.stage == :canceled) == (letter.subject == "Your order has been canceled")
      and (saved?.stage == :passed) == (letter.subject == "Your order is ready")
      and saved?.stage != :collected
  }

  receipt = try access.receipt_for_mail(db, customer, id, stored)
  if true_news(receipt.progress) != news { return none }

  text: Text = match news {
    :in_the_workshop => "Your wait is over: your order, {receipt.name}, is now in the workshop. We'll email you when it's ready, and you pay €{receipt.price} for the materials when you collect it. You can cancel until the work begins.\n"
    :ready => {
      maker = receipt.maker else panic("a piece that has passed has a maker")
      "Your order, {receipt.name}, was made by {maker} and has passed the master's inspection. Please pay €{receipt.price} for the materials when you collect it.\n\n{db.collection}\n"
    }
    :canceled => "We're sorry, but we've had to cancel your order, {receipt.name}. You owe nothing.\n\n{receipt.why_canceled}\n"
  }

  Letter { to: customer.name, subject: news.subject, text }
}

fn OrderNotice.letter_now(self) -> Letter? {
  (db, customer) = (database.state(), try database.members().get(@customer_id))
  stored = db.orders.get(@order_id) else panic("orders are never deleted")
  order_letter(db, customer, @order_id, stored, @news)
}

// ## Requests

// A mail that's saved with its text. That suits a declined request, which never changes again.
// Earlier releases saved the mail about orders in this way too, and some may still be waiting.
data WrittenNotice { customer_id: Text, subject: Text, text: Text, is_counter_order: Bool = false }
WrittenNotice is Json { is_saved = true }

data WrittenNotices {}

WrittenNotices is jobs.Queue {
  name = "notices"  // Mail that's waiting is saved under this name.
  Value = WrittenNotice
}

// Call this in the change that ends its wait.
pub fn add_for_request(edit tx: Tx, customer_id: Text, request: Request) {
  match request.status {
    :served(order_id) => {
      notice = OrderNotice { customer_id, order_id, news: :in_the_workshop }
      OrderNotices {}.add(edit tx, customer_id, notice)
    }
    :declined(reason) => add_for_decline(edit tx, customer_id, request, reason)
    :unlisted => add_for_decline(edit tx, customer_id, request, unlisted_reason)
    :waiting | :withdrawn | :account_disabled => {}
  }
}

// This isn't given the workshop's rows, so it can't say anything of an apprentice.
fn add_for_decline(edit tx: Tx, customer_id: Text, request: Request, reason: Str) {
  WrittenNotices {}.add(edit tx, customer_id, WrittenNotice {
    customer_id,
    subject: "Your request has been declined",
    text: "We're sorry, but we've had to take your request, {request.product.name}, off the waiting list. You owe nothing.\n\n{reason}\n",
    is_counter_order: request.is_counter_request,
  })
}

fn WrittenNotice.letter_now(self) -> Letter? {
  customer = try database.members().get(@customer_id)
  if not access.may_be_mailed(customer, @is_counter_order) { return none }
  Letter { to: customer.name, subject: @subject, text: @text }
}

// ## Sending

// Fifteen days, so that there are tries left when an outage of fourteen ends.
const retry_for = 360h

pub fn add_senders(edit router: Router) {
  // A customer gets these one at a time, so that a slow mail can't be overtaken by a later one.
  router.background(() => send_queued(OrderNotices {}, OrderNotice.letter_now, at_a_time: 1))
  router.background(() => send_queued(WrittenNotices {}, WrittenNotice.letter_now))
}

// This runs until the server stops. account_mail.stet logs what's wrong with the settings.
fn send_queued<Q: jobs.Queue>(
  queue: Q,
  letter_now: concurrent fn(Q.Value) -> Letter?,
  at_a_time: Int? = none,
) {
  mailer = mail_settings.mailer() catch _ { return }
  queue.run_calls(
    database,
    :one_peer,
    job => send(mailer, job.idempotency_key, () => letter_now(job.value)),
    options: jobs.Options { give_up: :after(retry_for), max_concurrent_per_owner: at_a_time },
  )
}

fn send(mailer: Mailer, key: Str, letter_now: fn() -> Letter?) {
  letter = letter_now() else return
  address =
    smtp.Address.parse_international(letter.to) else fail jobs.give_up(error.other("bad address"))
  message = smtp.Mail {
    sender: smtp.Mailbox { name: "Made by Our Apprentices", address: mailer.sender },
    to: [smtp.Mailbox { name: "", address }],
    subject: letter.subject,
    text: letter.text,
  }

  // A relay can be slow, so this looks again just before the mail's last line. If anything has
  // changed, the relay discards it, and the next try starts afresh.
  jobs.require_sent(
    mail.try_send_smtp_if(mailer.relay, key, message, confirm: () => letter_now() == letter)
  )
}
