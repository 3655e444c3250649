// The mail that tells a customer that their piece is ready, that the workshop has canceled it, or
// what has become of their request.
import error
import json { Json }
import smtp
import server/backend { Tx }
import server/jobs
import server/mail
import ../share/wording { unlisted_reason }
import ./access
import ./account
import ./mail_settings { Mailer }
import ./model/order { Piece }
import ./model/request { Request }
import ./roles
import ./state { database, State }

// The account is looked up when it's sent, since it may be disabled or demoted meanwhile.
data Notice { customer_id: Text, subject: Text, text: Text, is_counter_order: Bool = false }
Notice is Json { is_saved = true }

data Notices {}

Notices is jobs.Queue {
  name = "notices"
  Value = Notice
}

// Call this in the change that takes the step, so that a crash can't lose the mail.
pub fn add_for(db: State, edit tx: Tx, piece: Piece) {
  notice = notice_for(db, piece) else return
  if notice.customer_id != tx.user_id { Notices {}.add(edit tx, notice.customer_id, notice) }
}

// What its customer is told when a piece has just reached this stage, if anything.
pub fn notice_for(db: State, piece: Piece) -> Notice? {
  order = piece.order
  maker = account.name_of(db, piece.apprentice_id)
  (subject, text) = match order.stage {
    :passed => (
      Text("Your order is ready"),
      Text(
        "Your order, {order.name}, was made by {maker} and has passed the master's inspection. Please pay €{order.price} for the materials when you collect it.\n\n{db.collection}\n"
      ),
    )
    :canceled => (
      Text("Your order has been canceled"),
      Text(
        "We're sorry, but we've had to cancel your order, {order.name}. You owe nothing.\n\n{order.remark_at(:cancel)}\n"
      ),
    )
    else => return none
  }

  Notice { customer_id: order.customer_id, subject, text, is_counter_order: order.is_counter_order }
}

// Call this in the change that ends its wait.
pub fn add_for_request(edit tx: Tx, customer_id: Text, request: Request) {
  if request_notice(customer_id, request) is some(notice) {
    Notices {}.add(edit tx, customer_id, notice)
  }
}

// This isn't given the workshop's rows, so it can't say anything of an apprentice.
fn request_notice(customer_id: Text, request: Request) -> Notice? {
  product = request.product
  (subject, text) = match request.status {
    :served(_) => (
      Text("Your order is in the workshop"),
      Text(
        "Your wait is over: your order, {product.name}, is now in the workshop. We'll email you when it's ready, and you pay €{product.price} for the materials when you collect it. You can cancel until the work begins.\n"
      ),
    )
    :declined(reason) => refusal(product.name, reason)
    :unlisted => refusal(product.name, unlisted_reason)
    :waiting | :withdrawn | :account_disabled => return none
  }

  Notice { customer_id, subject, text, is_counter_order: request.is_counter_request }
}

fn refusal(name: Str, reason: Str) -> (Text, Text) {
  (
    "Your request has been declined",
    "We're sorry, but we've had to take your request, {name}, off the waiting list. You owe nothing.\n\n{reason}\n",
  )
}

// Sends them until the server stops. account_mail.stet logs what's wrong with the settings.
pub fn send_all() {
  mailer = mail_settings.mailer() catch _ { return }
  Notices {}.run_calls(database, :one_peer, job => send(mailer, job))
}

fn send(mailer: Mailer, job: jobs.Job<Notice>) {
  customer = database.members().get(job.value.customer_id) else return
  role = roles.with_rank(customer.role)
  if customer.disabled or not access.is_still_theirs(role, job.value.is_counter_order) { return }

  address = smtp.Address.parse_international(customer.name)
    else fail jobs.give_up(error.other("bad address"))
  message = smtp.Mail {
    sender: smtp.Mailbox { name: "Made by Our Apprentices", address: mailer.sender },
    to: [smtp.Mailbox { name: "", address }],
    subject: job.value.subject,
    text: job.value.text,
  }

  with mail.Transport = mailer.relay {
    jobs.require_sent(mail.try_send(job.idempotency_key, message))
  }
}
