// The reason that a master gives a customer, for canceling an order or declining a request.
import calls
import ./model/order { Remark }

// `field` is the form's field, where the page shows the refusal.
pub fn check_given(reason: Remark, field: Str) {
  claim fails == reason.is_blank()

  if reason.is_blank() { fail calls.invalid("Tell the customer why.", field: field) }
}
