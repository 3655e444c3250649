// A place on the waiting list, for a product that nobody could take when it was asked for.
import ./catalog { Product }
import ./order { Remark }

// A request only ever leaves `waiting`, and does that once.
pub type Status =
  | waiting
  | served(order_id: Text)
  | withdrawn
  | declined(reason: Remark)
  | unlisted  // Its product was unlisted or removed.
  | account_disabled

// The product is copied in, so that the order has the terms that its customer read.
pub data Request {
  product_id: Text,
  product: Product,
  wishes: Remark,
  asked_at: Moment,
  is_counter_request: Bool,  // A master asked.
  status: Status = :waiting,
}

// A request with whoever made it.
pub data Asked { customer_id: Text, request: Request }
