// A number for the customer to give at the stall, since two of them may have the same name.
import sha256

pub fn number(customer_id: Str) -> Text {
  hash = sha256.sha256(customer_id).be32(0) else panic("a hash has more than four bytes")
  "#{1_000 + hash % 9_000}"
}
