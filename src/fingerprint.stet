// A fingerprint is a hash that stands for what a quote says: its heading and its plan. It leaves
// out the number, the date and the issuer, so an estimate has one before it's issued.
import codec
import json { Json }
import sha256
import ../share/plan { Plan }

// The letterhead, and whom and what the quote is for.
pub data Heading { shop_name: Text, contact: Text, customer: Text, title: Text }

// What's hashed, as JSON. Saved quotes have fingerprints of this very form, with the names in the
// order below, so any change to it would make every quoted job say that it has changed.
data Hashed { names: List<Text>, plan: Plan }

Hashed is Json

pub fn fingerprint_of(heading: Heading, plan: Plan) -> Text {
  Heading { shop_name, contact, customer, title } = heading
  names: List<Text> = [shop_name, contact, customer, title]
  codec.hex(sha256.sha256(json.encode(Hashed { names, plan })))
}
