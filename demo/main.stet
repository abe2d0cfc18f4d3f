// Sends a series of updates to one invoice, and keeps those that the rules allow.
import json
import permitted { Forbidden, Rules, equals }

const rules = Rules.new([
  :fixed("id"),
  :write_once("payment.reference"),
  :increasing("revision"),
  :append_only("history"),
  :keyed("lines", "sku"),
  :frozen_when("lines", equals("status", "paid")),
])

const first_draft = """
  \{"id": 7, "status": "draft", "revision": 1, "note": "Call first", "history": ["created"],
   "lines": [\{"sku": "bolt", "count": 10, "cents": 20}, \{"sku": "nut", "count": 10, "cents": 5}]}
  """

const updates: List<Text> = [
  // The lines are paired by their keys, and each keeps the fields that aren't sent.
  `{"note": null, "lines": [{"sku": "nut", "count": 12}, {"sku": "bolt"}]}`,
  // The id is sent as it is, which is always allowed.
  `{"id": 7, "status": "paid", "revision": 2, "payment": {"reference": "TX-1"}}`,
  // The stored invoice is paid, so this can't unlock the lines and change them too.
  `{"status": "draft", "lines": [{"sku": "nut", "cents": 1}]}`,
  // Removing the payment would clear its reference.
  `{"payment": null, "revision": 1, "history": []}`,
]

fn main() {
  var invoice = json.parse(first_draft).tree()
  for update in updates {
    Console.print(update)
    invoice = rules.apply(invoice, json.parse(update).tree()) catch Forbidden(refusal) {
      for violation in refusal.violations { Console.print("  refused: {violation}") }
      continue
    }

    Console.print("  accepted: {invoice.json()}")
  }
}
