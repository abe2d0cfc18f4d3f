import json { Json }
import permitted { Forbidden, Rule, Rules, LossyRecord, equals }
import ./support/helpers { tree, verdict }

type Price = Decimal(2)
type Status = draft | paid
data Line { sku: Text, price: Price, count: Int = 1 }
data Invoice is Json { id: Int, status: Status, revision: Int = 0, note: Text?, lines: List<Line> }

const declared: List<Rule> = [
  :fixed("id"),
  :increasing("revision"),
  :keyed("lines", "sku"),
  :frozen_when("lines[].count", equals("status", "paid")),
]

const rules = Rules.new(declared)

const invoice = Invoice {
  id: 7,
  status: :paid,
  revision: 2,
  note: "urgent",
  lines: [Line { sku: "a", price: 1.50 }],
}

test "a record of the caller's own type is updated" {
  update = tree(`{"note": null, "lines": [{"sku": "a", "price": 2}]}`)
  expect rules.apply_to(invoice, update)
    == Invoice { ..invoice, note: none, lines: [Line { sku: "a", price: 2.00 }] }
}

test "the rules judge the default that a field would take" {
  expect verdict(declared, invoice, `{"revision": null}`) == "revision can't decrease"
  expect verdict(declared, invoice, `{"lines": [{"sku": "a", "count": null}]}`) == "accepted"
  expect verdict(declared, invoice, `{"lines": [{"sku": "a"}, {"sku": "b", "price": 1}]}`)
    == `lines[sku="b"].count is frozen`
}

test "an update that doesn't fit the type is refused" {
  update = tree(each(`{"nite": "x"}`, `{"status": "lost"}`, `{"status": null}`))
  expect rules.apply_to(invoice, update) fails json.Error { .. }
  expect verdict(declared, invoice, `{"id": null}`) == "id is fixed"
}

test "any record can be sent back" (stored: Invoice) {
  expect rules.apply_to(stored, tree(json.encode(stored))) == stored
}

data Login { name: Text, password_hash: Text = "" }
data Team is Json { size: Int, logins: List<Login> }

Login is Json { skip password_hash }

test "a value that the type skips isn't reset, whether or not a rule is on it" {
  login = Login { name: "ada", password_hash: "x" }
  protected = each<List<Rule>>([], [:fixed("password_hash")], [:write_once("password_hash")])
  expect Rules.new(protected).apply_to(login, tree(`{"name": "bo"}`)) fails LossyRecord {}

  team = Team { size: 1, logins: [login] }
  expect Rules.new([]).apply_to(team, tree(`{"size": 2}`)) fails LossyRecord {}
  expect "{LossyRecord {}}".contains("would be lost")
}

test "a skipped field that has its default is in no update's way, and can't be sent" {
  fixed = Rules.new([:fixed("password_hash")])
  expect fixed.apply_to(Login { name: "ada" }, tree(`{"name": "bo"}`)) == Login { name: "bo" }

  update = tree(`{"password_hash": "x"}`)
  expect Rules.new([]).apply_to(Login { name: "ada" }, update) fails json.Error { .. }
}

data Ticket { opened: Moment, rank: Int = 0, owner: Text? = "desk", state: Text = "new" }

Ticket is Json { omits_defaults = true }

const ticket = Ticket { opened: Moment.epoch() }

test "a current value isn't a violation, even beside a field that doesn't fit the type" {
  // This is the json.Error that the field gets by itself.
  expect Rules.new([]).apply_to(ticket, tree(`{"state": 1}`)) fails json.Error { path: "state", .. }
  misfit = verdict([], ticket, `{"state": 1}`)

  current = each(`"rank": 0`, `"opened": "1970-01-01T01:00:00+01:00"`)
  expect verdict([:fixed("")], ticket, "\{{current}}") == "accepted"
  expect verdict([:fixed(each("rank", "opened"))], ticket, "\{{current}, \"state\": 1}") == misfit

  // Nor is it listed beside a removal that's forbidden.
  expect verdict([:fixed("")], ticket, `{"rank": 0, "opened": null}`)
    == "opened can't change, since the record is fixed"

  respelled = `{"opened": "1970-01-01T01:00:00+01:00", "owner": null, "state": 1}`
  expect verdict([:fixed("")], ticket, respelled) == misfit

  // Clearing a field that has its default leaves it as it is.
  expect verdict([:fixed("rank")], ticket, `{"rank": null, "state": 1}`) == misfit
}

test "an omitted field keeps its value, whether or not the type writes it" (stored: Ticket) {
  expect Rules.new([:fixed("")]).apply_to(stored, tree(`{}`)) == stored
  expect Rules.new([]).apply_to(stored, tree(`{"rank": 4}`)) == Ticket { ..stored, rank: 4 }
}

test "a cleared field is none if it's optional, and otherwise takes its default" {
  stored = Ticket { ..ticket, rank: 4, owner: "ada" }
  expect Rules.new([]).apply_to(stored, tree(`{"rank": null, "owner": null}`))
    == Ticket { ..ticket, owner: none }
}

test "a fixed field can't be moved from or to a default that isn't written" {
  expect verdict([:fixed("rank")], ticket, `{"rank": 4}`) == "rank is fixed"
  expect verdict(
    [:fixed("rank")],
    Ticket { ..ticket, rank: 4 },
    each(`{"rank": 0}`, `{"rank": null}`),
  ) == "rank is fixed"
}

test "a write-once field is set by its default, whether or not that's written" {
  expect verdict([:write_once("rank")], ticket, `{"rank": 4}`) == "rank is already set"
  expect verdict(
    [:write_once("rank")],
    Ticket { ..ticket, rank: 4 },
    each(`{"rank": 0}`, `{"rank": 5}`),
  ) == "rank is already set"

  expect verdict([:write_once("owner")], ticket, `{"owner": "ada"}`) == "owner is already set"
}

test "a default that isn't written is a value like any other" {
  expect verdict([:increasing("rank")], ticket, `{"rank": -4}`) == "rank can't decrease"
  expect verdict([:increasing("rank")], Ticket { ..ticket, rank: -4 }, `{"rank": 0}`) == "accepted"
  expect verdict([:append_only("state")], ticket, `{"state": "old"}`)
    == "state can only be added to"
  expect verdict([:frozen_when("rank", equals("state", "new"))], ticket, `{"rank": 4}`)
    == "rank is frozen"
}

type Payment = card(Int) | cash(Int)
data Sale is Json { payment: Payment }

test "a variant's case is changed by clearing the old one" {
  (none_declared, stored) = (Rules.new([]), Sale { payment: :card(1) })
  expect none_declared.apply_to(stored, tree(`{"payment": {"cash": 2}}`)) fails json.Error { .. }
  expect none_declared.apply_to(stored, tree(`{"payment": {"card": null, "cash": 2}}`))
    == Sale { payment: :cash(2) }
}

data Folder is Json { name: Text, inside: List<Folder> = [] }

test "a type that contains itself can be deeper than json.parse allows" {
  var stored = Folder { name: "last" }
  for _ in 0..55 { stored = Folder { name: "next", inside: [stored] } }
  expect Rules.new([:fixed("inside")]).apply_to(stored, tree(`{"name": "top"}`))
    == Folder { ..stored, name: "top" }
}
