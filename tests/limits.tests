// The limits that README.md warns of. Each may surprise a user, and is meant to stay as it is.
import json { Json }
import permitted { Forbidden, Rule, Rules, equals }
import ./support/helpers { applied, tree, verdict }

const no_rules = Rules.new([])

data Poll is Json { votes: Map<Int, Text?> }

test "an append-only Map of pairs can gain an entry, but can't fill one in" {
  (rules, stored) = ([Rule.append_only("votes")], json.decode<Poll>(`{"votes":[[1,null]]}`))
  expect verdict(rules, stored, `{"votes":[[1,"yes"]]}`) == "votes can only be added to"
  expect Rules.new(rules).apply_to(stored, tree(`{"votes":[[2,"yes"],[1,null]]}`)).votes
    == Map.of_pairs<Int, Text?>([(1, none), (2, "yes")])
}

data Card { last4: Text, is_debit: Bool = false }
data Bank { iban: Text }
type Pay = card(Card) | bank(Bank)
data Sale is Json { pay: Pay }

Card is Json { omits_defaults = true }
Pay is Json { tag = :member("type") }

test "changing a tagged case has to clear the old case's omitted defaults too" {
  stored = json.decode<Sale>(`{"pay":{"type":"card","last4":"1234"}}`)
  update = `{"pay":{"type":"bank","iban":"X","last4":null}}`
  expect no_rules.apply_to(stored, tree(update)) fails json.Error { path: "pay.is_debit", .. }
  expect no_rules.apply_to(stored, tree(update.replace("null", `null,"is_debit":null`)))
    == Sale { pay: :bank(Bank { iban: "X" }) }
}

data User { roles: Set<Text> }

User is Json { removed = ["tel"] }

const user = User { roles: Set.of<Text>(["admin"]) }

test "a mistyped null, a null for a Set's member and a removed field are ignored" {
  update = each(`{"nmae":null}`, `{"roles":{"admin":null}}`, `{"tel":"1"}`)
  expect no_rules.apply_to(user, tree(update)) == user
}

test "a json.Error's message escapes a line break twice" {
  update = `{"a\nb":1}`
  expect no_rules.apply_to(user, tree(update)) fails json.Error { path: `a\nb`, .. }
  expect verdict([], user, update) == `"a\x5cnb" isn't a known field`
}

data Visit is Json { at: Moment, n: Int }

test "a condition's value has to be spelled as the type writes it" {
  stored = json.decode<Visit>(`{"at":"2027-01-01T00:00:00Z","n":1}`)
  expect verdict([:frozen_when("n", equals("at", stored.at))], stored, `{"n":2}`) == "n is frozen"
  expect verdict([:frozen_when("n", equals("at", "2027-01-01T00:00:00Z"))], stored, `{"n":2}`)
    == "accepted"
}

data Counter is Json { n: i128, b: List<u8> }

test "a number or a list that's written as text can't rise or grow" {
  (rule, update, reason) = each(
    (Rule.increasing("n"), `{"n":"2"}`, "not_comparable"),
    (Rule.append_only("b"), `{"b":"AQI="}`, "not_appended"),
  )

  _ = Rules.new([rule]).apply_to(Counter { n: 1, b: [1] }, tree(update)) catch Forbidden(refusal) {
    expect refusal.violations.map(violation => violation.reason.name) == [reason]
    return
  }

  expect false
}

test "an editable field can unlock its record for the next update" {
  rules: List<Rule> = [:frozen_when("", equals("status", "paid")), :editable("status")]
  stored = `{"status":"paid","total":1}`
  expect applied(rules, stored, `{"status":null,"total":2}`)
    == "total can't change, since the record is frozen"
  expect applied(rules, stored, `{"status":null}`) == `{"total":1}`
  expect applied(rules, `{"total":1}`, `{"status":"paid","total":2}`)
    == `{"total":2,"status":"paid"}`
}

test "a condition doesn't see into a list without a key" {
  rules: List<Rule> = [:frozen_when("total", equals("payments.status", "paid"))]
  expect applied(rules, `{"total":1,"payments":[{"status":"paid"}]}`, `{"total":2}`)
    == `{"total":2,"payments":[{"status":"paid"}]}`
}

test "a refusal's JSON shows stored values that the sender didn't name" {
  (stored, update) = (tree(`{"login":{"hash":"s3cret"}}`), tree(`{"login":null}`))
  _ = Rules.new([:fixed("")]).apply(stored, update) catch Forbidden(refusal) {
    expect json.encode(refusal.violations).contains(`"before":{"hash":"s3cret"}`)
    expect not "{refusal}".contains("s3cret")
    return
  }

  expect false
}

test "in `apply`, edits that are sent to a list without a key replace it" {
  expect applied([], `{"tags":["a","b"]}`, `{"tags":{"add":["c"]}}`) == `{"tags":{"add":["c"]}}`
}
