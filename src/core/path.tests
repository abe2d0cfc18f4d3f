import json

test "a path is names with dots between them" {
  expect Path.parse("") == Path { fields: [] }
  expect Path.parse("owner.e-mail") == Path { fields: ["owner", "e-mail"] }
  expect Path.parse(`labels.example\.com`) == Path { fields: ["labels", "example.com"] }
}

test "brackets go into each item of a list" {
  expect Path.parse("a.b[].c[].d") == Path { lists: [["a", "b"], ["c"]], fields: ["d"] }
  expect Path.parse("a[]") == Path { lists: [["a"]] }
  expect Path.parse(each("[]", "a.[]", "a[][]", "a[]b", "a[].", "a[")) is none
}

test "a path that may not mean what it seems to is refused" {
  expect Path.parse(each(".", "a.", ".a", "a..b", "a.*", "a[0]", "a]", `a\`, `a\b`)) is none
}

test "an address reads back as its path, or not at all if it escapes a control character" (
  names: List<Text>,
) {
  path = Path { fields: names.filter(name => not name.is_empty()) }
  is_escaped = names.any(name => name.chars.any(is_control))
  expect Path.parse(path.address([])) == if is_escaped { none } else { path }
}

test "a path finds a nested value, or finds that it's unset" {
  record = Value.of(json.parse(`{"a": {"b": "c"}}`).tree())
  expect (try Path.parse("a.b")).value_in(record, []) == :text("c")
  expect (try Path.parse(each("b", "a.c", "a.b.c"))).value_in(record, []) == :unset
}

// A member of an object, or an item of a keyed list.
type Step = member(Text) | item(Text)

fn address_of(steps: [Step]) -> Text {
  var address = ""
  for step in steps {
    address = match step {
      :member(name) => member_address(address, name)
      :item(key) => item_address(address, "id={shortened(json.quote(key))}")
    }
  }

  address
}

test "no two places have the same address" {
  long = "a".repeat(longest_in_full + 1)
  names: List<Text> = [
    "",
    "a",
    "a.a",
    ".",
    `\`,
    `a\`,
    "\n",
    `\n`,
    "*",
    `""`,
    `[""]`,
    `[id="a"]`,
    `a"].a[id="a`,
    long,
    "{long}b",
    shortened(long),
    member_address("", long),
    shortened(json.quote(long)),
  ]

  steps = names.map(name => Step.member(name)) + names.map(name => Step.item(name))
  var addresses = Set.of([address_of([])])
  for first in steps {
    expect addresses.add(address_of([first]))
    for second in steps {
      expect addresses.add(address_of([first, second]))
      for third in steps { expect addresses.add(address_of([first, second, third])) }
    }
  }
}

test "a parent's address is shortened only if it's over 1,000 bytes, and stays its own" {
  parent = "a".repeat(1_000)
  expect member_address(parent, "x") == "{parent}.x"

  name = each("x", "")
  short = member_address("{parent}a", name)
  expect short.size < 100 and short != member_address("{parent}b", name)
  expect short != member_address(member_address("", shortened_parent("{parent}a")), name)
}
