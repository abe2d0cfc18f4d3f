// Turns a list of rules into Rules, and refuses those that couldn't be enforced as they're written.

part of permitted

// A rule can't be used as it's written.
pub data BadRule { path: Text, problem: RuleProblem }

pub table RuleProblem | message: Str {
  not_a_path          | "isn't a path"
  wrong_brackets      | "needs [] after each keyed list that it goes into, and nowhere else"
  not_a_field         | "has to end in a field's name to be a keyed list"
  two_keys            | "is given two different keys"
  other_list          | "goes into a list that the frozen field isn't in"
  bad_value           | "is compared with JSON that's too deep or repeats a name"
  no_field_to_edit    | "has to end in a field's name to be editable"
  editable_key        | "is the key of a list's items, so it can't be editable"
  also_protected      | "can't be both editable and protected"
}

pub BadRule is Shown {
  fn text(self) -> Text { "\"{printable(@path)}\" {@problem.message}" }
}

// The rules may come in any order, and a field may have several, which all apply.
pub fn Rules.new(rules: [Rule]) -> Rules fails BadRule {
  // No rule is dropped, added, or put on another field.
  claim if succeeds { are_made_from(result.protections, rules) }

  // A rule leaves out the fields that were made editable inside its own, and no others.
  claim if succeeds {
    every protection in result.protections { has_editable_of(protection, rules) }
  }

  editable = editable_fields(rules)
  var made = Rules { shape: keyed_lists(rules), protections: [], items: [] }
  for at, rule in rules {
    invariant are_made_from(made.protections, rules[..at])

    match rule {
      :keyed(path, _) => {
        list = made.resolve(path)
        made.items.push(Path { lists: list.lists + [list.fields] })
      }
      :fixed(path) => made.protect(path, :fixed, editable)
      :write_once(path) => made.protect(path, :write_once, editable)
      :increasing(path) => made.protect(path, :increasing, editable)
      :append_only(path) => made.protect(path, :append_only, editable)
      :frozen_when(path, condition) => {
        trigger = made.resolve_condition(condition, parse_path(path))
        made.protect(path, :frozen_when(trigger), editable)
      }
      :editable(path) => made.resolve_editable(path)
    }
  }

  made
}

fn keyed_lists(rules: [Rule]) -> Shape {
  var lists = copy shape.anything
  for rule in rules {
    :keyed(text, key) = rule else continue
    path = parse_path(text)
    if path.fields.is_empty() { fail BadRule { path: text, problem: :not_a_field } }
    if lists.at(path.names()).key is some(other) and other != key {
      fail BadRule { path: text, problem: :two_keys }
    }

    lists.add(path.names(), key)
  }

  lists
}

fn editable_fields(rules: [Rule]) -> Editable {
  claim if succeeds { is_made_from(result, rules) }

  var fields = copy editable.nothing
  for at, rule in rules {
    invariant is_made_from(fields, rules[..at])

    if rule is :editable(text) { fields.add(parts_of(parse_path(text))) }
  }

  fields
}

fn parse_path(text: Str) -> Path {
  Path.parse(text) else fail BadRule { path: text, problem: :not_a_path }
}

// Parses a path that a rule uses, and expects records to have the shape that it implies.
fn Rules.resolve(edit self, text: Str) -> Path {
  path = parse_path(text)
  if not @shape.agrees_with(path) { fail BadRule { path: text, problem: :wrong_brackets } }
  @shape.add(path.names())
  path
}

fn Rules.protect(edit self, text: Str, take kind: Kind, editable: Editable) {
  claim if succeeds {
    @protections.last() is some(added)
      and identical(@protections, old @protections + [added])
      and every rules: List<Rule> {
        if is_made_from(editable, rules) { has_editable_of(added, rules) }
      }
  }

  path = @resolve(text)
  inside = editable.at(parts_of(path))
  if inside.is_whole { fail BadRule { path: text, problem: :also_protected } }
  @protections.push(Protection { path, kind, editable: inside })
}

fn Rules.resolve_editable(edit self, text: Str) {
  path = @resolve(text)
  name = path.fields.last() else fail BadRule { path: text, problem: :no_field_to_edit }
  names = path.names()
  if @shape.at(names[..names.size - 1]).key == name {
    fail BadRule { path: text, problem: :editable_key }
  }
}

fn Rules.resolve_condition(edit self, condition: Condition, frozen: Path) -> Trigger {
  claim identical(@protections, old @protections)

  match condition {
    :one_of(text, values) => {
      path = @resolve_beside(text, frozen)
      (constants, written) = @read_constants(values, text, path)
      :one_of(path, constants, written)
    }
    :none_of(text, values) => {
      path = @resolve_beside(text, frozen)
      (constants, written) = @read_constants(values, text, path)
      :none_of(path, constants, written)
    }
    :all_of(parts) => :all_of(parts.map(part => @resolve_condition(part, frozen)))
    :any_of(parts) => :any_of(parts.map(part => @resolve_condition(part, frozen)))
  }
}

// In any other list, nothing would say which item is meant.
fn Rules.resolve_beside(edit self, text: Str, frozen: Path) -> Path {
  path = @resolve(text)
  if frozen.lists.first_items(path.lists.size) != path.lists {
    fail BadRule { path: text, problem: :other_list }
  }

  path
}

// Reads a condition's values as the field itself is read, so that keyed lists can be compared.
fn Rules.read_constants(self, raws: [RawJson], text: Str, path: Path) -> (List<Value>, List<Tree>) {
  {
    trees = raws.map(raw => json.parse(raw.text()).tree())
    (trees.map(tree => @shape.read_at(path, tree)), trees)
  } catch _ {
    fail BadRule { path: text, problem: :bad_value }
  }
}

// Whether there's a protection for each rule that isn't `keyed` or `editable`, in the same order.
spec fn are_made_from(protections: [Protection], rules: [Rule]) -> Bool {
  rule = rules.last() else return protections.is_empty()
  earlier = rules[..rules.size - 1]
  if rule is :keyed(_, _) | :editable(_) { return are_made_from(protections, earlier) }

  protection = protections.last() else return false
  are_made_from(protections[..protections.size - 1], earlier) and match (rule, protection.kind) {
    (:fixed(path), :fixed)
      | (:write_once(path), :write_once)
      | (:increasing(path), :increasing)
      | (:append_only(path), :append_only)
      | (:frozen_when(path, _), :frozen_when(_)) => Path.parse(path) == protection.path
    else => false
  }
}

spec fn has_editable_of(protection: Protection, rules: [Rule]) -> Bool {
  opaque

  start = parts_of(protection.path)
  every route: [Part] {
    if start.is_prefix_of(route) {
      agrees_at(route, editable_at(protection.editable, route[start.size..]), rules)
    }
  }
}

spec fn is_made_from(editable: Editable, rules: [Rule]) -> Bool {
  every route: [Part] { agrees_at(route, editable_at(editable, route), rules) }
}

// Whether what's `found` at the route is editable just if a rule says so, and has something
// editable just if a rule's path goes that way.
spec fn agrees_at(route: [Part], found: Editable, rules: [Rule]) -> Bool {
  opaque

  found.is_whole == (any rule in rules { editable_route(rule) is some(field) and field == route })
    and found.is_nothing() == (not any rule in rules {
      editable_route(rule) is some(field) and route.is_prefix_of(field)
    })
}

spec fn editable_route(rule: Rule) -> List<Part>? {
  :editable(text) = rule else return none
  parts_of(try Path.parse(text))
}
