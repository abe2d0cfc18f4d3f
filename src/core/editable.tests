import json
import ./shape { Shape }

// `lines` is keyed by `id`.
fn read(record: Str) -> Value {
  var lists = copy shape.anything
  lists.add(["lines"], "id")
  lists.read(json.parse(record).tree()).value
}

fn is_same(path: Str, before: Str, after: Str) -> Bool {
  var editable = Editable {}
  editable.add(parts_of(Path.parse(path) else panic("it's a path")))
  answer = editable.sees_no_change(read(before), read(after))
  expect editable.sees_no_change(read(after), read(before)) == answer
  answer
}

test "an editable field doesn't count, and the others do" {
  expect is_same("a", `{"a":1,"b":1}`, each(`{"b":1.0}`, `{"a":{"c":[2]},"b":1}`))
  expect not is_same("a", `{"a":1,"b":1}`, each(`{"a":1}`, `{"a":1,"b":2}`, `{"b":1,"c":{}}`))
}

test "an object on the way counts as unset if it holds nothing else" {
  expect is_same("a.b.c", `{}`, each(`{"a":{}}`, `{"a":{"b":{}}}`, `{"a":{"b":{"c":1}}}`))
  expect not is_same(
    "a.b.c",
    each(`{}`, `{"a":{"b":{"c":1}}}`),
    each(`{"a":1}`, `{"a":[]}`, `{"a":{"c":{}}}`, `{"a":{"b":{"c":1,"d":1}}}`),
  )
}

test "a keyed list's items and their order always count" {
  stored = `{"lines":[{"id":1,"a":1},{"id":2}]}`
  expect is_same("lines[].a", stored, `{"lines":[{"id":1},{"id":2,"a":2}]}`)
  expect not is_same(
    "lines[].a",
    stored,
    each(`{}`, `{"lines":[{"id":2}]}`, `{"lines":[{"id":2},{"id":1,"a":1}]}`),
  )
  expect not is_same("lines[].a", `{}`, each(`{"lines":[]}`, `{"lines":{}}`, `{"lines":{"a":1}}`))
}
