// A Map's key may have several spellings, and clearing its entry must never silently do nothing.
import json { Json }
import permitted { Rules }
import uuid { Uuid }
import ./helpers { tree, verdict }

const no_rules = Rules.new([])
const stored_id = "aaaaaaaa-aaaa-4aaa-8aaa-aaaaaaaaaaaa"

data Access is Json { grants: Map<Uuid, Int> }

fn grant(id: Str, value: Str) -> Text { "\{\"grants\":\{\"{id}\":{value}}}" }

test "clearing an entry under another spelling is refused, as setting it is" {
  stored = json.decode<Access>(grant(stored_id, "1"))
  expect no_rules.apply_to(stored, tree(grant(stored_id, "null"))).grants.is_empty()

  capitals = stored_id.upper_ascii()
  expect no_rules.apply_to(stored, tree(grant(capitals, "null"))) fails json.Error { .. }

  name = each<Text>(capitals, stored_id[1..])
  expect verdict([], stored, grant(name, "null")) == verdict([], stored, grant(name, "2"))

  other = grant("bbbbbbbb-bbbb-4bbb-8bbb-bbbbbbbbbbbb", "null")
  expect no_rules.apply_to(stored, tree(other)) == stored
}
