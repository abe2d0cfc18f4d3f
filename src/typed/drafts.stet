// Works out the JSON that an update asks a typed record to have, and reads it as that type.

part of permitted

data Draft {
  stored_json: Tree,   // The stored record, with its defaults.
  before: Tree,        // The same, as the rules see it.
  whole_update: Tree,  // The update, with each keyed list sent whole, and with no versions.
  asked: Tree,         // The record that it asks for, which may not fit the type.
  asked_text: Text,    // The same, with the stored spelling of whatever is unchanged.
}

fn Rules.draft<T: Json>(self, stored: T, update: Tree) -> Draft {
  // It takes these steps, and only fails if one of them does.
  claim if tree_of(stored) returns stored_json
      and as_seen(stored_json, :null, @shape, type_of<T>) returns before
      and @without_edits(stored_json, update) returns expansion
      and @in_current_version(type_of<T>, stored_json, expansion) returns whole_update
      and merged(stored_json, whole_update, @shape) returns merge
      and with_nulls(merge, stored_json, whole_update, @shape, type_of<T>) returns asked
      and text_of(asked, stored, stored_json, @shape) returns asked_text {
    succeeds and identical(result, Draft { stored_json, before, whole_update, asked, asked_text })
  }

  claim if succeeds {
    tree_of(stored) returns stored_json
      and identical(result.stored_json, stored_json)
      and is_fresh(stored_json, update, @shape)
      and as_seen(stored_json, :null, @shape, type_of<T>) returns before
      and identical(result.before, before)
  }

  type = type_of<T>
  stored_json = tree_of(stored)
  expansion = @without_edits_as(type, stored_json, update)
  whole_update = @in_current_version(type, stored_json, expansion)

  // It's not merged with `before`, so that a Set that's left out keeps its order.
  merge = merged(stored_json, whole_update, @shape)
  asked = with_nulls(merge, stored_json, whole_update, @shape, type)
  before = as_seen(stored_json, :null, @shape, type)
  asked_text = text_of(asked, stored, stored_json, @shape)
  Draft { stored_json, before, whole_update, asked, asked_text }
}

// Like `without_edits`, but a refusal counts a stored Set's items in the order that the rules see.
fn Rules.without_edits_as(self, type: RecordType, stored: Tree, update: Tree) -> Tree {
  claim if @without_edits(stored, update) returns whole {
    succeeds and identical(result, whole)
  } else {
    fails
  }

  claim if succeeds { is_fresh(stored, update, @shape) }

  @without_edits(stored, update) catch Misshapen(error) {
    if type.has_unordered {
      _ = @without_edits(as_seen(stored, :null, @shape, type), update)
    }

    fail error
  }
}

fn Rules.in_current_version(self, type: RecordType, stored: Tree, take update: Tree) -> Tree {
  if not has_member_named(update, version_member) { return update }
  without_versions(update, merged(stored, update, @shape), type.layout.root, type.layout)
}

// Fails with a json.Error unless what's asked for is a T.
fn Draft.record<T: Json + Owned + Equal>(self, stored: T, shape: Shape) -> T {
  if not type_of<T>.keeps_text { return decoded_strictly<T>(@asked_text) }

  record = decoded_strictly<T>(@asked_text) catch json.Error { cause: :duplicate_name, .. } {
    // A stored raw value may repeat a name, which only the lenient reader takes.
    _ = decoded_strictly<T>(@asked.json())
    decoded<T>(@asked_text)
  }

  // An item that was sent in another spelling can only now be paired with the stored one.
  record_json = tree_of(record)
  if record_json == @asked or is_lossy(record) { return record }
  decoded<T>(text_of(record_json, stored, @stored_json, shape))
}

// json describes a name that the type doesn't have by its line and column, and the sender never
// sees that text. Only its wording tells this error from the others.
fn reworded(take error: json.Error) -> json.Error {
  reason: Str = error.reason
  if not (reason.starts_with("line ") and reason.contains(": the name at column ")) { return error }
  json.Error { path: error.path, reason: "{error.path} isn't a known field" }.with_logged_path("")
}
