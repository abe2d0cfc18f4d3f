// Describes forbidden changes to whoever asked for them.
import json { Json, Tree }
import ./protection { Breach, Reason }
import ./value { Value }

// One forbidden change. `before` and `after` are null where the field is unset.
pub data Violation { path: Text, reason: Reason, before: Tree, after: Tree }

pub Violation is Json

// The values are left out, since a message may end up in a log.
pub Violation is Shown {
  fn text(self) -> Text { "{subject(@path)} {@reason.message}" }
}

pub fn subject(path: Str) -> Str {
  if path.is_empty() { "the record" } else { path }
}

pub fn describe(breaches: [Breach], stored: Value, proposed: Value) -> List<Violation> {
  breaches.map(breach => {
    path = breach.protection.path
    Violation {
      path: path.address(breach.keys),
      reason: breach.reason,
      before: path.value_in(stored, breach.keys).tree(),
      after: path.value_in(proposed, breach.keys).tree(),
    }
  })
}
