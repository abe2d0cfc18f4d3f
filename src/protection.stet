// Decides which changes are forbidden.
import ./path { Path }
import ./value { Value }

pub type Kind = fixed | write_once

// A rule whose path has been parsed.
pub data Protection { path: Path, kind: Kind }

pub table Reason | message: Str {
  fixed          | "can't be changed"
  already_set    | "is already set"
}

// Says why the record can't change in this way, or returns none if this protection allows it.
pub fn Protection.objection(self, stored: Value, proposed: Value) -> Reason? {
  before = @path.value_in(stored)
  after = @path.value_in(proposed)
  if before == after { return none }

  match @kind {
    :fixed => :fixed
    :write_once => if before is :unset { none } else { :already_set }
  }
}

// One place where a change is forbidden.
pub data Breach { protection: read Protection, reason: Reason }

pub fn find_breaches(protections: [Protection], stored: Value, proposed: Value) -> List<Breach> {
  from protections

  var breaches = List<Breach>()
  for protection in protections {
    if protection.objection(stored, proposed) is some(reason) {
      breaches.push(Breach { protection, reason })
    }
  }

  breaches
}
