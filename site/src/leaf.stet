// What's kept of a page that the player has changed. Its map is invented again from its number.
import json { Json }
import ./rules/pairs { Pair }
import ./rules/treaties { Office, Treaties, Treaty }

pub type Leaf { signed: List<Treaty>, pub readonly followed: Pair }
pub Leaf is Json { is_saved = true }

pub proof fn reads_back(leaf: Leaf) { claim json.try_decode<Leaf>(json.encode(leaf)) == leaf }

pub fn Leaf.new(treaties: Treaties, followed: Pair) -> Leaf {
  claim result.followed == followed
  claim every a: Office {
    every b: Office { result.treaties().role(a, b) == treaties.role(a, b) }
  }

  Leaf { signed: treaties.list(), followed }
}

pub fn Leaf.treaties(self) -> Treaties {
  claim are_made_of(result, @signed)

  var treaties = Treaties()
  for treaty in @signed { treaties.set(treaty.first, treaty.second, treaty.role) }

  treaties
}

// Whether any two offices have a treaty that's in the list, or are strangers if it has none for
// them.
spec fn are_made_of(treaties: Treaties, signed: [Treaty]) -> Bool {
  every a: Office {
    every b: Office {
      (any treaty in signed {
        joins(treaty, a, b) and treaties.role(treaty.first, treaty.second) == treaty.role
      })
        or (treaties.role(a, b) == :stranger and every treaty in signed { not joins(treaty, a, b) })
    }
  }
}

spec fn joins(treaty: Treaty, a: Office, b: Office) -> Bool {
  (treaty.first, treaty.second) == (a, b) or (treaty.first, treaty.second) == (b, a)
}
