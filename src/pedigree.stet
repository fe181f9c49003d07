// Who is whose child, among the moths that one player has seen.

// Where a moth is in the list of its player's sightings, from 0. It isn't the moth's number, and
// numbering.stet converts between the two.
pub type Position = Size

pub data Parents { mother: Position, father: Position }

// Two parents, and their children from all of their clutches.
pub data Family { parents: Parents, children: List<Position> }

pub type Pedigree { pub readonly families: List<Family>, families_by_moth: List<List<Size>> }

// `parentage` has each moth's parents, if they're known.
pub fn Pedigree.new(parentage: [Parents?]) -> Pedigree {
  claim every family in result.families { family.is_in(parentage) }

  families = group_by_parents(parentage)
  var families_by_moth = List.filled(parentage.size, List<Size>())
  for at, family in families {
    families_by_moth[family.parents.mother].push(at)
    families_by_moth[family.parents.father].push(at)
    for child in family.children { families_by_moth[child].push(at) }
  }

  Pedigree { families, families_by_moth }
}

// The indexes in `families` of those that have this moth as a parent or a child.
pub fn Pedigree.families_with(self, moth: Position) -> [Size] { @families_by_moth[moth] }

pub spec fn Family.is_in(self, parentage: [Parents?]) -> Bool {
  @children.size > 0 and every child in @children {
    child < parentage.size and parentage[child] == some(@parents)
  }
}

fn group_by_parents(parentage: [Parents?]) -> List<Family> {
  claim every family in result { family.is_in(parentage) }

  var families = Map<Parents, Family>()
  for child, known in parentage {
    invariant every parents, family in families {
      family.parents == parents and family.is_in(parentage)
    }

    parents = known else continue
    families.get_or_insert(parents, Family { parents, children: [] }).children.push(child)
  }

  families.values()
}
