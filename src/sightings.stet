// Reads a player's moths as the sightings that their notebook is made from.
import ./access { Viewer }
import ./genetics { Genome }
import ./notebook { Sighting }
import ./numbering { number_at, numbered, position_of }
import ./pedigree { Parents }
import ./species { Species }
import ./state { Moth, MothTable, State, moth_in }

// Each moth's sighting is at its Position.
pub fn read(state: State, viewer: Viewer, of: Species) -> List<Sighting> {
  // The saved genomes are among those that the notebook never rules out.
  claim if state.is_explained() and state.species.row(of.name) == some(of) {
    notebook.could_be(true_genomes(state, viewer, of, result.size), of, result)
  }

  seen = walk(state.moths, viewer, of)
  proof saved_genes_fit(state, viewer, of, seen)
  seen
}

// This takes the one table, so that secrecy.stet's proof needn't look inside its loop.
fn walk(moths: MothTable, viewer: Viewer, of: Species) -> List<Sighting> {
  claim are_sightings(result, moths, viewer, of)

  var seen = List<Sighting>()
  for row in moths.all().under((viewer.id(), of.name)) {
    invariant every at, sighting in seen {
      moth_in(moths, viewer.key(of.name, numbered(at))) is some(moth)
        and is_sighting_of(sighting, moth)
    }

    invariant every number: Int {
      if moths.row(viewer.key(of.name, number)) is not none {
        number <= seen.size or _rest.rows_left().has(viewer.key(of.name, number))
      }
    }

    if row.key().2 != number_at(seen.size) { panic("moths are numbered from 1 without gaps") }
    seen.push(sighting_of(viewer.open(row.value())))
  }

  seen
}

// Whether these are of all the viewer's moths, in order, and of no others.
spec fn are_sightings(seen: [Sighting], moths: MothTable, viewer: Viewer, of: Species) -> Bool {
  (every number: Int {
    moths.row(viewer.key(of.name, number)) is none or number <= seen.size
  })
    and every at: Size {
      if at < seen.size {
        moth_in(moths, viewer.key(of.name, numbered(at))) is some(moth)
          and is_sighting_of(seen[at], moth)
      }
    }
}

spec fn is_sighting_of(sighting: Sighting, moth: Moth) -> Bool {
  sighting.looks == moth.looks
    and if moth.origin is :bred(birth) {
      sighting.parents is some(parents)
        and numbered(parents.mother) == birth.mother
        and numbered(parents.father) == birth.father
    } else {
      sighting.parents is none
    }
}

// The saved genomes of the viewer's first `count` moths.
pub spec fn true_genomes(state: State, viewer: Viewer, of: Species, count: Size) -> [Genome] {
  claim result.size == count
  claim every at in 0..count {
    if state.genome_at(viewer.key(of.name, numbered(at))) is some(genome) {
      identical(result[at], genome)
    }
  }

  if count == 0 { return [] }
  last = state.genome_at(viewer.key(of.name, count)) else Genome { sex: :female, pairs: [] }
  true_genomes(state, viewer, of, count - 1) + [last]
}

proof fn saved_genes_fit(state: State, viewer: Viewer, of: Species, seen: List<Sighting>) {
  require seen.size <= 1 << 48, are_sightings(seen, state.moths, viewer, of)
  claim if state.is_explained() and state.species.row(of.name) == some(of) {
    notebook.could_be(true_genomes(state, viewer, of, seen.size), of, seen)
  }
}

fn sighting_of(moth: Moth) -> Sighting {
  parents: Parents? = match moth.origin {
    :bred(birth) => Parents { mother: position_of(birth.mother), father: position_of(birth.father) }
    :wild | :borrowed(_) => none
  }

  Sighting { looks: moth.looks, parents }
}
