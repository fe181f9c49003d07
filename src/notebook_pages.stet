// The wording of a moth's page in the notebook, and the proof that no page rules out its genes.
import json { Json }
import ./access { Viewer }
import ./deduction
import ./genetics { Genome, Looks, Pair, Rank }
import ./moths { MothView }
import ./notebook { Entry, Sighting, Verdict }
import ./numbering { position_of }
import ./sightings
import ./species { Gene, Species }
import ./state { Number, State }

pub data Page is Json { moth: MothView, genes: List<GeneView> }

// `shows` is null if the gene is masked.
pub data GeneView {
  gene: Text,
  shows: Text?,
  must_carry: List<Text>,
  might_carry: List<Text>,
  cannot_carry: List<Text>,
  possible_pairs: List<Text>,
}

GeneView is Json { writes_null = true }

// Whether there's a view of each gene, and each is true of a moth with this genome.
spec fn are_true_of(views: [GeneView], of: Species, genome: Genome) -> Bool {
  views.size == genome.pairs.size == of.genes.size
    and every at, view in views { view.is_true_of(of.genes[at], genome.pairs[at]) }
}

spec fn GeneView.is_true_of(self, gene: Gene, pair: Pair) -> Bool {
  (one, other) = (min(pair.maternal, pair.paternal), max(pair.maternal, pair.paternal))
  if other >= gene.alleles.size { return false }

  (first, second) = (gene.alleles[one].name, gene.alleles[other].name)
  @gene == gene.name
    and names_pair(@possible_pairs, gene, pair)
    and (every name in @must_carry { name == first or name == second })
    and every name in @cannot_carry {
      any rank, allele in gene.alleles { allele.name == name and rank != one and rank != other }
    }
}

// A page for each of these moths, which all have to be the viewer's.
pub fn pages(state: State, viewer: Viewer, of: Species, numbers: [Number]) -> List<Page> {
  // No page rules out the genes that are saved for its moth.
  claim if succeeds and state.is_explained() and state.species.row(of.name) == some(of) {
    result.size == numbers.size and every at, page in result {
      page.moth.number == numbers[at]
        and state.genome_at(viewer.key(of.name, numbers[at])) is some(genome)
        and are_true_of(page.genes, of, genome)
    }
  }

  seen = sightings.read(state, viewer, of)
  entries = notebook.entries(of, seen, numbers.map(number => position_of(number)))
  views = numbers.map(number => moths.view_by_number(state, viewer, of, number))
  pages_from_entries(of, views, seen, entries)
}

// Makes a page of each moth's view and its entries. It's given no State, for the sake of
// secrecy.stet's proof.
fn pages_from_entries(
  of: Species,
  views: [MothView],
  seen: [Sighting],
  entries: [List<Entry>],
) -> List<Page> {
  List.filled_by(views.size, at => Page {
    moth: views[at],
    genes: gene_views(of, seen[position_of(views[at].number)].looks, entries, at),
  })
}

// `entries` has a list for each gene, and `at` is this moth's place in those.
fn gene_views(of: Species, looks: Looks, entries: [List<Entry>], at: Size) -> List<GeneView> {
  require entries.size == of.genes.size, every column in entries { at < column.size }
  claim result.size == of.genes.size
  claim every genome: Genome {
    if genome.is_of(of)
        and every gene, column in entries { column[at].is_true_of(genome.pairs[gene]) } {
      are_true_of(result, of, genome)
    }
  }

  List.filled_by(of.genes.size, gene => gene_view(of.genes[gene], looks[gene], entries[gene][at]))
}

fn gene_view(gene: Gene, shown: Rank?, entry: Entry) -> GeneView {
  claim every pair: Pair {
    if entry.is_true_of(pair) and max(pair.maternal, pair.paternal) < gene.alleles.size {
      result.is_true_of(gene, pair)
    }
  }

  GeneView {
    gene: gene.name,
    shows: shown.map(allele => gene.alleles[allele].name),
    must_carry: alleles_with(:must, gene, entry),
    might_carry: alleles_with(:might, gene, entry),
    cannot_carry: alleles_with(:cannot, gene, entry),
    possible_pairs: pair_names(gene, entry),
  }
}

fn alleles_with(verdict: Verdict, gene: Gene, entry: Entry) -> List<Text> {
  claim every name in result {
    any rank, allele in gene.alleles {
      allele.name == name and entry.verdicts.get(rank) == some(verdict)
    }
  }

  var names = List<Text>()
  for rank, allele in gene.alleles {
    if entry.verdicts[rank] == verdict { names.push(allele.name) }
  }

  names
}

// Names such as "rose/jade", with the dominant allele first, whichever parent it came from.
fn pair_names(gene: Gene, entry: Entry) -> List<Text> {
  claim every pair: Pair {
    if entry.pairs.has(pair) and max(pair.maternal, pair.paternal) < gene.alleles.size {
      names_pair(result, gene, pair)
    }
  }

  var names = List<Text>()
  for one in 0..gene.alleles.size {
    for other in one..gene.alleles.size {
      invariant every pair: Pair {
        if entry.pairs.has(pair)
            and max(pair.maternal, pair.paternal) < gene.alleles.size
            and deduction.comes_before(pair, one, other) {
          names_pair(names, gene, pair)
        }
      }

      if entry.pairs.has(Pair { maternal: one, paternal: other })
          or entry.pairs.has(Pair { maternal: other, paternal: one }) {
        names.push("{gene.alleles[one].name}/{gene.alleles[other].name}")
      }
    }
  }

  names
}

spec fn names_pair(names: [Text], gene: Gene, pair: Pair) -> Bool {
  (one, other) = (min(pair.maternal, pair.paternal), max(pair.maternal, pair.paternal))
  other < gene.alleles.size and any name in names {
    name == "{gene.alleles[one].name}/{gene.alleles[other].name}"
  }
}
