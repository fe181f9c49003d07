// The routes for a player's notebook, which has a page for each moth that they've seen.
import json { Json }
import server/http { Request, SignedIn }
import server/verbs { Verbs }
import ./access { Viewer }
import ./deduction
import ./genetics { Genome, Looks, Pair, Rank, Sex }
import ./lists { Listing, listing_of }
import ./moths { MothView }
import ./notebook { Entry, Sighting, Verdict }
import ./search { Candidate, Filter }
import ./sightings
import ./species { Gene, Species }
import ./state { MothTable, State, database }
import ./traits { Trait }

pub fn add_routes(edit router: http.Router<Text>) {
  router.read("GET /species/:species/notebook", list)
  router.read("GET /species/:species/notebook/:number", show)
}

pub data Page is Json { moth: MothView, genes: List<GeneView> }

// `shows` is null if the gene is masked.
pub data GeneView {
  gene: Text,
  shows: Text?,
  must_carry: List<Text>,
  might_carry: List<Text>,
  cannot_carry: List<Text>,
  possible_pairs: List<Text>,
}

GeneView is Json { writes_null = true }

// A page takes far more work than another list's item does.
pub type NotebookLimit = Int where 1 <= it <= 10

pub data NotebookQuery {
  from: Text = "",
  limit: NotebookLimit = 10,
  sex: Sex?,
  shows: Text?,
  must_carry: Text?,
  could_carry: Text?,
}

// An empty filter is refused, and isn't taken for one that was left out.
pub NotebookQuery is http.Query { null_is_none = false }

fn NotebookQuery.filter(self, of: Species) -> Filter {
  Filter {
    sex: @sex,
    shows: traits_in(of, "shows", @shows),
    must_carry: traits_in(of, "must_carry", @must_carry),
    could_carry: traits_in(of, "could_carry", @could_carry),
  }
}

// Repeats are dropped, so that a long list is no more work than a short one.
fn traits_in(of: Species, field: Str, given: Text?) -> List<Trait> {
  Set.of(traits.parse(of, field, given else return [])).keys()
}

// The newest come first.
fn list(
  caller: SignedIn<Text>,
  request: Request,
  species: Str,
  query: NotebookQuery,
) -> Listing<Page> {
  database.read(request, state => listing(state, access.viewer_for(caller), species, query))
}

pub fn listing(state: State, viewer: Viewer, species: Str, query: NotebookQuery) -> Listing<Page> {
  of = state.species_named(species)
  filter = query.filter(of)
  numbers = if filter == Filter {} {
    newest(state.moths, viewer, of, query.from, query.limit)
  } else {
    matching(state.moths, viewer, of, sightings.read(state, viewer, of), filter, query)
  }

  Listing { items: pages(state, viewer, of, numbers.items), next: numbers.next }
}

fn newest(
  all_moths: MothTable,
  viewer: Viewer,
  of: Species,
  from: Str,
  limit: Int,
) -> Listing<Int> {
  rows = all_moths.all().under((viewer.id(), of.name)).reversed()
  listing_of(rows.page(from, limit, ((_, _, number), _) => some(number)))
}

// `next` comes after the last moth that was examined, whether or not that one matched.
fn matching(
  all_moths: MothTable,
  viewer: Viewer,
  of: Species,
  seen: [Sighting],
  filter: Filter,
  query: NotebookQuery,
) -> Listing<Int> {
  rows = all_moths.all().under((viewer.id(), of.name)).reversed()
  candidates = rows.page(query.from, seen.size, ((_, _, number), stored) => {
    some(Candidate { moth: number - 1, sex: viewer.open(stored).sex })
  })

  found = search.find(of, seen, filter, candidates.items, query.limit, search.work_per_reply)
  Listing {
    items: found.moths.map(moth => moth + 1),
    next: newest(all_moths, viewer, of, query.from, found.examined).next,
  }
}

fn show(caller: SignedIn<Text>, request: Request, species: Str, number: Int) -> Page {
  database.read(request, state => look_up(state, access.viewer_for(caller), species, number))
}

pub fn look_up(state: State, viewer: Viewer, species: Str, number: Int) -> Page {
  of = state.species_named(species)
  _ = viewer.moth(state, of.name, number)  // This fails unless they have such a moth.
  pages(state, viewer, of, [number])[0]
}

// Whether there's a view of each gene, and each is true of a moth with this genome.
spec fn are_true_of(views: [GeneView], of: Species, genome: Genome) -> Bool {
  views.size == genome.pairs.size == of.genes.size
    and every at, view in views { view.is_true_of(of.genes[at], genome.pairs[at]) }
}

spec fn GeneView.is_true_of(self, gene: Gene, pair: Pair) -> Bool {
  (one, other) = (min(pair.maternal, pair.paternal), max(pair.maternal, pair.paternal))
  if other >= gene.alleles.size { return false }

  (first, second) = (gene.alleles[one].name, gene.alleles[other].name)
  @gene == gene.name
    and names_pair(@possible_pairs, gene, pair)
    and (every name in @must_carry { name == first or name == second })
    and every name in @cannot_carry {
      any rank, allele in gene.alleles { allele.name == name and rank != one and rank != other }
    }
}

fn pages(state: State, viewer: Viewer, of: Species, numbers: [Int]) -> List<Page> {
  // No page rules out the genes that are saved for its moth.
  claim if succeeds and state.is_explained() and state.species.row(of.name) == some(of) {
    result.size == numbers.size and every at, page in result {
      page.moth.number == numbers[at]
        and state.genome_at(viewer.key(of.name, numbers[at])) is some(genome)
        and are_true_of(page.genes, of, genome)
    }
  }

  seen = sightings.read(state, viewer, of)
  spec truth = sightings.true_genomes(state, viewer, of, seen.size)
  entries = notebook.entries(of, seen, numbers.map(number => Size(number - 1)))
  prove if state.is_explained() and state.species.row(of.name) == some(of) {
    every at, number in numbers {
      1 <= number <= seen.size
        and state.genome_at(viewer.key(of.name, number)) is some(genome)
        and identical(truth[number - 1], genome)
        and genome.is_of(of)
        and every gene, column in entries { column[at].is_true_of(genome.pairs[gene]) }
    }
  }

  views = numbers.map(number => moths.view_by_number(state, viewer, of, number))
  bind(of, views, seen, entries)
}

// Puts each moth together with its entries. It's given no State, for the sake of secrecy.stet's
// proof.
fn bind(of: Species, views: [MothView], seen: [Sighting], entries: [List<Entry>]) -> List<Page> {
  List.filled_by(views.size, at => Page {
    moth: views[at],
    genes: gene_views(of, seen[views[at].number - 1].looks, entries, at),
  })
}

// `entries` has a list for each gene, and `at` is this moth's place in those.
fn gene_views(of: Species, looks: Looks, entries: [List<Entry>], at: Size) -> List<GeneView> {
  require entries.size == of.genes.size, every column in entries { at < column.size }
  claim result.size == of.genes.size
  claim every genome: Genome {
    if genome.is_of(of)
        and every gene, column in entries { column[at].is_true_of(genome.pairs[gene]) } {
      are_true_of(result, of, genome)
    }
  }

  List.filled_by(of.genes.size, gene => gene_view(of.genes[gene], looks[gene], entries[gene][at]))
}

fn gene_view(gene: Gene, shown: Rank?, entry: Entry) -> GeneView {
  claim every pair: Pair {
    if entry.is_true_of(pair) and max(pair.maternal, pair.paternal) < gene.alleles.size {
      result.is_true_of(gene, pair)
    }
  }

  GeneView {
    gene: gene.name,
    shows: shown.map(allele => gene.alleles[allele].name),
    must_carry: alleles_with(:must, gene, entry),
    might_carry: alleles_with(:might, gene, entry),
    cannot_carry: alleles_with(:cannot, gene, entry),
    possible_pairs: pair_names(gene, entry),
  }
}

fn alleles_with(verdict: Verdict, gene: Gene, entry: Entry) -> List<Text> {
  claim every name in result {
    any rank, allele in gene.alleles {
      allele.name == name and entry.verdicts.get(rank) == some(verdict)
    }
  }

  var names = List<Text>()
  for rank, allele in gene.alleles {
    if entry.verdicts[rank] == verdict { names.push(allele.name) }
  }

  names
}

// Names such as "rose/jade", with the dominant allele first, whichever parent it came from.
fn pair_names(gene: Gene, entry: Entry) -> List<Text> {
  claim every pair: Pair {
    if entry.pairs.has(pair) and max(pair.maternal, pair.paternal) < gene.alleles.size {
      names_pair(result, gene, pair)
    }
  }

  var names = List<Text>()
  for one in 0..gene.alleles.size {
    for other in one..gene.alleles.size {
      invariant every pair: Pair {
        if entry.pairs.has(pair)
            and max(pair.maternal, pair.paternal) < gene.alleles.size
            and deduction.comes_before(pair, one, other) {
          names_pair(names, gene, pair)
        }
      }

      if entry.pairs.has(Pair { maternal: one, paternal: other })
          or entry.pairs.has(Pair { maternal: other, paternal: one }) {
        names.push("{gene.alleles[one].name}/{gene.alleles[other].name}")
      }
    }
  }

  names
}

spec fn names_pair(names: [Text], gene: Gene, pair: Pair) -> Bool {
  (one, other) = (min(pair.maternal, pair.paternal), max(pair.maternal, pair.paternal))
  other < gene.alleles.size and any name in names {
    name == "{gene.alleles[one].name}/{gene.alleles[other].name}"
  }
}
