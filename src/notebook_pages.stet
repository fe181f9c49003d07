// The routes for a player's notebook, which has a page for each moth that they've seen.
import json { Json }
import server/http { Request, SignedIn }
import server/verbs { Verbs }
import ./access { Viewer }
import ./genetics { Pair, Rank }
import ./moths { MothView }
import ./notebook { Entry, Sighting, Verdict }
import ./paging { Listing }
import ./pedigree { Parents }
import ./species { Gene, Species }
import ./state { Moth, State, database }

pub fn add_routes(edit router: http.Router<Text>) {
  router.read("GET /species/:species/notebook", list)
  router.read("GET /species/:species/notebook/:number", show)
}

data Page is Json { moth: MothView, genes: List<GeneView> }

// `shows` is null if the gene is masked.
data GeneView {
  gene: Text,
  shows: Text?,
  must_carry: List<Text>,
  might_carry: List<Text>,
  cannot_carry: List<Text>,
  possible_pairs: List<Text>,
}

GeneView is Json { writes_null = true }

// A page takes far more work than another list's item does.
type PageCount = Int where 1 <= it <= 10
data PagesQuery is http.Query { from: Text = "", limit: PageCount = 10 }

// The newest come first.
fn list(
  caller: SignedIn<Text>,
  request: Request,
  species: Str,
  query: PagesQuery,
) -> Listing<Page> {
  database.read(request, state => {
    viewer = access.viewer_for(caller)
    of = state.species_named(species)
    rows = state.moths.all().under((viewer.id(), of.name)).reversed()
    numbers = rows.page(query.from, query.limit, ((_, _, number), _) => some(number))
    Listing { items: pages(state, viewer, of, numbers.items), next: numbers.next }
  })
}

fn show(caller: SignedIn<Text>, request: Request, species: Str, number: Int) -> Page {
  database.read(request, state => {
    viewer = access.viewer_for(caller)
    of = state.species_named(species)
    _ = viewer.moth(state, of.name, number)  // This fails unless they have such a moth.
    pages(state, viewer, of, [number])[0]
  })
}

// Moths are numbered from 1 without gaps, so each one's sighting is at its number less one.
fn pages(state: State, viewer: Viewer, of: Species, numbers: [Int]) -> List<Page> {
  var seen = List<Sighting>()
  for row in state.moths.all().under((viewer.id(), of.name)) {
    seen.push(sighting_of(viewer.open(row.value())))
  }

  entries = notebook.entries(of, seen, numbers.map(number => Size(number - 1)))
  List.filled_by(numbers.size, at => Page {
    moth: moths.view_by_number(state, viewer, of, numbers[at]),
    genes: List.filled_by(of.genes.size, gene => {
      gene_view(of.genes[gene], seen[numbers[at] - 1].looks[gene], entries[gene][at])
    }),
  })
}

fn sighting_of(moth: Moth) -> Sighting {
  parents: Parents? = match moth.origin {
    :bred(birth) => Parents { mother: birth.mother - 1, father: birth.father - 1 }
    :wild | :borrowed(_) => none
  }

  Sighting { looks: moth.looks, parents }
}

fn gene_view(gene: Gene, shown: Rank?, entry: Entry) -> GeneView {
  GeneView {
    gene: gene.name,
    shows: shown.map(allele => gene.alleles[allele].name),
    must_carry: alleles_with(:must, gene, entry),
    might_carry: alleles_with(:might, gene, entry),
    cannot_carry: alleles_with(:cannot, gene, entry),
    possible_pairs: pair_names(gene, entry),
  }
}

fn alleles_with(verdict: Verdict, gene: Gene, entry: Entry) -> List<Text> {
  var names = List<Text>()
  for rank, allele in gene.alleles {
    if entry.verdicts[rank] == verdict { names.push(allele.name) }
  }

  names
}

// Names such as "rose/jade", with the dominant allele first, whichever parent it came from.
fn pair_names(gene: Gene, entry: Entry) -> List<Text> {
  var names = List<Text>()
  for one in 0..gene.alleles.size {
    for other in one..gene.alleles.size {
      if entry.pairs.has(Pair { maternal: one, paternal: other })
          or entry.pairs.has(Pair { maternal: other, paternal: one }) {
        names.push("{gene.alleles[one].name}/{gene.alleles[other].name}")
      }
    }
  }

  names
}
