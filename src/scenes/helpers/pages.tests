// Notebook pages as the scenes read them, and how they're checked against the genes on disk.
import json { Json }
import server/scenarios { TestClient, as_user }
import /src/moths
import /src/species { Species }
import ./players { send_login }

// The names of a moth's maternal and paternal alleles, gene by gene.
pub type NamedPairs = List<(Text, Text)>

pub data SentPage is Json { moth: moths.MothView, genes: List<SentGene> }

pub data SentGene {
  shows: Text?,
  must_carry: List<Text>,
  might_carry: List<Text>,
  cannot_carry: List<Text>,
  possible_pairs: List<Text>,
}

pub fn sent_pages(player: TestClient, kind: Str, count: Int) -> List<SentPage> {
  List.filled_by(count, at => {
    json.decode<SentPage>(player.get("/species/{kind}/notebook/{at + 1}").body)
  })
}

// The true genes of each of the player's moths, by its number.
fn genes_on_disk(player_id: Str, of: Species) -> Map<Int, NamedPairs> {
  genomes = Map.of(scenarios.stored_rows("genomes"), row => (row.key, row.value))
  var genes = Map<Int, NamedPairs>()
  for row in scenarios.stored_rows("moths") {
    (owner, kind, number) = json.decode<(Text, Text, Int)>("[{row.key}]")
    if owner != player_id or kind != of.name { continue }

    genome_id = json.parse(row.value).at("row").at("genome_id").text()
    genome = json.parse(genomes.get(genome_id) else panic("a moth has a genome"))
    genes[number] = List.filled_by(of.genes.size, at => {
      (alleles, ranks) = (of.genes[at].alleles, genome.at("pairs").item(at))
      (copy alleles[ranks.at("maternal").int()].name, copy alleles[ranks.at("paternal").int()].name)
    })
  }

  genes
}

// The page's proof leaves out `shows`, `might_carry` and the moth's traits.
fn check_unproved_parts(page: SentPage, of: Species, pairs: NamedPairs) {
  var masked = Set<Text>()
  for at, gene in of.genes {
    (sent, (one, other)) = (page.genes[at], pairs[at])
    dominant = gene.alleles.first_where(allele => allele.name == one or allele.name == other)
      else panic("they're this gene's alleles")
    shown: Text? = if masked.has(gene.name) { none } else { dominant.name }
    if shown is not none { masked.extend(dominant.masks) }
    expect sent.shows == shown and page.moth.traits.get(gene.name) == some(shown)

    names: List<Text> = gene.alleles.map(allele => allele.name)
    expect (sent.must_carry + sent.might_carry + sent.cannot_carry).sorted() == names.sorted()
  }
}

pub fn check_notebook(name: Str, of: Species, moth_count: Int) {
  login = send_login(name)
  player = as_user(name).with_login(login)
  truth = genes_on_disk(login.text_at("id"), of)
  expect truth.size == moth_count
  for number, pairs in truth {
    page = json.decode<SentPage>(player.get("/species/{of.name}/notebook/{number}").body)
    check_unproved_parts(page, of, pairs)
    for gene, (one, other) in pairs {
      SentGene { must_carry, cannot_carry, possible_pairs, .. } = page.genes[gene]
      expect must_carry.all(allele => allele == one or allele == other)
      expect not cannot_carry.has(one) and not cannot_carry.has(other)
      expect possible_pairs.has("{one}/{other}") or possible_pairs.has("{other}/{one}")
      if page.moth.origin is :bred(birth) {
        (hers, his) = (truth[birth.mother][gene], truth[birth.father][gene])
        expect (one == hers.0 or one == hers.1) and (other == his.0 or other == his.1)
      }
    }
  }
}
