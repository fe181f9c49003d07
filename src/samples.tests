// The species and moths that several modules' tests share.
import json
import ./genetics { Genome, Pair, Rank, Sex }
import ./species { Gene, Species }

const emperor_file: [u8] = embed "../examples/emperor.json"

pub fn emperor_json() -> Text { emperor_file.utf8_lossy() }

pub fn emperor() -> Species {
  json.decode<Species>(emperor_file) catch _ { panic("it's valid") }
}

// An emperor's genome from words such as "ground=rose/jade", each with the maternal allele first. A
// gene that isn't named has two copies of its commonest allele.
pub fn emperor_genome(sex: Sex, words: Str) -> Genome {
  pairs = emperor().genes.map(gene => {
    if words.words().filter_map(word => word.strip_prefix("{gene.name}=")) is [given] {
      (maternal, paternal) = given.cut('/')
      return Pair { maternal: rank_of(gene, maternal), paternal: rank_of(gene, paternal else "") }
    }

    commonest = gene.alleles.find_max_by(allele => allele.wild_share) else panic("it has alleles")
    Pair { maternal: commonest, paternal: commonest }
  })

  Genome { sex, pairs }
}

fn rank_of(gene: Gene, name: Str) -> Rank {
  gene.alleles.find_where(allele => allele.name == name) else panic("there's no such allele")
}
