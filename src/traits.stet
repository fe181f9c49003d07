// The lists of traits that a search and a forecast take, such as "ground:jade,bands:marbled".
import error
import ./genetics { Rank }
import ./species { Species }

// `gene` is a position among the species' genes.
pub data Trait { gene: Size, allele: Rank }

// Fails with a 400 that names `field`, unless every item is one of the species' traits.
pub fn parse(of: Species, field: Str, list: Str) -> List<Trait> {
  var traits = List<Trait>()
  for item in list.split(',') {
    traits.push(parse_item(of, item) catch refusal { fail error.with_field(refusal, field) })
  }

  traits
}

fn parse_item(of: Species, item: Str) -> Trait {
  (gene_name, rest) = item.cut(':')
  allele_name = rest else fail error.bad_request("That isn't a list like gene:allele,gene:allele.")
  gene = of.genes.find_where(it => it.name == gene_name)
    else fail error.bad_request("There's no such gene.")
  allele = of.genes[gene].alleles.find_where(it => it.name == allele_name)
    else fail error.bad_request("That gene has no such allele.")
  Trait { gene, allele }
}
