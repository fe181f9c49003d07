// What a wing pattern is worth, and the cabinet of the rarest that a player has bred.
import ./genetics { Looks, Rank }
import ./species { Gene, Species }

pub const cabinet_size = 10

// A trait earns ten points each time that its chance of showing in the wild halves.
pub fn trait_points(gene: Gene, shown: Rank) -> Size {
  // It shows if both copies are this allele or a more recessive one, unless both are the latter.
  total = gene.alleles.sum(allele => allele.wild_share)
  more_recessive = gene.alleles[shown + 1..].sum(allele => allele.wild_share)
  as_recessive = more_recessive + gene.alleles[shown].wild_share
  one_in = F64(total.pow(2)) / F64(as_recessive.pow(2) - more_recessive.pow(2))
  (10.0 * one_in.log2()).round().to_int() else panic("every allele occurs in the wild")
}

// Wild genes are independent, so the points of the traits that show add up to the pattern's.
pub fn points(of: Species, looks: Looks) -> Size {
  var sum = 0
  for at, gene in of.genes {
    if looks[at] is some(shown) { sum += trait_points(gene, shown) }
  }

  sum
}

// `moth` is the number of the player's first moth with this pattern.
pub data Specimen { moth: Int, looks: Looks, points: Size }

// The rarest come first. `since` is when the last clutch to raise the score was due, and the
// earlier wins a tie.
pub data Cabinet { player_name: Text, specimens: List<Specimen> = [], since: Moment }

pub fn Cabinet.score(self) -> Int { @specimens.sum(specimen => specimen.points) }

// How much hatching this pattern would raise the score.
pub fn Cabinet.gain(self, looks: Looks, worth: Size) -> Int {
  var after = copy self
  after.offer(Specimen { moth: 0, looks, points: worth }, @since)
  after.score() - @score()
}

// Keeps the specimen if its pattern is new to the cabinet, and among the rarest.
pub fn Cabinet.offer(edit self, take new: Specimen, due: Moment) {
  if @specimens.any(kept => kept.looks == new.looks) { return }

  score_before = @score()
  @specimens.insert(@specimens.count(kept => kept.points >= new.points), new)
  @specimens.truncate(cabinet_size)

  // The job may hatch a player's clutches out of order, as when it has to try one again.
  if @score() > score_before { @since = max(@since, due) }
}
