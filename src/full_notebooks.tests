// Notebooks of 10,000 moths that are bred to be slow, and the work that it takes to read them.
import random
import tasks
import ./genetics { Genome, Pair, Sex }
import ./notebook { Sighting }
import ./odds
import ./pedigree { Parents, Position }
import ./search { Candidate, Filter }
import ./species { Allele, Chromosome, Gene, Name, Species }
import ./state { eggs_per_clutch, max_moths }
import ./traits { Trait }

// A real species can have ten times as many, and each takes its own work.
const hidden_genes = 3

// A ghost shows the first gene's `hide`, and a soot the second's. Either masks all of the others.
fn masked_species(shares: [Int]) -> Species {
  hidden: List<Name> = List.filled_by(hidden_genes, at => "g{at}")
  masking = [
    Allele { name: "plain", look: "plain", wild_share: 1 },
    Allele { name: "hide", look: "hidden", wild_share: 1, masks: hidden },
  ]

  alleles =
    List.filled_by(6, rank => Allele { name: "a{rank}", look: "a", wild_share: shares[rank] })
  names: List<Name> = ["ghost", "soot"]
  genes = names.map(name => Gene { name, chromosome: name, position: 0, alleles: masking })
    + hidden.map(name => Gene { name, chromosome: name, position: 0, alleles })
  chromosomes = genes.map(gene => Chromosome { name: gene.name, length: 0 })
  Species { name: "masked", hatch_hours: 1, chromosomes, genes }
}

// How many copies of `hide` a moth has, at each of the two genes that mask.
table Coat | at_first: Int | at_second: Int {
  carrier  | 1             | 0
  ghost    | 2             | 0
  soot     | 0             | 2
}

// It draws the genes itself, so that a seed always gives the same notebook.
data Breeder { of: Species, rng: random.Rng, truth: List<Genome> = [], seen: List<Sighting> = [] }

fn Breeder.add(edit self, take genome: Genome, parents: Parents? = none) -> Position {
  @seen.push(Sighting { looks: genome.looks(@of), parents })
  @truth.push(genome)
  @seen.size - 1
}

fn Breeder.caught(edit self, sex: Sex, coat: Coat, is_pure_a5: Bool = false) -> Position {
  var pairs = [coat.at_first, coat.at_second][..].map(copies => Pair {
    maternal: copies / 2,
    paternal: min(copies, 1),
  })

  for gene in @of.genes[2..] {
    shares = gene.alleles.map(allele => F64(allele.wild_share))
    ranks = List.filled_by(2, _ => @rng.weighted(shares) else panic("each allele has a share"))
    pairs.push(
      if is_pure_a5 {
        Pair { maternal: 5, paternal: 5 }
      } else {
        Pair { maternal: ranks[0], paternal: ranks[1] }
      }
    )
  }

  @add(Genome { sex, pairs })
}

fn Breeder.clutch(edit self, mother: Position, father: Position) -> List<Position> {
  var hatchlings = List<Position>()
  for _ in 0..eggs_per_clutch {
    pairs = List.filled_by(@of.genes.size, gene => {
      odds.eggs_of(@truth[mother].pairs[gene], @truth[father].pairs[gene])[@rng.below(4)]
    })

    egg = Genome { sex: Sex.all[@rng.below(2)], pairs }
    hatchlings.push(@add(egg, Parents { mother, father }))
  }

  hatchlings
}

// Pairs the two until they have a ghost of that sex.
fn Breeder.ghost_from(edit self, mother: Position, father: Position, sex: Sex) -> Position {
  loop {
    for moth in @clutch(mother, father) {
      if @truth[moth].sex == sex and @is_ghost(moth) { return moth }
    }
  }
}

fn Breeder.of_sex(self, moths: [Position], sex: Sex) -> List<Position> {
  moths.filter(moth => @truth[moth].sex == sex)
}

fn Breeder.is_ghost(self, moth: Position) -> Bool { @seen[moth].looks[0] == some(1) }

// Pairs a soot couple until the notebook has this many moths, and returns their children.
fn Breeder.big_family(edit self, until: Int) -> List<Position> {
  (hen, cock) = (@caught(:female, :soot), @caught(:male, :soot))
  var children = @clutch(hen, cock)
  while @seen.size < until { children += @clutch(hen, cock) }
  children
}

fn Breeder.is_full(self) -> Bool { @seen.size > max_moths - 3 * eggs_per_clutch }

// The start of an inbred line of ghosts. Whichever pair is supposed for the founder bears on all of
// her descendants, and that's what makes these notebooks slow.
data Line {
  pure_male: Position,      // known to have only a5, since both of his parents show it
  founder: Position,        // a caught female, who could have any pair
  inbred_female: Position,  // from the founder and her son by the pure male
  inbred_male: Position,    // from the inbred female and her son by the pure male
  first_of_line: Position,  // a daughter of the inbred male and the pure male's sister
}

fn Breeder.start_line(edit self) -> Line {
  (hen, cock) = (@caught(:female, :carrier, true), @caught(:male, :carrier, true))
  (pure_male, pure_female) = (@ghost_from(hen, cock, :male), @ghost_from(hen, cock, :female))
  founder = @caught(:female, :ghost)
  inbred_female = @ghost_from(founder, @ghost_from(founder, pure_male, :male), :female)
  inbred_male = @ghost_from(inbred_female, @ghost_from(inbred_female, pure_male, :male), :male)
  first_of_line = @ghost_from(pure_female, inbred_male, :female)
  Line { pure_male, founder, inbred_female, inbred_male, first_of_line }
}

// Each generation of the line is also paired with a son from one family of 5,000.
fn line_bred() -> (Breeder, Line) {
  var ann = Breeder { of: masked_species([1, 1, 1, 1, 100, 100]), rng: random.new(0) }
  line = ann.start_line()
  soots = ann.big_family(until: 5_000)
  var sons = ann.of_sex(soots, :male), newest = line.first_of_line
  while not ann.is_full() {
    _ = ann.clutch(newest, sons.pop() else panic("there are thousands"))
    newest = ann.ghost_from(newest, line.pure_male, :female)
  }

  (ann, line)
}

// The newest female is always paired with any male that descends from the inbred male.
fn plainly_bred() -> (Breeder, Line) {
  var ann = Breeder { of: masked_species([1, 1, 1, 1, 1, 1_000]), rng: random.new(0) }
  line = ann.start_line()
  var males: List<Position> = [line.inbred_male], newest = line.first_of_line
  while not ann.is_full() {
    hatchlings = ann.clutch(newest, males[ann.rng.below(males.size)])
    males += ann.of_sex(hatchlings, :male)
    newest = ann.of_sex(hatchlings, :female).last() else newest
  }

  (ann, line)
}

// A test's CPU time is counted in calls and loop passes, so it's the same on every machine. A
// second of it, with a tenth of the genes, was measured at one to two seconds on the built server.
fn is_quick(work: concurrent fn()) -> Bool {
  tasks.isolated(limits: tasks.Limits { cpu: :total(1s) }, () => work()) catch _ { return false }
  true
}

fn Breeder.check_forecast(self, mother: Position, father: Position) {
  expect is_quick(() => {
    for parent in [mother, father] { _ = odds.ways_to_be(@of, @seen, parent) }
  })
}

// The replies of a list and of a search that begin at this moth.
fn Breeder.check_replies_from(self, first: Position) {
  moths = List.filled_by(first + 1, at => Position(first - at))
  expect is_quick(() => _ = notebook.entries(@of, @seen, moths.first_items(10)))

  filter = Filter {
    could_carry: List.filled_by(hidden_genes, at => Trait { gene: 2 + at, allele: 5 }),
  }

  candidates = moths.map(moth => Candidate { moth, sex: @truth[moth].sex })
  expect is_quick(() => {
    found = search.find(@of, @seen, filter, candidates, 10, search.work_per_reply / 10)
    _ = notebook.entries(@of, @seen, found.moths)
  })
}

fn Breeder.check_line(self, line: Line) {
  @check_forecast(line.inbred_female, line.inbred_male)
  for moth in [line.founder, line.inbred_female, line.inbred_male, @seen.size - 1] {
    @check_replies_from(moth)
  }
}

test "a line that keeps crossing one huge family is read in time" {
  set_time_limit(120s)
  (ann, line) = line_bred()
  ann.check_line(line)
}

test "a line that's bred back to its own males is read in time" {
  set_time_limit(120s)
  (ann, line) = plainly_bred()
  ann.check_line(line)
}

// Each parent is chosen by one of these rules.
type Habit = newest | recent | any_ghost | pure_male | founder | soot | caught

// Breeds by two habits for the mother and two for the father, whatever the moths' sexes.
fn bred_by_habit(seed: u64) -> (Breeder, Line) {
  var rng = random.new(seed)
  shares = [[1, 1, 1, 1, 1, 1], [1, 1, 1, 1, 100, 100], [1, 1, 1, 1, 1, 1_000]][rng.below(3)]
  var ann = Breeder { of: masked_species(shares), rng: random.stream(seed, 1) }
  line = ann.start_line()
  var ghosts: List<Position> = [line.first_of_line], soots = ann.big_family(rng.between(100, 5_000))
  habits = [[Habit.newest, :recent], [Habit.pure_male, :soot]].map(usual => [
    usual[rng.below(2)],
    Habit.all[rng.below(Habit.all.size)],
  ])
  while not ann.is_full() {
    var couple = List<Position>()
    for two in habits {
      couple.push(match two[rng.below(2)] {
        :newest => ghosts[ghosts.size - 1]
        :recent => ghosts[ghosts.size - 1 - rng.below(min(ghosts.size, 30))]
        :any_ghost => ghosts[rng.below(ghosts.size)]
        :pure_male => line.pure_male
        :founder => line.founder
        :soot => soots[rng.below(soots.size)]
        :caught => ann.caught(:female, :ghost)
      })
    }

    if couple[0] == couple[1] { couple[1] = line.inbred_female }
    hatchlings = ann.clutch(couple[0], couple[1])
    ghosts += hatchlings.filter(moth => ann.is_ghost(moth))
  }

  (ann, line)
}

test "however a full notebook was bred, it's read in time" (seed: u64) {
  set_time_limit(120s)
  (ann, line) = bred_by_habit(seed)
  ann.check_line(line)

  var rng = random.new(seed)
  ann.check_forecast(rng.below(ann.seen.size), ann.seen.size - 1)
  ann.check_replies_from(rng.below(ann.seen.size))
}
