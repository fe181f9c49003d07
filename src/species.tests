import ./samples { emperor }

fn flaw_after(change: fn(edit Species)) -> (Text, Flaw)? {
  var changed = emperor()
  change(edit changed)
  changed.validate() catch flawed { return (flawed.field, flawed.flaw) }
  none
}

expect emperor().validate() succeeds

test "names and looks can't be repeated" {
  expect flaw_after(it => it.chromosomes[2].name = "one") == ("chromosomes[2].name", :repeated_name)
  expect flaw_after(it => it.genes[6].name = "veil") == ("genes[6].name", :repeated_name)
  expect flaw_after(it => it.genes[5].alleles[1].name = "plain")
    == ("genes[5].alleles[1].name", :repeated_name)
  expect flaw_after(it => it.genes[5].alleles[1].look = "a plain fringe")
    == ("genes[5].alleles[1].look", :repeated_look)
}

test "a gene needs a place of its own on a chromosome" {
  expect flaw_after(it => it.genes[1].chromosome = "four")
    == ("genes[1].chromosome", :unknown_chromosome)
  expect flaw_after(it => it.genes[1].position = 101) == ("genes[1].position", :past_the_end)
  expect flaw_after(it => it.genes[1].position = 100) is none
  expect flaw_after(it => it.genes[2].position = 20) == ("genes[2].position", :same_position)
}

test "an allele can't mask its own gene, an earlier one or an unknown one" {
  masked: Name = each("bands", "ground", "antennae")
  expect flaw_after(it => it.genes[2].alleles[0].masks = ["iris", masked])
    == ("genes[2].alleles[0].masks", :bad_mask)
}

test is_name {
  "ghost-2"                           => true
  ""                                  => false
  "Ghost"                             => false
  "a/b"                               => false
  "abcdefghijklmnopqrstuvwxyz012345"  => true
  "abcdefghijklmnopqrstuvwxyz0123456" => false
}
