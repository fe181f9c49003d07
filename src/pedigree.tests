test "full siblings share a family, and half siblings don't" {
  (first, second) = (Parents { mother: 0, father: 1 }, Parents { mother: 2, father: 1 })
  tree = Pedigree([none, none, first, second, first, none])
  expect tree.families
    == [Family { parents: first, children: [2, 4] }, Family { parents: second, children: [3] }]
  expect List.filled_by(6, moth => copy tree.families_with(moth))
    == [[0], [0, 1], [0, 1], [1], [0], []]
}
