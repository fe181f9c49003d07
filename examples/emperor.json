{
  "name": "emperor",
  "hatch_hours": 6,
  "chromosomes": [
    {"name": "one", "length": 100},
    {"name": "two", "length": 80},
    {"name": "three", "length": 60}
  ],
  "genes": [
    {"name": "veil", "chromosome": "three", "position": 10, "alleles": [
      {"name": "scaled", "look": "velvety wings", "wild_share": 85},
      {"name": "ghost", "look": "wings as clear as glass", "wild_share": 15, "masks": ["ground", "bands"]}
    ]},
    {"name": "ground", "chromosome": "one", "position": 20, "alleles": [
      {"name": "soot", "look": "a soot-black ground", "wild_share": 5, "masks": ["bands", "eyespots", "iris"]},
      {"name": "russet", "look": "a russet ground", "wild_share": 55},
      {"name": "rose", "look": "a dusky rose ground", "wild_share": 28},
      {"name": "jade", "look": "a pale jade ground", "wild_share": 12}
    ]},
    {"name": "bands", "chromosome": "one", "position": 28, "alleles": [
      {"name": "straight", "look": "two straight bands", "wild_share": 60},
      {"name": "zigzag", "look": "zigzag bands", "wild_share": 28},
      {"name": "marbled", "look": "swirls of marbling", "wild_share": 12}
    ]},
    {"name": "eyespots", "chromosome": "two", "position": 15, "alleles": [
      {"name": "round", "look": "round eyespots", "wild_share": 55},
      {"name": "blind", "look": "no eyespots", "wild_share": 30, "masks": ["iris"]},
      {"name": "crescent", "look": "crescent eyespots", "wild_share": 15}
    ]},
    {"name": "iris", "chromosome": "two", "position": 20, "alleles": [
      {"name": "amber", "look": "amber irises", "wild_share": 62},
      {"name": "blue", "look": "kingfisher-blue irises", "wild_share": 26},
      {"name": "silver", "look": "mirror-silver irises", "wild_share": 12}
    ]},
    {"name": "fringe", "chromosome": "one", "position": 90, "alleles": [
      {"name": "plain", "look": "a plain fringe", "wild_share": 75},
      {"name": "gilt", "look": "a gilded fringe", "wild_share": 25}
    ]},
    {"name": "tails", "chromosome": "three", "position": 22, "alleles": [
      {"name": "rounded", "look": "rounded hindwings", "wild_share": 80},
      {"name": "comet", "look": "long comet tails", "wild_share": 20}
    ]}
  ]
}
