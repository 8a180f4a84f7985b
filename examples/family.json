{
  "pensioner": {
    "name": "Ram Prasad",
    "death": {"on": "2026-03-15", "certified": true},
    "rates": [{"from": "2026-03-16", "monthly": 9000}]
  },
  "relatives": [
    {
      "name": "Gita",
      "relation": "wife",
      "death": {"on": "2005-11-20", "certified": true}
    },
    {
      "name": "Mohan",
      "relation": "son",
      "other_parent": "Gita",
      "birth": {"on": "1998-01-05", "certified": true},
      "income_certificates": [{"monthly": 0, "valid": {"from": "2026-03-01"}}],
      "disability": {"since": "2010-07-01"}
    },
    {
      "name": "Vijay",
      "relation": "son",
      "other_parent": "Gita",
      "birth": {"on": "2000-02-01", "certified": true},
      "income_certificates": [{"monthly": 24000, "valid": {"from": "2026-03-01"}}]
    },
    {
      "name": "Uma",
      "relation": "daughter",
      "other_parent": "Gita",
      "birth": {"on": "2001-08-14", "certified": true},
      "income_certificates": [{"monthly": 3500, "valid": {"from": "2026-03-01"}}]
    },
    {
      "name": "Sita",
      "relation": "wife",
      "papers": [{"name": "proof of marriage"}]
    },
    {
      "name": "Lav",
      "relation": "son",
      "other_parent": "Sita",
      "birth": {"on": "2009-06-10", "certified": true},
      "income_certificates": [{"monthly": 0, "valid": {"from": "2026-03-01"}}]
    },
    {
      "name": "Kush",
      "relation": "son",
      "other_parent": "Sita",
      "birth": {"on": "2009-06-10", "certified": true},
      "income_certificates": [{"monthly": 0, "valid": {"from": "2026-03-01"}}]
    },
    {
      "name": "Kamla",
      "relation": "mother",
      "income_certificates": [{"monthly": 1200, "valid": {"from": "2026-03-01"}}]
    }
  ]
}
