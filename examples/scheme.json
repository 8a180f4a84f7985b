{
  "name": "Sample family pension scheme",
  "groups": [
    {
      "branches": "separate",
      "classes": [
        {
          "name": "widow or widower",
          "relations": ["wife", "husband"],
          "order": "together",
          "marital_statuses": ["widowed"],
          "papers": ["proof of marriage"]
        },
        {
          "name": "child under 25",
          "relations": ["son", "daughter"],
          "order": "eldest_first",
          "under_age": 25,
          "marital_statuses": ["unmarried"],
          "income_below": 9000
        },
        {
          "name": "disabled child",
          "relations": ["son", "daughter"],
          "order": "eldest_first",
          "min_disability": 40,
          "income_below": 9000
        },
        {
          "name": "dependent daughter",
          "relations": ["daughter"],
          "order": "eldest_first",
          "marital_statuses": ["unmarried", "widowed", "divorced"],
          "income_below": 9000
        }
      ]
    },
    {
      "branches": "pooled",
      "classes": [
        {
          "name": "dependent mother",
          "relations": ["mother"],
          "order": "together",
          "income_below": 9000,
          "papers": ["dependency certificate"]
        },
        {
          "name": "dependent father",
          "relations": ["father"],
          "order": "together",
          "income_below": 9000,
          "papers": ["dependency certificate"]
        }
      ]
    }
  ]
}
