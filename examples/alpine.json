{
  "name": "Alpine property 2027",
  "currency": "CHF",
  "lines": [
    {
      "name": "Large fires",
      "claims_per_year": 6,
      "severity": {"type": "lognormal", "median": 900000, "sigma": 1.1},
      "deductible": 100000
    },
    {
      "name": "Hail",
      "claims_per_year": 1.4,
      "severity": {"type": "pareto", "minimum": 2000000, "alpha": 1.9}
    },
    {
      "name": "Flood",
      "claims_per_year": 0.25,
      "severity": {"type": "pareto", "minimum": 10000000, "alpha": 1.3},
      "limit": 2000000000
    },
    {
      "name": "Earthquake bond",
      "claims_per_year": 0.002,
      "severity": {"type": "fixed", "amount": 250000000}
    }
  ]
}
