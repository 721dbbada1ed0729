{
  "tasks": [
    {"name": "Shingle removal", "unit": "SQ", "aliases": ["Tear off shingles", "RFG TEAR"]},
    {"name": "Roofing felt", "unit": "SQ", "aliases": ["Felt underlayment"], "other_units": {"roll": 4}},
    {"name": "Shingles", "unit": "SQ", "aliases": ["Install laminated shingles"]},
    {"name": "Drip edge", "unit": "LF"},
    {"name": "Ridge vent", "unit": "LF"},
    {"name": "Gutters", "unit": "LF", "aliases": ["Seamless gutter"]},
    {"name": "Drywall removal", "unit": "SF", "aliases": ["Tear out wet drywall"]},
    {"name": "Drywall", "unit": "SF", "aliases": ["Hang and finish drywall"]},
    {"name": "Insulation", "unit": "SF", "aliases": ["Batt insulation"]},
    {"name": "Primer", "unit": "SF", "aliases": ["Seal and prime"]},
    {"name": "Paint", "unit": "SF", "aliases": ["Paint, two coats"]},
    {"name": "Carpet", "unit": "SF"},
    {"name": "Carpet pad", "unit": "SF"},
    {"name": "Baseboard", "unit": "LF"},
    {"name": "Cabinets", "unit": "LF", "aliases": ["Base cabinets"]},
    {"name": "Countertop", "unit": "LF"},
    {"name": "Dumpster", "unit": "EA", "aliases": ["Dumpster load"]}
  ],
  "bundles": [
    {
      "name": "Replace roof", "unit": "SQ", "aliases": ["R&R shingle roof"],
      "includes": [
        {"item": "Shingle removal", "quantity": 1},
        {"item": "Roofing felt", "quantity": 1},
        {"item": "Shingles", "quantity": 1}
      ]
    },
    {
      "name": "Prime and paint", "unit": "SF",
      "includes": [{"item": "Primer", "quantity": 1}, {"item": "Paint", "quantity": 1}]
    },
    {
      "name": "Replace ceiling", "unit": "SF",
      "includes": [
        {"item": "Drywall removal", "quantity": 1},
        {"item": "Drywall", "quantity": 1},
        {"item": "Prime and paint", "quantity": 1}
      ]
    },
    {
      "name": "Carpet and pad", "unit": "SY",
      "includes": [{"item": "Carpet", "quantity": 9}, {"item": "Carpet pad", "quantity": 9}]
    },
    {
      "name": "Cabinets and counters", "unit": "EA",
      "includes": [{"item": "Cabinets"}, {"item": "Countertop"}]
    }
  ],
  "rooms": [
    {"name": "Primary bedroom", "aliases": ["Master bedroom", "MBR"]},
    {"name": "General", "aliases": ["Job site"]}
  ],
  "markups": [
    {"name": "Overhead and profit", "aliases": ["O&P", "Overhead", "Profit"]},
    {"name": "Sales tax", "aliases": ["Tax"]}
  ]
}
