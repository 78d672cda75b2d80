{
  "rules": { "keep_with_heading": 2, "keep_with_total": 2 },
  "layouts": [
    { "name": "current", "first_page": 1500, "later_pages": 2400,
      "row_padding": 10, "section_gap": 80, "duplex": true,
      "sheet_grams": 5, "sheet_price": 0.012 },
    { "name": "compact", "first_page": 1700, "later_pages": 2550,
      "section_gap": 50, "duplex": true,
      "sheet_grams": 5, "sheet_price": 0.012,
      "vary": { "scale": [100, 90], "row_padding": [10, 4] } },
    { "name": "slip", "first_page": 0, "later_pages": 800,
      "sheet_grams": 1.7, "sheet_price": 0.005 }
  ],
  "envelopes": [
    { "name": "letter", "max_sheets": 7, "grams": 4, "price": 0.025,
      "postage": [{ "up_to_grams": 20, "price": 0.62 }, { "up_to_grams": 50, "price": 0.85 }] },
    { "name": "flat", "max_sheets": 60, "grams": 15, "price": 0.11,
      "postage": [{ "up_to_grams": 100, "price": 1.55 }, { "up_to_grams": 500, "price": 2.10 }] }
  ],
  "inserts": [
    { "name": "terms", "kind": "notice", "grams": 2.5 },
    { "name": "overdraft", "kind": "notice", "to": "tagged", "grams": 5 },
    { "name": "loan", "kind": "leaflet", "to": "tagged", "grams": 6, "sheets": 2 },
    { "name": "app", "kind": "leaflet", "grams": 3 }
  ],
  "mix": { "house": "current", "fallbacks": [
    { "layout": "compact,scale=100,row_padding=10" },
    { "layout": "compact,scale=90,row_padding=10", "min_saving": 0.2, "not_for": ["overdraft"] }] }
}
