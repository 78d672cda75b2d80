// Job files for tests. Each record's defaults are an ordinary one, so a test gives only what's
// special. A none is left out of the file, and a number can be out of the program's range.
import json { Json }
import ./envelopes { Audience, Grams, InsertKind, Money }

pub data Rules { keep_with_heading: Int, keep_with_total: Int }

// A heading of 10 and an entry of 90 fill a page.
pub data Layout {
  name: Text = "current",
  first_page: Int = 100,
  later_pages: Int = 100,
  row_padding: Int? = none,
  section_gap: Int? = none,
  scale: Int? = none,
  duplex: Bool? = none,
  sheet_grams: Grams = 5,
  sheet_price: Money = 0.01,
  vary: Variations? = none,
}

pub data Variations {
  first_page: List<Int>? = none,
  later_pages: List<Int>? = none,
  scale: List<Int>? = none,
  row_padding: List<Int>? = none,
  section_gap: List<Int>? = none,
}

pub const current = Layout {}

pub fn layout(name: Str, page_height: Int) -> Layout {
  Layout { name, first_page: page_height, later_pages: page_height }
}

pub data Band { up_to_grams: Grams, price: Money }

pub fn band(up_to_grams: Grams, price: Money) -> Band { Band { up_to_grams, price } }

// Its first band takes three sheets, and its second takes ten.
pub data Envelope {
  name: Text = "letter",
  max_sheets: Int = 20,
  max_inserts: Int? = none,
  grams: Grams = 4,
  price: Money = 0.03,
  postage: List<Band> = [band(20, 0.6), band(54, 0.85)],
}

pub const letter = Envelope {}

pub data Insert { name: Text, kind: InsertKind, to: Audience?, grams: Grams, sheets: Int? = none }

pub fn notice(name: Str, to: Audience? = none, grams: Grams = 1) -> Insert {
  Insert { name, kind: :notice, to, grams }
}

pub fn leaflet(name: Str, to: Audience? = none, grams: Grams = 1) -> Insert {
  Insert { name, kind: :leaflet, to, grams }
}

pub const terms = notice("terms")
pub const overdraft = notice("overdraft", :tagged)
pub const app = leaflet("app")

pub data Fallback { layout: Text, min_saving: Money? = none, not_for: List<Text>? = none }

pub data Mix { house: Text = "current", fallbacks: List<Fallback>? = none }

pub data JobFile {
  rules: Rules? = none,
  layouts: List<Layout> = [current],
  envelopes: List<Envelope> = [letter],
  inserts: List<Insert>? = none,
  mix: Mix? = none,
}

JobFile is Json

pub fn JobFile.text(self) -> Text { json.encode(self) }
