// Made-up texts and marks that the tests share. The steps of page tests are in helpers.tests.
import ./rules/marks { Area, Kind, Mark }

// The text as a scanner writes it, with a new line for each ⏎ and a form feed for each ␌.
pub fn scanned(text: Str) -> Text { text.replace("⏎", "\n").replace("␌", "\u{c}") }

// A mark that's on no words. Two on one scan need different spots, or the later corrects the other.
pub fn mark_of(kind: Kind, text: Str, spot: Int = 9) -> Mark {
  Mark { kind, text, area: Area { left: 0, top: 0, right: 9, bottom: spot } }
}

pub const harbour = scanned("""
  KORVAT HARBOUR BOARD
  Our ref: HB/91/7                4 May 1991
  DREDGING OF THE NORTH BASIN
  Mr Dvořák reports <b>silt</b> | ~400 tons.
  Enc. Annex A: Soundings
                                  Page 1 of 1
  ␌
  Ref: HB/91/7-A
  ANNEX A: SOUNDINGS
  Berth one has four metres.
                                  Page 1 of 3
  ␌
  Ref: HB/91/7-A
  Berth three has two metres.
                                  Page 3 of 3
  ␌
  Ref: HB/91/7-A
  Berth three has
  two   metres.
      Page 3 of 3
  ␌
  ␌
  Ref: HB/91/9                    9 May 1991
  ŘÁD PŘÍSTAVU
  ␌

  """)

// Its list, once the typed marks have been found.
pub const harbour_rows: List<Text> = [
  "1 DREDGING OF THE NORTH BASIN HB/91/7 4 May 1991 1 Proposed",
  "1.1 ANNEX A: SOUNDINGS HB/91/7-A 2–4 Proposed Sheet 2 is absent. Scan 4 duplicates scan 3.",
  "2 Untitled 5 Proposed",
  "3 ŘÁD PŘÍSTAVU HB/91/9 9 May 1991 6 Proposed",
]
