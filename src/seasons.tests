// Makes books, and logs of several batches and days, from values that a test can generate.
import ./batches { Reading }
import ./model { Listed, Row }
import ./trials { Edit, MaxGap, Plan, edited_batch }

// How batches' names begin. A book may list any but the last.
pub table Stem | text: Str {
  dark         | "dark-"
  longer       | "Dark-Milk-"
  longest      | "dark-mılk-2"
  letter       | "D"
  seventy      | "70% P"
  unlisted     | "ruby"
}

pub data Page { plan: Plan, stems: List<Stem> }

// When a batch begins by the logger's clock, in seconds after 1970 began, and how far that clock is
// ahead of UTC.
pub table Start | seconds: Int | zone: Str | minutes_ahead: Int {
  first_day     | 0            | "Z"       | 0
  overnight     | 86_200       | "Z"       | 0
  last_hour     | 85_800       | "-05:00"  | -300
  first_hour    | 86_400       | "+05:30"  | 330
  no_offset     | 172_740      | ""        | 0
}

// The days that those batches may reach, and one that they don't.
pub const season_days: [Str; 4] = ["1970-01-01", "1970-01-02", "1970-01-03", "1971-01-01"]

// A batch is made for one page's recipe, which needn't be the one that it gets. Each of its namings
// is a row and a page.
pub data Lot { stem: Stem, start: Start, page: u8, edits: List<Edit>, namings: List<(u8, u8)> }
pub type Lots = List<Lot> where 1 <= it.size <= 4

// Each page gives up any beginning that an earlier page has.
pub fn listed_pages(pages: [Page], shared: MaxGap) -> List<Listed> {
  var listed = List<Listed>(), taken: List<Stem> = [:unlisted]
  for index, page in pages {
    var beginnings = List<Text>()
    for stem in page.stems {
      if not taken.has(stem) { beginnings.push(stem.text) }
      taken.push(stem)
    }

    name = "Bar {index}"
    batches: Text = if beginnings.is_empty() { "" } else { "batches {beginnings.join(", ")}" }
    text = "recipe {name}\n{batches}\n{page.plan.recipe_lines().join("\n")}\n"
    max_gap = if page.plan.max_gap is :left_out { shared } else { page.plan.max_gap }
    listed.push(Listed { name, beginnings, recipe: Plan { ..page.plan, max_gap }.recipe(), text })
  }

  listed
}

// Most batches that name a recipe name just one, since two get the log refused.
pub fn book_rows(lots: [Lot], book: [Listed], may_disagree: Bool) -> List<Row> {
  var rows = List<Row>()
  for number, lot in lots {
    name = "{lot.stem.text.replace("i", "İ").replace("ı", "I").upper_ascii()}{number}"
    var clock = Moment.from_seconds(lot.start.seconds), own = List<Row>()
    for (wait, temperature) in edited_batch(book[Int(lot.page) % book.size].recipe, lot.edits) {
      clock += wait
      at = clock - lot.start.minutes_ahead * 1m
      time_text = "{clock}".replace("Z", lot.start.zone)
      own.push(Row { name, reading: Reading { line: 0, at, time_text, temperature } })
    }

    for (row, page) in lot.namings {
      cell = book[Int(if may_disagree { page } else { lot.page }) % book.size].name
      size = own.size
      own[Int(row) % size].recipe_cell = if page % 2 == 0 { cell } else { cell.upper_ascii() }
    }

    rows.append(own)
  }

  rows.sort_by(row => row.reading.at)
  for index, edit row in rows { row.reading.line = index + 2 }
  rows
}

pub fn book_text(book: [Listed], shared: MaxGap) -> Text {
  "{shared.line}\n{book.map(listed => listed.text).join("")}"
}

pub fn log_text(rows: [Row]) -> Text {
  "batch,time,temperature,recipe\n"
    + rows
      .map(
        row => "{row.name},{row.reading.time_text},{row.reading.temperature},{row.recipe_cell}\n"
      )
      .join("")
}
