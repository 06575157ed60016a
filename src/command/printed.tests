// Reads a report back from its text. Like the model, it calls nothing of the program's.

pub table Section | heading: Str {
  limits          | "Limits in mm, under "
  inches          | "The same limits in inches\n"
  clearances      | "Clearances in mm, checked with those limits\n"
  shares          | "Shares of the cost\n"
  ranking         | "Clearances that are most expensive to keep\n"
}

// One of a clearance's two figures in the ranking, and how far the report says that it may be off.
pub data Figure { amount: F64 = 0.0, margin: F64 = 0.0 }

fn paragraphs(report: Str) -> List<Str> { report.split_text("\n\n").list() }

// The sections that the report has, in order.
pub fn sections(report: Str) -> List<Section> {
  paragraphs(report)
    .filter_map(text => copy Section.all.first_where(section => text.starts_with(section.heading)))
}

pub fn without(report: Str, section: Section) -> Text {
  paragraphs(report).filter(text => not text.starts_with(section.heading)).join("\n\n")
}

// The lines below the section's heading and its columns' names. There are none if it's missing.
pub fn lines(report: Str, section: Section) -> List<Str> {
  text = paragraphs(report).first_where(each => each.starts_with(section.heading)) else return []
  copy text.lines()[2..]
}

// The same, with one space between the cells.
pub fn rows(report: Str, section: Section) -> List<Text> {
  lines(report, section).map(line => line.words().list().join(" "))
}

// The words of the section's first line that begins with `name`, or none at all.
fn cells(report: Str, section: Section, name: Str) -> List<Str> {
  line = lines(report, section).first_where(each => each.starts_with("{name} ")) else return []
  line.words().list()
}

fn number(word: Str) -> F64 { word.to_float() else panic("the cell has a number") }

fn whole(amount: F64) -> Int { amount.round().to_int() else panic("it's a small number") }

fn micrometers(mm: Str) -> Int { whole(1000.0 * number(mm)) }

// A tick is 0.0001 in.
fn ticks(inches: Str) -> Int { whole(10_000.0 * number(inches)) }

// The dimension's low and high limits, in micrometers.
pub fn limits(report: Str, dimension: Str) -> (Int, Int) {
  [_, _, low, high, ..] = cells(report, :limits, dimension) else panic("the dimension has a row")
  (micrometers(low), micrometers(high))
}

// It's in micrometers, and none if the dimension prints no shift.
pub fn shift(report: Str, dimension: Str) -> Int? {
  [_name, _side, _low, _high, _tolerance, _cost, moved] =
    cells(report, :limits, dimension) else return none
  micrometers(moved)
}

// The dimension's low and high limits in ticks. There are none if it's `mm only`.
pub fn limits_in_ticks(report: Str, dimension: Str) -> List<Int> {
  match cells(report, :inches, dimension) {
    [_, _, low, high] => [ticks(low), ticks(high)]
    [_, _, "mm", "only", "mm", "only"] => []
    else => panic("the dimension has a row in inches")
  }
}

// Every length on a clearance's line, in micrometers.
pub fn lengths_on(line: Str) -> List<Int> {
  line.words().filter(word => word.to_float() is not none).map(micrometers)
}

pub fn share(report: Str, side: Str) -> F64 { number(cells(report, :shares, side)[1]) }

pub fn total(report: Str) -> F64 { share(report, "total") }

pub fn percent(report: Str, side: Str) -> F64 {
  number(cells(report, :shares, side)[2].trim_suffix("%"))
}

// What's saved if the clearance is dropped, and what it costs by itself. If it's left out of the
// ranking, the report says that both are nothing.
pub fn figures(report: Str, clearance: Str) -> (Figure, Figure) {
  match cells(report, :ranking, clearance) {
    [] => (Figure {}, Figure {})
    [_, if_dropped, by_itself] => (figure(report, if_dropped), figure(report, by_itself))
    else => panic("the line has two figures")
  }
}

fn figure(report: Str, word: Str) -> Figure {
  amount = word.strip_prefix("~") else return Figure { amount: number(word) }
  margin = cells(report, :ranking, "A figure marked ~").last() else panic("a ~ is explained")
  Figure { amount: number(amount), margin: number(margin.trim_suffix(".")) }
}
