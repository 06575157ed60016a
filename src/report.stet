// Lays out a plan as the text that the command prints.
import unicode { Align, format_table }
import ./allocation { Allocation }
import ./chains { describe }
import ./curves { Cost }
import ./drafts { Dimension }
import ./expenses { Estimate, is_printable }
import ./inches/conversion { limits_in_inches }
import ./inches/notes { inch_notes }
import ./inches/tick_spans { TickSpan, in_inches, inch_text }
import ./lengths { Span, half_width, in_mm, mm_text, signed_mm, signed_mm_text }
import ./name_order { NameOrder }
import ./plans { Charge, Plan }
import ./stacks

type Percent = Decimal(1)
type Row = List<Text>

const limit_columns: List<Align> = [:left, :left, :right, :right, :right, :right, :right]
const cost_columns: List<Align> = [:left, :right, :right]

pub fn report(allocation: Allocation, with_inches: Bool = false) -> Text {
  spec own = allocation.plan
  spec head = "Limits in mm, under "
    + own.draft.stacking.word
    + " stacking\n"
    + format_table(limit_rows(own), limit_columns)
  spec own_inches = limits_in_inches(own)
  spec inch_table = "\nThe same limits in inches\n"
    + format_table(inch_rows(own, own_inches), limit_columns)
    + inch_notes(own, own_inches)
  spec tail = "\nClearances in mm, checked with those limits\n"
    + format_table(clearance_rows(own), [])
    + "\nShares of the cost\n"
    + format_table(share_rows(own.charges()), cost_columns)
    + verdict(allocation.gap)
    + "\n"
    + expenses_section(allocation)
  claim result == if with_inches { head + inch_table + tail } else { head + tail }

  plan = allocation.plan
  var text = "Limits in mm, under {plan.draft.stacking.word} stacking\n"
  text.add(format_table(limit_rows(plan), limit_columns))
  if with_inches {
    inches = limits_in_inches(plan)
    text.add("\nThe same limits in inches\n")
    text.add(format_table(inch_rows(plan, inches), limit_columns))
    text.add(inch_notes(plan, inches))
  }

  text.add("\nClearances in mm, checked with those limits\n")
  text.add(format_table(clearance_rows(plan), []))
  text.add("\nShares of the cost\n")
  text.add(format_table(share_rows(plan.charges()), cost_columns))
  text + verdict(allocation.gap) + "\n" + expenses_section(allocation)
}

fn verdict(gap: F64) -> Text {
  if gap == 0.0 { return "That is the least possible cost.\n" }
  "That is at most {rounded_up(gap)} above the least possible cost. "
    + "A larger --effort searches longer.\n"
}

// Whether the row has the name, the side, the limits, the cost and any shift of the dimension at
// `index`.
spec fn shows_limits(row: Row, plan: Plan, index: Int) -> Bool {
  dimension = plan.draft.dimensions.get(index) else return false
  limits = plan.limits[index]
  row is [name, side, low, high, ..]
    and name == dimension.name
    and side == dimension.from.side
    and low == mm_text(limits.low)
    and high == mm_text(limits.high)
    and match dimension.sizing {
      :frozen(_) => row is [_, _, _, _, "frozen"]
      :free(_, _, shift) => row is [_, _, _, _, tolerance, price, ..]
        and tolerance == "±" + mm_text(half_width(limits))
        and row.size == (if shift is none { 6 } else { 7 })
        and (shift is none or row[6] == signed_mm_text(dimension.shift_in(limits)))
        and any cost: Cost {
          plan.costs(index, cost) and price == fixed_point_text(cost.units, 4)
        }
    }
}

fn limit_rows(plan: Plan) -> List<Row> {
  claim result.size == 1 + plan.draft.dimensions.size
  claim if plan.draft.has_shifts() {
    result[0] is ["dimension", "side", "low", "high", "tolerance", "cost", "shift"]
  } else {
    result[0] is ["dimension", "side", "low", "high", "tolerance", "cost"]
  }

  claim every index in 0..plan.draft.dimensions.size {
    shows_limits(result[1 + index], plan, index)
  }

  var header: Row = ["dimension", "side", "low", "high", "tolerance", "cost"]
  if plan.draft.has_shifts() { header.push("shift") }
  var rows: List<Row> = [header]
  for index in 0..plan.draft.dimensions.size { rows.push(limit_row(plan, index)) }
  rows
}

fn limit_row(plan: Plan, index: Size) -> Row {
  claim shows_limits(result, plan, index)

  (dimension, limits) = (plan.draft.dimensions[index], plan.limits[index])
  sizing: Row = match dimension.sizing {
    :frozen(_) => ["frozen"]
    :free(nominal, _, shift) => {
      tolerance = (limits.high - limits.low) / 2
      var cells: Row = ["±{in_mm(tolerance)}", plan.cost_of(index).text()]
      if shift is not none { cells.push(signed_mm(limits.low + tolerance - nominal)) }
      cells
    }
  }

  row: Row = [dimension.name, dimension.from.side, in_mm(limits.low), in_mm(limits.high)]
  row + sizing
}

spec fn shows_inches(row: Row, dimension: Dimension, inches: TickSpan?) -> Bool {
  row is [name, side, low, high]
    and name == dimension.name
    and side == dimension.from.side
    and if inches is some(span) {
      low == inch_text(span.low) and high == inch_text(span.high)
    } else {
      low == "mm only" and high == "mm only"
    }
}

fn inch_rows(plan: Plan, inches: [TickSpan?]) -> List<Row> {
  require inches.size == plan.draft.dimensions.size
  claim result.size == 1 + plan.draft.dimensions.size
  claim result[0] is ["dimension", "side", "low", "high"]
  claim every index, dimension in plan.draft.dimensions {
    shows_inches(result[1 + index], dimension, inches[index])
  }

  var rows: List<Row> = [["dimension", "side", "low", "high"]]
  for index, dimension in plan.draft.dimensions { rows.push(inch_row(dimension, inches[index])) }

  rows
}

fn inch_row(dimension: Dimension, inches: TickSpan?) -> Row {
  claim shows_inches(result, dimension, inches)

  span = inches else return [dimension.name, dimension.from.side, "mm only", "mm only"]
  [dimension.name, dimension.from.side, in_inches(span.low), in_inches(span.high)]
}

fn clearance_rows(plan: Plan) -> List<Row> {
  claim result.size == 1 + plan.draft.clearances.size
  claim every index in 0..plan.draft.clearances.size {
    result[1 + index] == clearance_row(plan, index)
  }

  header: Row = match plan.draft.stacking {
    :worst_case => ["clearance", "required", "at worst", "chain"]
    :statistical => ["clearance", "required", "statistically", "at worst", "chain"]
  }

  var rows: List<Row> = [header]
  for index in 0..plan.draft.clearances.size { rows.push(clearance_row(plan, index)) }
  rows
}

// Statistical stacking lets a few unlucky pairs miss a clearance, so it also shows by how much.
fn clearance_row(plan: Plan, index: Size) -> Row {
  claim index < plan.chains.size and result.size >= 4
  claim result[0] == plan.draft.clearances[index].name
  claim result[1] == plan.draft.clearances[index].requirement()
  claim result[2] == range(stacks.stack_up(plan.draft.stacking, plan.chains[index], plan.limits))
  claim result[result.size - 2] == range(stacks.extremes(plan.chains[index], plan.limits))

  draft = plan.draft
  (clearance, chain) = (draft.clearances[index], plan.chains[index])
  var row: Row = [clearance.name, clearance.requirement()]
  if draft.stacking == :statistical {
    row.push(range(stacks.stack_up(draft.stacking, chain, plan.limits)))
  }

  row.push(range(stacks.extremes(chain, plan.limits)))
  row.push(describe(draft, chain))
  row
}

fn range(span: Span) -> Text {
  claim result == mm_text(span.low) + " to " + mm_text(span.high)

  "{in_mm(span.low)} to {in_mm(span.high)}"
}

fn share_rows(charges: [Charge]) -> List<Row> {
  spec entries = plans.shares(charges).entry_list()
  claim result.size == 1 + entries.size + 1
  claim every index, entry in entries {
    result[1 + index] is [side, cost, _] and side == entry.key and cost == entry.value.text()
  }

  claim result[result.size - 1] is ["total", cost] and cost == plans.total(charges).text()

  shares = plans.shares(charges)
  percents = percentages(shares)
  var rows: List<Row> = [["side", "cost", "share"]]
  for index, entry in shares.entry_list() {
    percent = if percents is some(each) { "{each[index]}%" } else { "-" }
    rows.push([entry.key, entry.value.text(), percent])
  }

  rows.push(["total", plans.total(charges).text()])
  rows
}

// There are none if nothing costs anything. Of sides that tie for a spare 0.1%, the one whose name
// comes first gets it.
fn percentages(shares: Map<Text, Cost>) -> List<Percent>? {
  sides = NameOrder(shares.keys())
  weights = sides.sorted(shares.map((_, cost) => cost.units))
  sides.unsorted(try Percent(100).split_by_weights(weights))
}

fn expenses_section(allocation: Allocation) -> Text {
  Allocation { plan, expenses, added_cost, .. } = allocation
  if expenses.is_empty() {
    if plan.draft.has_shifts() and is_printable(added_cost) {
      return "No one clearance accounts for the cost.\n"
    }

    return "No clearance adds to the cost.\n"
  }

  var rows: List<Row> = [["clearance", "saved if dropped", "cost by itself"]], margin = 0.0
  for expense in expenses {
    name = plan.draft.clearances[expense.clearance].name
    rows.push([name, amount(expense.if_dropped), amount(expense.by_itself)])
    margin = max(margin, max(expense.if_dropped.margin, expense.by_itself.margin))
  }

  "Clearances that are most expensive to keep\n"
    + format_table(rows, cost_columns)
    + if margin > 0.0 {
      "A figure marked ~ may be off by up to {rounded_up(margin)}.\n"
    } else {
      ""
    }
}

fn amount(estimate: Estimate) -> Text {
  (if estimate.margin > 0.0 { "~" } else { "" }) + estimate.amount.to_fixed(4)
}

fn rounded_up(cost: F64) -> Text { ((cost * 10_000.0).ceil() / 10_000.0).to_fixed(4) }
