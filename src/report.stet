// Lays out a plan as the text that the command prints.
import unicode { format_table }
import ./allocation { Allocation }
import ./chains { describe }
import ./expenses { Estimate, Expense }
import ./lengths { Span, in_mm }
import ./plans { Plan }
import ./stacks

type Percent = Decimal(1)

pub fn report(allocation: Allocation) -> Text {
  plan = allocation.plan
  [
    limits_section(plan),
    clearances_section(plan),
    shares_section(plan) + verdict(allocation.gap),
    expenses_section(plan, allocation.expenses),
  ].join("\n")
}

fn verdict(gap: F64) -> Text {
  if gap == 0.0 { return "That is the least possible cost.\n" }
  "That is at most {rounded_up(gap)} above the least possible cost. "
    + "A larger --effort searches longer.\n"
}

fn limits_section(plan: Plan) -> Text {
  var rows: List<List<Text>> = [["dimension", "side", "low", "high", "tolerance", "cost"]]
  for index, dimension in plan.draft.dimensions {
    limits = plan.limits[index]
    sizing: List<Text> = match dimension.sizing {
      :frozen(_) => ["frozen"]
      :free(nominal, _) => ["±{in_mm(limits.high - nominal)}", "{plan.cost_of(index)}"]
    }

    row: List<Text> = [dimension.name, dimension.from.side, in_mm(limits.low), in_mm(limits.high)]
    rows.push(row + sizing)
  }

  "Limits in mm, under {plan.draft.stacking.word} stacking\n"
    + format_table(rows, [:left, :left, :right, :right, :right, :right])
}

// Statistical stacking lets a few unlucky pairs miss a clearance, so it also shows by how much.
fn clearances_section(plan: Plan) -> Text {
  draft = plan.draft
  ranges: List<Text> = match draft.stacking {
    :worst_case => ["at worst"]
    :statistical => ["statistically", "at worst"]
  }

  var rows: List<List<Text>> = [["clearance", "required"] + ranges + ["chain"]]
  for index, clearance in draft.clearances {
    chain = plan.chains[index]
    var row: List<Text> = [clearance.name, clearance.requirement()]
    row.push(range(stacks.stack_up(draft.stacking, chain, plan.limits)))
    if draft.stacking == :statistical { row.push(range(stacks.extremes(chain, plan.limits))) }
    row.push(describe(draft, chain))
    rows.push(row)
  }

  "Clearances in mm, checked with those limits\n" + format_table(rows, [])
}

fn range(span: Span) -> Text { "{in_mm(span.low)} to {in_mm(span.high)}" }

fn shares_section(plan: Plan) -> Text {
  charges = plan.charges()
  shares = plans.shares(charges)

  // There are no percentages if nothing costs anything.
  percents = Percent(100).split_by_weights(shares.map((_, cost) => cost.units))
  var rows: List<List<Text>> = [["side", "cost", "share"]]
  for index, entry in shares.entry_list() {
    percent = if percents is some(each) { "{each[index]}%" } else { "-" }
    rows.push([entry.key, "{entry.value}", percent])
  }

  rows.push(["total", "{plans.total(charges)}"])
  "Shares of the cost\n" + format_table(rows, [:left, :right, :right])
}

fn expenses_section(plan: Plan, expenses: [Expense]) -> Text {
  if expenses.is_empty() { return "No clearance adds to the cost.\n" }
  var rows: List<List<Text>> = [["clearance", "saved if dropped", "cost by itself"]], margin = 0.0
  for expense in expenses {
    name = plan.draft.clearances[expense.row].name
    rows.push([name, amount(expense.if_dropped), amount(expense.by_itself)])
    margin = max(margin, max(expense.if_dropped.margin, expense.by_itself.margin))
  }

  "Clearances that are most expensive to keep\n"
    + format_table(rows, [:left, :right, :right])
    + if margin > 0.0 {
      "A figure marked ~ may be off by up to {rounded_up(margin)}.\n"
    } else {
      ""
    }
}

fn amount(estimate: Estimate) -> Text {
  (if estimate.margin > 0.0 { "~" } else { "" }) + estimate.amount.to_fixed(4)
}

fn rounded_up(cost: F64) -> Text { ((cost * 10_000.0).ceil() / 10_000.0).to_fixed(4) }
