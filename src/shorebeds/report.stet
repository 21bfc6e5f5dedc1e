// Words the library's answers for the people who read the command's output.
import shorebeds { Bag, Breach, Cause, Cut, Problem, Proposal, Request, Weight, count_bags }
import unicode

pub fn schedule(proposal: Proposal, bag: Bag?) -> Text {
  var rows = proposal.cuts.map(cut => row(["{cut.date}", cut.bed, "{cut.kg}"]))
  one = bag else return tabulate(["date", "bed", "kg"], rows, [:left, :left, :right])
  for at, cut in proposal.cuts {
    bags = count_bags(cut.kg, one) else panic("a proposed cut is a whole number of bags")
    rows[at].push("{bags}")
  }

  tabulate(["date", "bed", "kg", "bags"], rows, [:left, :left, :right, :right])
}

// Says how much of the target is met, and what held back the rest.
pub fn outcome(proposal: Proposal, request: Request) -> Text {
  cuts = proposal.cuts.size.with_noun("cut", "cuts")
  if proposal.shortfall == 0 {
    return "The target of {request.target} kg is met, in {cuts}.\n"
  }

  rows = proposal.limits.map(limit => {
    row([limit.bed, limit.cause.text(), "{limit.days}", "{limit.withheld}"])
  })

  full_days =
    proposal.days.map(days => "Full working days: {days.full} of {days.working}.\n") else ""
  "Short by {proposal.shortfall} kg: {proposal.harvest} of {request.target} kg by {request.last_day}, in {cuts}.\n{full_days}\n"
    + tabulate(["bed", "held back by", "days", "up to kg"], rows, [:left, :left, :right, :right])
}

pub fn approval(cuts: [Cut], harvest: Weight) -> Text {
  "The plan is safe. It takes {harvest} kg, in {cuts.size.with_noun("cut", "cuts")}.\n"
}

pub fn refusal(breaches: [Breach]) -> Text {
  rows = breaches.map(breach => {
    cut = breach.cut
    row(["{cut.date}", cut.bed, "{cut.kg}", breach.problem.text()])
  })

  verdict = if breaches.any(breach => breach.problem.is_unsafe()) {
    "The plan isn't safe."
  } else {
    "The plan is safe, but can't be worked."
  }

  "{verdict}\n\n" + tabulate(["date", "bed", "kg", "problem"], rows, [:left, :left, :right, :left])
}

fn row(cells: [Text]) -> List<Text> { copy cells }

fn tabulate(header: [Text], rows: [List<Text>], alignments: [unicode.Align]) -> Text {
  unicode.format_table([row(header)] + rows, alignments)
}
