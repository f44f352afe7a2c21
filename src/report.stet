// Writes the answer to the scheduler's question as text.
import unicode
import ./advice { Advice, Row }
import ./answer { Answer }
import ./clock { duration, minutes_per_quarter }
import ./figure { Style }
import ./handover { Comparison, Split }
import ./odds
import ./question { NamedPlan, Question }
import ./search { Findings }
import ./standing { are_exact_rows, is_fairest }

// Sums up each plan, and then goes into detail on the fairest one.
pub fn write(answer: Answer, style: Style) -> Text {
  claim before winners(named) { answer.findings == named }

  question = answer.question
  Advice { rows, best, alternative } = answer.advice
  plan = question.plans[best]

  var sections: List<Text> = [summary(question, rows, style)]
  if answer.findings is some(found) { sections.push(winners(found)) }

  var advised = verdict(question, plan, rows[best].comparison.fairest, style)
  if alternative is some(row) {
    advised.add(nearly_as_fair(question, question.plans[row], rows[row].comparison.fairest))
  }

  sections.append([
    advised,
    handover_times(question, plan, rows[best].comparison, style),
    longest_rests(question, plan, rows[best].comparison.fairest, style),
  ])

  sections.join("\n")
}

fn summary(question: Question, rows: [Row], style: Style) -> Text {
  proved require are_exact_rows(rows, question)

  var lines: List<List<Text>> = [
    [
      "Routine calls", "No handover", "Fairest handover", "First physician", "Second physician",
      "Average hold", "Calls left at end",
    ],
  ]

  night = question.night
  for position, row in rows {
    fairest = row.comparison.fairest
    lines.push([
      "{question.plans[position].name}",
      row.comparison.alone.figure().show(style),
      "{night.time_at(fairest.handover)}",
      fairest.first.figure().show(style),
      fairest.second.figure().show(style),
      row.hold.figure().show(style),
      row.calls_left.show(style),
    ])
  }

  goal = length(question.goal)
  var title = "Chance of {goal} of unbroken sleep between {night.start} and {night.end()}"
  if question.quiet is some(hours) {
    title.add(", with quiet hours from {night.time_at(hours.from)} to {night.time_at(hours.until)}")
  }

  section(title, lines)
}

fn winners(findings: Findings) -> Text {
  """
    Plans searched: {findings.searched}
    Best found for two physicians: {findings.for_two.name}
    Best found for one physician: {findings.for_one.name}

    """
}

fn verdict(question: Question, plan: NamedPlan, fairest: Split, style: Style) -> Text {
  proved require is_fairest(question, plan, fairest)

  """
    Fairest: hand over at {question.night.time_at(fairest.handover)}, with routine calls {plan.name}.
    The worse-off physician's chance is {fairest.worse_off().figure().show(style)}.

    """
}

fn nearly_as_fair(question: Question, plan: NamedPlan, fairest: Split) -> Text {
  time = question.night.time_at(fairest.handover)
  "Nearly as fair, with a shorter hold: hand over at {time}, with routine calls {plan.name}.\n"
}

fn handover_times(
  question: Question,
  plan: NamedPlan,
  comparison: Comparison,
  style: Style,
) -> Text {
  proved require is_fairest(question, plan, comparison.fairest)
  proved require comparison.is_right_for(
    question.shift(plan.plan),
    question.handovers,
    question.goal,
  )

  var rows: List<List<Text>> = [["Handover", "First physician", "Second physician"]]
  for split in comparison.splits {
    time = question.night.time_at(split.handover)
    var row: List<Text> = [
      "{time}",
      split.first.figure().show(style),
      split.second.figure().show(style),
    ]
    if split.handover == comparison.fairest.handover { row.push("<- fairest") }
    rows.push(row)
  }

  section(
    "Chance of {length(question.goal)} by handover time, with routine calls {plan.name}",
    rows,
  )
}

fn longest_rests(question: Question, plan: NamedPlan, fairest: Split, style: Style) -> Text {
  proved require is_fairest(question, plan, fairest)

  whole = question.shift(plan.plan)
  firsts = odds.longest_rests(whole.with_duty(:until(fairest.handover)))
  seconds = odds.longest_rests(whole.with_duty(:from(fairest.handover)))

  var rows: List<List<Text>> = [
    ["Longest rest", "First physician", "or longer", "Second physician", "or longer"],
  ]
  for quarters, first in firsts {
    second = seconds[quarters]
    if first.exactly.ways.is_zero() and second.exactly.ways.is_zero() { continue }
    chances = [first.exactly, first.at_least, second.exactly, second.at_least]
    rows.push([length(quarters)] + chances.map(chance => chance.figure().show(style)))
  }

  time = question.night.time_at(fairest.handover)
  section("Chance of each longest rest, in whole quarter hours, with the handover at {time}", rows)
}

fn length(quarters: Int) -> Text { duration(quarters * minutes_per_quarter) }

// A title and a table, with labels in its first column and figures in the rest.
fn section(title: Str, rows: [List<Text>]) -> Text {
  "{title}\n\n{unicode.format_table(rows, [:left, :right, :right, :right, :right, :right, :right])}"
}
