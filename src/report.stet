// Answers the scheduler's question, as text.
import unicode
import ./clock { duration, minutes_per_quarter }
import ./handover { Comparison }
import ./options { Question }

pub fn write(question: Question) -> Text {
  comparisons = question.plans.map(named => {
    handover.compare(question.shift(named.plan), question.handovers, question.goal)
  })

  best = handover.find_fairest(comparisons.map(comparison => comparison.fairest))
  [summary(question, comparisons), verdict(question, best, comparisons[best])].join("\n")
}

fn summary(question: Question, comparisons: [Comparison]) -> Text {
  var rows: List<List<Text>> = [
    ["Routine calls", "No handover", "Fairest handover", "First physician", "Second physician"],
  ]

  for index, comparison in comparisons {
    rows.push([
      question.plans[index].name,
      comparison.alone.percentage(),
      "{question.night.time_at(comparison.fairest.handover)}",
      comparison.fairest.first.percentage(),
      comparison.fairest.second.percentage(),
    ])
  }

  night = question.night
  title =
    "Chance of {length(question.goal)} of unbroken sleep between {night.start} and {night.end()}"
  section(title, rows)
}

fn verdict(question: Question, plan: Size, comparison: Comparison) -> Text {
  fairest = comparison.fairest
  time = question.night.time_at(fairest.handover)
  """
    Fairest: hand over at {time}, with routine calls {question.plans[plan].name}.
    The worse-off physician's chance is {fairest.worse_off().percentage()}.

    """
}

fn length(quarters: Int) -> Text { duration(quarters * minutes_per_quarter) }

// A title and a table, with labels in its first column and figures in the rest.
fn section(title: Str, rows: [List<Text>]) -> Text {
  "{title}\n\n{unicode.format_table(rows, [:left, :right, :right, :right, :right])}"
}
