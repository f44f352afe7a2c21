// Answers the scheduler's question, by running any search and then comparing all the plans.
import ./advice { Advice }
import ./question { Question }
import ./search { Findings }
import ./standing { are_exact_rows, is_fairest }
import ./switchboard { keeps_quiet }

// What the report is written from. Here the question's plans include any search's winners.
pub type Answer {
  pub readonly question: Question,
  pub readonly findings: Findings?,
  pub readonly advice: Advice,
}
  claim are_exact_rows(@advice.rows, @question) and @advice.best < @advice.rows.size
  claim is_fairest(
    @question,
    @question.plans[@advice.best],
    @advice.rows[@advice.best].comparison.fairest,
  )

pub fn work_out(given: Question) -> Answer {
  proved require given.keeps_quiet()

  // No plan that's compared, winner or not, puts a routine call through inside the quiet hours.
  claim if succeeds {
    every named in result.question.plans { keeps_quiet(named.plan.routings, given.quiet) }
  }

  // What's compared is what was asked for, with the winners of the search that was asked for.
  claim if succeeds {
    if given.search is some(wanted) {
      result.findings == search.run(given, wanted)
        and result.question == search.run(given, wanted).added_to(given)
    } else {
      result.findings is none and result.question == given
    }
  }

  claim if succeeds { result.advice == advice.advise(result.question) }

  findings = given.search.map(wanted => search.run(given, wanted))
  compared = findings?.added_to(given) else given
  Answer { advice: advice.advise(compared), question: compared, findings }
}
