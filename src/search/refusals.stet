// Words the reasons why a search can't be made.
part of search

fn refusal_for(obstacle: Obstacle, rules: Rules) -> InvalidOption {
  message: Text = match obstacle {
    :limit_too_short => "no plan keeps --limit {rules.limit}, since any round may hold a call for"
      + " {minutes_per_quarter} minutes"
    :quiet_all_night => "no plan fits --quiet, since it leaves no time in the night for a round"
    :needs_rounds(needed) => "no plan fits --search {rules.most_rounds}, since it takes {needed}"
      + " rounds to keep --limit {rules.limit}"
      + (if rules.keep.is_empty() { "" } else { " and include the times in --keep" })
      + if rules.quiet is none { "" } else { ", with none inside --quiet" }
    :too_many_plans => "too many plans to search, over {most_plans.with_commas()}: try a smaller"
      + " --search or a shorter --limit, or fix some rounds with --keep"
  }

  InvalidOption { message }
}

fn refusal_for_max_average(searched: Size, longest: Minutes) -> InvalidOption {
  InvalidOption { message: "no plan of the {searched} searched keeps --max-average {longest}" }
}
