// What the foot of the screen says after an edit or a search.
import ./clock { Seconds, Time }
import ./order { Order, Score }
import ./plan { Refusal }
import ./streets { Network }
import ./words

fn difference(seconds: Seconds) -> Text {
  if seconds == 0 { return "at the same time" }
  "{clock.span(seconds.abs())} {if seconds < 0 { "sooner" } else { "later" }}"
}

// Such as "Moved. The truck is back 4m05s sooner."
pub fn edited(done: Str, later_by: Seconds) -> Text {
  "{done}. The truck is back {difference(later_by)}."
}

// A reason has a period already if it ends with advice, or with a name such as "W. Main St."
fn as_sentence(text: Str) -> Text {
  if text.ends_with(".") { text } else { "{text}." }
}

pub fn refused(network: Network, refusal: Refusal) -> Text {
  as_sentence("Refused: {words.refusal(network, refusal)}")
}

fn change_in(what: Str, before: Str, after: Str) -> Text {
  if before == after { "{what} still {after}" } else { "{what} {before} → {after}" }
}

fn span_or_none(lateness: Seconds) -> Text {
  if lateness == 0 { "none" } else { clock.span(lateness) }
}

// This gives the seconds if the minutes would hide the change.
fn change_in_return(before: Time, after: Time, start: Time) -> Text {
  if before != after and before.round_up(60) == after.round_up(60) {
    change_in("Back", clock.to_the_second(before, start), clock.to_the_second(after, start))
  } else {
    change_in("Back", clock.to_the_minute(before, start), clock.to_the_minute(after, start))
  }
}

fn changes(before: Score, after: Score, start: Time) -> Text {
  lateness = change_in("Lateness", span_or_none(before.lateness), span_or_none(after.lateness))
  all_open = change_in(
    "All open",
    clock.to_the_minute(before.all_open, start),
    clock.to_the_minute(after.all_open, start),
  )

  "{lateness}, {all_open}, {change_in_return(before.back, after.back, start)}"
}

// Names the street that's late by the most, if any is. On a line of its own, the name isn't broken.
fn still_late(running_order: Order) -> Text {
  night = running_order.job
  worst = running_order.reopenings.max_by(found => found.lateness(night)) else return ""
  if worst.lateness(night) == 0 { return "" }
  "\n{night.network.streets[worst.street]} is still late, by {clock.span(worst.lateness(night))}."
}

fn after_search(outcome: Str, running_order: Order, is_cut_short: Bool) -> Text {
  caveat = if is_cut_short { " The job is too large to search in full." } else { "" }
  "{outcome}{still_late(running_order)}{caveat}"
}

pub fn found_nothing(running_order: Order, is_cut_short: Bool) -> Text {
  after_search("Found no better order.", running_order, is_cut_short)
}

pub fn reordered(before: Order, after: Order, is_cut_short: Bool) -> Text {
  summary = changes(before.score(), after.score(), after.job.start)
  after_search("Reordered. {summary}.", after, is_cut_short)
}
