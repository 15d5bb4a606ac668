// Writes a comparison as text.
import unicode { Align }
import ./comparison { Comparison, Explained }
import ./explanation { Explanation, Pin }
import ./outcome { Outcome, Sample }
import ./picture { Picture }
import ./ranking { Score, Spare, Standing }
import ./region { max_size }
import ./replay { Step }
import ./setup { Setup }
import ./survey { Census, Tally }
import ./trace { Trace }

pub fn write(trace: Trace, setup: Setup, comparison: Comparison) -> Text {
  var sections: List<Text> = [introduction(trace, setup), picture.legend]
  for outcome in comparison.outcomes {
    samples = sample_table(trace, "moment", moments(outcome))
    sections.push("== {outcome.policy.title} ==\n{samples}")
    sections.append(maps(trace, outcome))
  }

  peaks =
    comparison.outcomes.map(outcome => Row { label: outcome.policy.title, sample: outcome.peak })
  sections.push("== Where the bytes were at each peak ==\n" + sample_table(trace, "policy", peaks))
  standings = ranking_table(comparison.standings, trace.request_count)
  sections.push("== Ranking ==\n{comparison.spare.map(spare_line) else ""}{standings}")
  sections.push(verdict(comparison.standings))
  sections.join("\n")
}

fn introduction(trace: Trace, setup: Setup) -> Text {
  layout = setup.layout
  limit = if setup.limit == max_size { "none" } else { setup.limit.with_commas() }
  "Events: {trace.event_count.with_commas()}. "
    + "Requests among them: {trace.request_count.with_commas()}. All sizes are in bytes.\n"
    + "Header: {layout.header}. Alignment: {layout.alignment}. "
    + "Smallest block: {layout.block_size(0)}. Limit on a region: {limit}.\n"
    + "A hole under {setup.meter(trace).smallest_usable_hole.with_commas()} bytes "
    + "fits no request in this trace, and counts as slivers.\n"
    + "Most waste is the most bytes wasted just after a request. A free may leave more.\n"
}

data Row { label: Str, sample: Sample }

// Returns the timeline and the worst moments, in the order in which they happened.
fn moments(outcome: Outcome) -> List<Row> {
  var rows = outcome.timeline.map(sample => Row { label: "sample", sample })
  for moment in outcome.worst_moments {
    rows.push(Row { label: moment.kind.title, sample: moment.sample })
  }

  rows.sorted_by(row => row.sample.events_done)
}

// Moments that fall on the same event share a map, and an empty region gets none.
fn maps(trace: Trace, outcome: Outcome) -> List<Text> {
  worst = outcome.worst_moments
  var drawn = List<Text>()
  for index, moment in worst {
    sample = moment.sample
    if sample.region_size == 0 or worst[..index].any(earlier => earlier.sample == sample) {
      continue
    }

    titles = worst.filter(other => other.sample == sample).map(other => other.kind.title).join(", ")
    drawn.push(captioned_map(trace, titles, sample, moment.picture))
  }

  drawn
}

fn captioned_map(trace: Trace, titles: Str, sample: Sample, map: Picture) -> Text {
  scale = "{map.cell_size.with_commas()} bytes to a character"
  "Map at line {line_text(trace, sample)} ({titles}), {scale}:\n{map.draw()}"
}

fn sample_table(trace: Trace, first_heading: Str, rows: [Row]) -> Text {
  var cells: List<List<Text>> = [
    [
      first_heading,
      "line",
      "region",
      "payload",
      "headers",
      "rounding",
      "slivers",
      "holes",
      "waste",
    ],
  ]
  for row in rows {
    sample = row.sample
    usage = sample.usage
    cells.push([
      row.label,
      line_text(trace, sample),
      sample.region_size.with_commas(),
      usage.payload.with_commas(),
      usage.headers.with_commas(),
      usage.rounding.with_commas(),
      usage.slivers.with_commas(),
      usage.holes.with_commas(),
      percent(usage.waste(), sample.region_size),
    ])
  }

  labeled_table(cells)
}

// A region that never held a block has its peak before the first line.
fn line_text(trace: Trace, sample: Sample) -> Text {
  if sample.events_done == 0 { "-" } else { "{trace.line_of(sample.events_done - 1)}" }
}

fn spare_line(spare: Spare) -> Text {
  "Peaks within {spare}% of the smallest are ranked by search work.\n"
}

fn ranking_table(standings: [Standing], request_count: Size) -> Text {
  var cells: List<List<Text>> = [
    ["policy", "failed", "peak region", "extra space", "holes examined", "per request"],
  ]
  scores = standings.map(standing => standing.score)
  least = ranking.smallest(scores)?.peak_size else panic("every policy is ranked")
  for standing in standings {
    score = standing.score
    cells.push([
      "{standing.place}. {score.policy.title}",
      score.failed_requests.with_commas(),
      score.peak_size.with_commas(),
      // A policy that failed held less than it was asked to, so its peak can't be compared.
      if score.failed_requests > 0 { "-" } else { percent(score.peak_size - least, least) },
      score.holes_examined.with_commas(),
      if request_count == 0 {
        "-"
      } else {
        (F64(score.holes_examined) / F64(request_count)).to_fixed(1)
      },
    ])
  }

  labeled_table(cells)
}

fn verdict(standings: [Standing]) -> Text {
  served = standings.map(standing => standing.score).filter(score => score.failed_requests == 0)
  if served.is_empty() { return "No policy served every request.\n" }
  "Of the policies that served every request:\n"
    + "  least space:       {leaders(served, score => score.peak_size)}\n"
    + "  least search work: {leaders(served, score => score.holes_examined)}\n"
}

fn leaders(scores: [Score], cost: fn(Score) -> Int) -> Text {
  least = scores.map(cost).min()
  scores.filter(score => cost(score) == least).map(score => score.policy.title).join(", ")
}

// Returns what follows the usual report, which is a section for each policy.
pub fn write_explanations(trace: Trace, sections: [Explained]) -> Text {
  var text = ""
  for section in sections {
    text.add("\n== {section.policy.title}, explained ==\n")
    text.add(
      section.explanation.map(found => explanation_text(trace, found)) else "No such moment.\n"
    )
  }

  text
}

fn explanation_text(trace: Trace, explained: Explanation) -> Text {
  sample = explained.sample
  samples = sample_table(trace, "moment", [Row { label: "explained", sample }])
  var parts: List<Text> = ["{step_text(explained.step)}\n{samples}"]
  if sample.region_size > 0 {
    parts.push(captioned_map(trace, "explained", sample, explained.picture))
  }

  parts.push(census_table(explained.census))
  if not explained.pins.is_empty() { parts.push(pin_table(trace, explained.pins)) }
  parts.join("\n")
}

fn census_table(census: Census) -> Text {
  var cells: List<List<Text>> = [
    ["blocks", "count", "bytes", "largest"],
    tally_row("live", census.live),
  ]
  for power, holes in census.holes {
    if holes.count > 0 {
      cells.push(tally_row("holes from {(1 << power).with_commas()}", holes))
    }
  }

  labeled_table(cells)
}

fn tally_row(label: Str, tally: Tally) -> List<Text> {
  [label, tally.count.with_commas(), tally.bytes.with_commas(), tally.largest.with_commas()]
}

fn pin_table(trace: Trace, pins: [Pin]) -> Text {
  var cells: List<List<Text>> = [
    ["pin", "oldest line", "address", "blocks", "bytes", "hole before", "hole after", "if freed"],
  ]
  for index, pin in pins {
    cluster = pin.cluster
    cells.push([
      "{index + 1}.",
      "{trace.line_of(pin.oldest_allocation)}",
      cluster.address.with_commas(),
      cluster.block_count.with_commas(),
      cluster.bytes.with_commas(),
      cluster.hole_before.with_commas(),
      cluster.hole_after.map(size => size.with_commas()) else "end",
      cluster.if_freed().with_commas(),
    ])
  }

  labeled_table(cells)
}

fn step_text(step: Step) -> Text {
  match step {
    :free => "Result: freed."
    :request(size, needed, effect) => "Requested: {size.with_commas()}. Block needed: {needed.with_commas()}. Result: {effect.title}."
  }
}

// Lays out a column of labels and then columns of numbers.
fn labeled_table(rows: [List<Text>]) -> Text {
  alignments =
    List.filled_by(rows[0].size, column => if column == 0 { Align.left } else { Align.right })
  unicode.format_table(rows, alignments)
}

fn percent(part: Int, whole: Int) -> Text {
  if whole == 0 { "-" } else { "{(100.0 * F64(part) / F64(whole)).to_fixed(1)}%" }
}
