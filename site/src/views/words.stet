// Wording that several views share.
import ../rules/block { Vine }
import ../rules/levels { Level }
import ../rules/lottery { sample_count }
import ../rules/zones

pub fn whereabouts(vine: Vine) -> Text {
  "{zones.slope_of(vine).label} · {zones.edge_of(vine).label}"
}

// No vine's title or whereabouts is wider than these.
pub const longest_vine_title = "Under row 8, vine 12"
pub const longest_whereabouts = whereabouts(Vine { row: 1, bay: 4 })

pub fn vines_at(level: Level) -> Text {
  "vines {listed(level.vine_numbers().map(number => "{number}"))}"
}

pub fn percent(fraction: F64) -> Text { "{(fraction * 100.0).round().to_fixed(0)}%" }

pub fn of_the_samples(count: Int) -> Text { "{of_the_thousand(count)} random samples" }
pub fn of_the_records(count: Int) -> Text { "{of_the_thousand(count)} random records" }

fn of_the_thousand(count: Int) -> Text {
  number = if count == 0 { "None" } else if count == sample_count { "All" } else { "{count}" }
  "{number} of the {sample_count.with_commas()}"
}

pub fn listed(items: [Text]) -> Text {
  if items.size < 2 { return items.join("") }
  "{items[..items.size - 1].join(", ")} and {items[items.size - 1]}"
}

test listed {
  ["a"]           => "a"
  ["a", "b"]      => "a and b"
  ["a", "b", "c"] => "a, b and c"
}

pub fn duration(seconds: Int) -> Text {
  if seconds < 60 { return "{seconds} s" }
  if seconds % 60 == 0 { "{seconds / 60} min" } else { "{seconds / 60} min {seconds % 60} s" }
}

expect [0, 40, 60, 130].map(duration) == ["0 s", "40 s", "1 min", "2 min 10 s"]
