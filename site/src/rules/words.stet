// How figures and outcomes are put into words.
import ./fates { Fate }
import ./floodplain { Hectares, Metres }

pub fn hectares(area: Hectares) -> Text {
  whole = (area.units / 100).with_commas()
  cents = area.units % 100
  if cents == 0 { return "{whole} ha" }
  if cents % 10 == 0 { "{whole}.{cents / 10} ha" } else { "{whole}.{cents.zero_pad(2)} ha" }
}

pub fn metres(level: Metres) -> Text {
  digits = level.text()
  "{digits.strip_suffix("0") else digits} m"
}

pub fn listed(items: [Text]) -> Text {
  if items.size < 2 { return items.join("") }
  "{items[..items.size - 1].join(", ")} and {items[items.size - 1]}"
}

pub table Outcome | label: Str {
  useful          | "Useful"
  stranded        | "Stranded"
  unreached       | "Not reached"
}

pub table outcome_of(fate: Fate) -> Outcome {
  :useful(_, _) => :useful
  :stranded(_)  => :stranded
  :unreached    => :unreached
}

expect [hectares(1200), hectares(0.5), hectares(3.05)] == ["1,200 ha", "0.5 ha", "3.05 ha"]
expect [metres(5), metres(7.45), metres(-0.5)] == ["5.0 m", "7.45 m", "-0.5 m"]
expect [listed(["a"]), listed(["a", "b", "c"])] == ["a", "a, b and c"]
