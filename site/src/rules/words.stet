// How figures and outcomes are put into words.
import ./calendar { Span }
import ./fates { Fate }
import ./floodplain { Floodplain, Hectares, Id, Kind, Metres }
import ./proposals { Gain, Proposal }

pub fn hectares(area: Hectares) -> Text {
  whole = (area.units / 100).with_commas()
  cents = area.units % 100
  if cents == 0 { return "{whole} ha" }
  if cents % 10 == 0 { "{whole}.{cents / 10} ha" } else { "{whole}.{cents.zero_pad(2)} ha" }
}

pub fn metres(level: Metres) -> Text {
  digits = level.text()
  "{digits.strip_suffix("0") else digits} m"
}

pub fn taka(amount: Int) -> Text { "Tk {amount.with_commas()}" }

pub fn listed(items: [Text]) -> Text {
  if items.size < 2 { return items.join("") }
  "{items[..items.size - 1].join(", ")} and {items[items.size - 1]}"
}

// The stem itself, or else the stem with the first number that's free.
pub fn unused_name(stem: Str, names: [Text]) -> Text {
  var name: Text = stem, number = 1
  while names.has(name) {
    number += 1
    name = "{stem} {number}"
  }

  name
}

pub fn names_of(plain: Floodplain, ids: [Id]) -> Text {
  listed(ids.map(id => plain.waters[id].name))
}

pub fn traps_named(plain: Floodplain, gained: Gain) -> Text {
  "{names_of(plain, gained.traps)} ({hectares(gained.trap_area)})"
}

pub fn weeks_named(spans: [Span]) -> Text {
  if spans.is_empty() { return "no weeks" }
  noun = if spans.sum(span => span.length()) == 1 { "week" } else { "weeks" }
  numbers =
    spans.map(span => if span.length() == 1 { "{span.first}" } else { "{span.first}–{span.last}" })
  "{noun} {listed(numbers)}"
}

pub fn title_of(plain: Floodplain, proposal: Proposal) -> Text {
  name = plain.channels[proposal.channel].name
  match proposal.work {
    :dig(level) => "Dig {name} to {metres(level)}"
    :open_gate(weeks) => "Open {name} in {weeks_named(weeks)}"
  }
}

// A title may have commas and an "and" of its own.
pub fn titles_of(plain: Floodplain, proposals: [Proposal]) -> Text {
  proposals.map(proposal => title_of(plain, proposal)).join("; ")
}

pub fn work_detail(plain: Floodplain, proposal: Proposal) -> Text {
  channel = plain.channels[proposal.channel]
  match proposal.work {
    :dig(level) if level < channel.passable_at => "{metres(channel.passable_at - level)} deeper, so it's passable with the river at {metres(level)}"
    :dig(_) => "It's already passable at {metres(channel.passable_at)}"
    :open_gate(_) if not channel.gate.is_working() => "This channel has no gate"
    :open_gate(weeks) => listed(weeks.map(span => span.dates()))
  }
}

pub table kind_name(kind: Kind) -> Str {
  :river(_)   => "River"
  :wetland(_) => "Wetland"
  :junction   => "Junction"
}

pub table Outcome | label: Str {
  useful          | "Useful"
  stranded        | "Stranded"
  unreached       | "Not reached"
}

pub table outcome_of(fate: Fate) -> Outcome {
  :useful(_, _) => :useful
  :stranded(_)  => :stranded
  :unreached    => :unreached
}

expect [hectares(1200), hectares(0.5), hectares(3.05)] == ["1,200 ha", "0.5 ha", "3.05 ha"]
expect [metres(5), metres(7.45), metres(-0.5)] == ["5.0 m", "7.45 m", "-0.5 m"]
expect [listed(["a"]), listed(["a", "b", "c"])] == ["a", "a, b and c"]
expect weeks_named([Span { first: 4, last: 4 }]) == "week 4"
expect weeks_named([Span { first: 4, last: 4 }, Span { first: 51, last: 2 }]) == "weeks 4 and 51–2"
