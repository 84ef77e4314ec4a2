// A channel's sluice gate, which may be switched off to see the floodplain without it.
import ./calendar { Span, Week, whole_year }

// `absent` is for a channel that has never had a gate.
pub type Gate = absent | working(open: List<Span>) | switched_off(SetAside)

// The weeks that a gate gets back when it's switched on. Older plans didn't mark a gate as set
// aside, and `is_marked` is kept only so that those are saved as they were read.
pub data SetAside { open: List<Span>, is_marked: Bool = true }
  where is_marked or not open.is_empty()

pub fn Gate.is_working(self) -> Bool { self is :working(_) }

pub fn Gate.is_open(self, week: Week) -> Bool {
  if self is :working(open) { open.any(span => span.has(week)) } else { true }
}

// A first gate stands open all year, so that adding one changes nothing until its weeks are given.
pub fn Gate.after_switching_on(self) -> Gate {
  claim result is :working(_)
  claim match self {
    :absent => every week: Week { result.is_open(week) }
    :working(open) | :switched_off(SetAside { open, .. }) => result == :working(open)
  }

  match self {
    :absent => :working([whole_year])
    :working(_) => self
    :switched_off(kept) => :working(kept.open)
  }
}

pub fn Gate.after_switching_off(self) -> Gate {
  claim result is not :working(_)

  // Switching a gate off and on again changes nothing that the members have entered.
  claim if @is_working() { result.after_switching_on() == self } else { result == self }

  if self is :working(open) { :switched_off(SetAside { open }) } else { self }
}
