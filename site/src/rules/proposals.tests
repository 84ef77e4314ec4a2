import ./sketches { boal, canal, levels_with, sketch, sluice, weeks }

// Beel 1 is behind a gate that's shut for the spawning run, and beel 2 is beyond it, up a silted
// canal.
const plain = sketch([100, 20], [sluice(0, 1, 5, [weeks(40, 48)]), canal(1, 2, 8)], levels_with([
  (weeks(20, 45), 5), (weeks(25, 35), 8),
]))

const open_gate = Proposal { channel: 100, work: :open_gate([weeks(22, 22)]) }
const dig = Proposal { channel: 101, work: :dig(5) }

test "opening a gate can win one wetland and make a trap of another" {
  expect gain(plain, [open_gate], boal) == Gain { won: [1], area: 100, traps: [2], trap_area: 20 }
}

test "two proposals can gain more together than apart" {
  expect gain(plain, [dig], boal).area == 0
  expect gain(plain, [dig, open_gate], boal)
    == Gain { won: [1, 2], area: 120, traps: [], trap_area: 0 }
}

test "the same proposal made twice gains its area once" {
  expect gain(plain, [open_gate, open_gate], boal).area == 100
}

test "digging never raises a bed, and the deepest of two digs counts" {
  shallow = Proposal { channel: 101, work: :dig(9) }
  expect carry_out(plain, [shallow]) == plain
  expect carry_out(plain, [dig, shallow]).channels[101].passable_at == 5
}

test "asking to open a gate that isn't there changes nothing for the fish" {
  no_gate = Proposal { channel: 101, work: :open_gate([weeks(1, 52)]) }
  expect gain(carry_out(plain, [open_gate]), [no_gate], boal).won == []
}
