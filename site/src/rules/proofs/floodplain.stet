// Why a channel loses nothing on its way to a file and back.
part of floodplain

// README.md relies on this, under "Saving a channel".
pub proof fn a_channel_reads_back(channel: Channel) {
  claim Channel.from_stand_in(channel.stand_in()) == channel
}

// The page never writes both flags, and it reads that as a working gate.
// README.md relies on this, under "Saving a channel".
pub proof fn a_channel_is_saved_as_it_was_read(saved: SavedChannel) {
  claim Channel.from_stand_in(saved) is some(channel)
    and channel.stand_in() == SavedChannel {
      ..saved,
      has_gate_set_aside: saved.has_gate_set_aside and not saved.has_gate,
    }
}
