// The channel's frequencies: the three that are printed, and the whole band from edge to edge.
import ./site { Channel }

pub fn frequencies_mhz(channel: Channel) -> [F64; 3] {
  // The edges are the channel's whole width apart, however wide it is, with the center halfway.
  claim result[1] == channel.center_mhz
  claim (result[2] - result[0] - channel.width_mhz).abs() <= 1e-8
  claim (result[0] + result[2] - 2.0 * channel.center_mhz).abs() <= 1e-8

  half_width = channel.width_mhz / 2.0
  [channel.center_mhz - half_width, channel.center_mhz, channel.center_mhz + half_width]
}

pub fn frequency_labels(channel: Channel) -> List<Text> {
  frequencies_mhz(channel).map(mhz => "{mhz.round_to(6)} MHz")
}

// Every frequency from one to the other. The two may be the same.
pub data Band { low_mhz: F64, high_mhz: F64 }

pub fn Band.only(mhz: F64) -> Band { Band { low_mhz: mhz, high_mhz: mhz } }

pub fn Band.whole(channel: Channel) -> Band {
  claim result.low_mhz == frequencies_mhz(channel)[0]
  claim result.high_mhz == frequencies_mhz(channel)[2]

  [low_mhz, _, high_mhz] = frequencies_mhz(channel)
  Band { low_mhz, high_mhz }
}

pub fn Band.has_inside(self, mhz: F64) -> Bool { @low_mhz < mhz < @high_mhz }
