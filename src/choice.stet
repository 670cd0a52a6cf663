// Chooses the channel for one hour. Frequencies are in whole kilohertz.
must not panic

// This is far above shortwave. It only keeps out a mistake, such as a frequency in hertz.
const max_khz = 1_000_000

pub type Khz = Int where 0 <= it <= max_khz
pub type Channel = Int where 1 <= it <= max_khz

// The path's lowest and maximum usable frequencies in one hour. In a blackout the lowest is above
// the maximum, and then no channel is eligible.
pub data Window { luf_khz: Khz, muf_khz: Khz }

pub fn Window.target_khz(self) -> Khz {
  // It's 85 percent of the maximum usable frequency, rounded down.
  claim 100 * result <= 85 * @muf_khz < 100 * (result + 1)

  @muf_khz * 85 / 100
}

// Returns none if no licensed channel is eligible. The channels may be in any order.
pub fn choose(licensed: [Channel], window: Window) -> Channel? {
  // Nobody is sent to a channel that they may not use, or on which they wouldn't be heard.
  claim if result is some(chosen) {
    licensed.has(chosen) and window.luf_khz <= chosen <= window.muf_khz
  }

  // The net is never left without a channel while one would work.
  claim if result is none {
    every channel in licensed { channel < window.luf_khz or channel > window.muf_khz }
  }

  claim if result is some(chosen) {
    every other in licensed {
      if window.luf_khz <= other <= window.muf_khz and other != chosen {
        beats(chosen, other, window.target_khz())
      }
    }
  }

  target = window.target_khz()
  licensed
    .filter(channel => window.luf_khz <= channel <= window.muf_khz)
    .min_by(channel => ((channel - target).abs(), channel))
}

// Interference spreads, so an alternate is this far from the first channel if it can be.
const clear_gap_khz = 50

// Returns none if no channel but `first` is eligible.
pub fn choose_alternate(licensed: [Channel], window: Window, first: Channel) -> Channel? {
  // Members who leave a jammed channel go to another, which they may use and would be heard on.
  claim if result is some(chosen) {
    chosen != first and licensed.has(chosen) and window.luf_khz <= chosen <= window.muf_khz
  }

  // They're never left with nowhere to go while a second channel would work.
  claim if result is none {
    every channel in licensed {
      channel == first or channel < window.luf_khz or channel > window.muf_khz
    }
  }

  // One that's clear of the first channel wins over any that isn't. Otherwise the usual rule
  // decides.
  claim if result is some(chosen) {
    every other in licensed {
      if window.luf_khz <= other <= window.muf_khz and other != chosen and other != first {
        if is_clear(chosen, first) == is_clear(other, first) {
          beats(chosen, other, window.target_khz())
        } else {
          is_clear(chosen, first)
        }
      }
    }
  }

  choose(licensed.filter(channel => (channel - first).abs() >= clear_gap_khz), window)
    else choose(licensed.filter(channel => channel != first), window)
}

spec fn is_clear(channel: Int, first: Int) -> Bool {
  channel <= first - 50 or channel >= first + 50
}

// The channel nearer the target wins, and a tie goes to the lower frequency.
spec fn beats(winner: Int, loser: Int, target: Int) -> Bool {
  winner_gap = max(winner - target, target - winner)
  loser_gap = max(loser - target, target - loser)
  winner_gap < loser_gap or (winner_gap == loser_gap and winner < loser)
}
