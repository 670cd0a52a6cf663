// The words for a plan's hours and its time, which the page and the sheet share.
import time { Hour }
import zone
import ./choice { Channel }
import ./day_plan { PlannedHour }
import ./saved_plans { SavedPlan }

// The sheet has the unit in its headings, and not in its cells.
pub table Medium | unit: Str {
  page           | " kHz"
  sheet          | ""
}

pub fn start_text(hour: Hour) -> Text { "{hour.zero_pad(2)}:00" }

pub fn frequency_text(medium: Medium, khz: Channel) -> Text { "{khz}{medium.unit}" }

pub fn channel_text(medium: Medium, planned: PlannedHour) -> Text {
  khz = planned.channel_khz else return "No eligible channel"
  frequency_text(medium, khz)
}

pub fn alternate_text(medium: Medium, saved: SavedPlan, planned: PlannedHour) -> Text {
  match planned.alternate_khz {
    some(khz) => frequency_text(medium, khz)
    none => if saved.has_alternates { "No alternate" } else { "Not recorded" }
  }
}

pub fn built_text(saved: SavedPlan) -> Text { zone.format("%Y-%m-%d %H:%M:%S", saved.built_at) }
