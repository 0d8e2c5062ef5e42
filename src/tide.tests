test "a phase delays high water" {
  wave = Constituent { amplitude_m: 2.0, period_h: 12.0, phase_deg: 90.0 }
  tide = Tide { mean_level_m: 3.0, constituents: [wave] }
  (hours, level) = each((0, 3.0), (3, 5.0), (6, 3.0), (9, 1.0))
  expect tide.level(F64(hours * hour)).is_near(level, 1e-12)
}

// These two cancel at the release, and peak together 7.4 days later and every 14.8 days after that.
fn from_neaps() -> Tide {
  Tide {
    constituents: [
      Constituent { amplitude_m: 1.0, period_h: 12.42 },
      Constituent { amplitude_m: 0.5, period_h: 12.0, phase_deg: 180.0 },
    ],
  }
}

test "the sea never passes its highest level" (time: u32) {
  expect from_neaps().highest() == 1.5
  expect from_neaps().level(F64(time)) <= 1.5
}

test "the strongest tide is at springs, halfway between high and low water" {
  time = F64(from_neaps().strongest_time())
  expect from_neaps().level(time).abs() < 0.15
  expect from_neaps().level(time + 3.1 * 3600.0).abs() > 1.49
}

test "the last high water may be now" {
  tide = Tide { constituents: [Constituent { amplitude_m: 1.0, period_h: 24.0 }] }
  expect tide.high_water_before(each(0, 7 * hour), 60) == 0
}
