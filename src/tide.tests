test "a phase delays high water" {
  wave = Constituent { amplitude_m: 2.0, period_h: 12.0, phase_deg: 90.0 }
  tide = Tide { mean_level_m: 3.0, constituents: [wave] }
  (hours, level) = each((0, 3.0), (3, 5.0), (6, 3.0), (9, 1.0))
  expect tide.level(F64(hours * hour)).is_near(level, 1e-12)
}

// These two cancel at the release, and peak together 7.4 days later and every 14.8 days after that.
fn from_neaps() -> Tide {
  Tide {
    constituents: [
      Constituent { amplitude_m: 1.0, period_h: 12.42 },
      Constituent { amplitude_m: 0.5, period_h: 12.0, phase_deg: 180.0 },
    ],
  }
}

test "the sea never passes its highest level" (time: u32) {
  expect from_neaps().highest() == 1.5
  expect from_neaps().level(F64(time)) <= 1.5
}

test "the strongest tide is at springs, halfway between high and low water" {
  time = F64(from_neaps().strongest_time())
  expect from_neaps().level(time).abs() < 0.15
  expect from_neaps().level(time + 3.1 * 3600.0).abs() > 1.49
}

test "the last high water may be now" {
  tide = Tide { constituents: [Constituent { amplitude_m: 1.0, period_h: 24.0 }] }
  expect tide.high_water_before(each(0, 7 * hour), 60) == 0
}

test "the year's highest and lowest tides are tried, as well as its fastest" {
  tide = from_neaps()
  [fast, high, low] = tide.harshest_times() else panic("there are three")
  expect fast == tide.strongest_time()
  expect tide.level(F64(high)) > 1.499 and tide.level(F64(low)) < -1.499
}

test "the year's highest tide may be the one at the release" {
  waves = [
    Constituent { amplitude_m: 1.0, period_h: 12.0 },
    Constituent { amplitude_m: 1.0, period_h: 96.0 },
  ]
  expect Tide { constituents: waves }.harshest_times().has(0)
}

type Waves = List<Constituent> where it.size <= 5

test "no tide passes its highest level, and one whose waves peak together reaches it" (
  mean_level_m: Level,
  waves: Waves,
  time: i32,
) {
  tide = Tide { mean_level_m, constituents: waves }
  expect tide.level(F64(time)) <= tide.highest()

  in_step = Tide { ..tide, constituents: waves.map(wave => Constituent { ..wave, phase_deg: 0.0 }) }
  expect in_step.level(0.0) == tide.highest()
}

test "the sea is never higher or lower in the year than on a tide that moorings are tried on" (
  season_mm: u8,
  phase_deg: u8,
) {
  var tide = from_neaps()
  tide.constituents.push(Constituent {
    amplitude_m: F64(season_mm) / 1000.0,
    period_h: 8760.0,
    phase_deg: F64(phase_deg),
  })

  tried = tide.harshest_times().map(time => tide.level(F64(time)))
  for time in 0..365 * day by hour {
    level = tide.level(F64(time))
    expect tried.any(high => high >= level) and tried.any(low => low <= level)
  }
}
