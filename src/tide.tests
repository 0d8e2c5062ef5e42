test "a phase delays high water" {
  wave = Constituent { amplitude_m: 2.0, period_h: 12.0, phase_deg: 90.0 }
  tide = Tide { mean_level_m: 3.0, constituents: [wave] }
  (hours, level) = each((0, 3.0), (3, 5.0), (6, 3.0), (9, 1.0))
  expect tide.level(F64(hours * hour)).is_near(level, 1e-12)
}

// These two cancel at the release, and peak together 7.4 days later and every 14.8 days after that.
fn from_neaps() -> Tide {
  Tide {
    constituents: [
      Constituent { amplitude_m: 1.0, period_h: 12.42 },
      Constituent { amplitude_m: 0.5, period_h: 12.0, phase_deg: 180.0 },
    ],
  }
}

test "the highest level is that of the best springs" {
  expect 1.499 <= from_neaps().highest(15) <= 1.5
}

test "a sea with no tide stays at its mean" {
  still: List<Constituent> = each([], [Constituent { amplitude_m: 0.0, period_h: 12.0 }])
  expect Tide { mean_level_m: -2.0, constituents: still }.highest(36_500) == -2.0
}

test "the highest level is sought from 25 hours before the release to 25 hours after the end" {
  // One slow wave falls throughout and the other rises, each by 2 cm an hour at the end that
  // counts.
  (days, last_day) = each((1, 365), (365, 365), (366, 366))
  falling = Tide {
    constituents: [Constituent { amplitude_m: 100.0, period_h: 30_000.0, phase_deg: -90.0 }],
  }

  expect falling.highest(days) == falling.level(-25.0 * 3600.0)

  rising = Tide {
    constituents: [Constituent { amplitude_m: 100.0, period_h: 30_000.0, phase_deg: 190.0 }],
  }

  expect rising.highest(days) == rising.level(F64(last_day * 24 + 25) * 3600.0)
}

test "a sharp crest isn't missed, wherever it falls" (phase_deg: u8) {
  wave = Constituent { amplitude_m: 100.0, period_h: 1.0, phase_deg: F64(phase_deg) }
  expect 99.999 <= Tide { constituents: [wave] }.highest(1) <= 100.0
}

test "the strongest tide is at springs, halfway between high and low water" {
  time = F64(from_neaps().strongest_time())
  expect from_neaps().level(time).abs() < 0.15
  expect from_neaps().level(time + 3.1 * 3600.0).abs() > 1.49
}

test "the last high water may be now" {
  tide = Tide { constituents: [Constituent { amplitude_m: 1.0, period_h: 24.0 }] }
  expect tide.high_water_before(each(0, 7 * hour), 60) == 0
}

test "the year's highest and lowest tides are tried, as well as its fastest" {
  tide = from_neaps()
  [fast, high, low] = tide.harshest_times() else panic("there are three")
  expect fast == tide.strongest_time()
  expect tide.level(F64(high)) > 1.499 and tide.level(F64(low)) < -1.499
}

test "the year's highest tide may be the one at the release" {
  waves = [
    Constituent { amplitude_m: 1.0, period_h: 12.0 },
    Constituent { amplitude_m: 1.0, period_h: 96.0 },
  ]
  expect Tide { constituents: waves }.harshest_times().has(0)
}

type Waves = List<Constituent> where it.size <= 5

test "no tide of the year passes its highest level, and one whose waves peak together reaches it" (
  mean_level_m: Level,
  waves: Waves,
  time: i32,
) {
  tide = Tide { mean_level_m, constituents: waves }
  in_year = Int(time).floor_mod(year + 2 * tidal_day) - tidal_day
  expect tide.level(F64(in_year)) <= tide.highest(1) + 0.001

  in_step = Tide { ..tide, constituents: waves.map(wave => Constituent { ..wave, phase_deg: 0.0 }) }
  expect in_step.level(0.0) - 0.001 <= in_step.highest(1) <= in_step.level(0.0)
}

test "the sea is never higher or lower in the year than on a tide that moorings are tried on" (
  season_mm: u8,
  phase_deg: u8,
) {
  var tide = from_neaps()
  tide.constituents.push(Constituent {
    amplitude_m: F64(season_mm) / 1000.0,
    period_h: 8760.0,
    phase_deg: F64(phase_deg),
  })

  tried = tide.harshest_times().map(time => tide.level(F64(time)))
  for time in 0..365 * day by hour {
    level = tide.level(F64(time))
    expect tried.any(high => high >= level) and tried.any(low => low <= level)
  }
}
