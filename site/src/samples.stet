// A made-up shift, so that the first screen has something to tap.
import ./free_time { FreeMinutes, Terms }
import ./sides { Reason }
import ./stay { Second, Stay }
import ./truck { Door, Truck }

// Its times are in minutes ago.
data Sample {
  door: Door,
  carrier: Text,
  trailer: Text,
  due: Int,
  free_minutes: FreeMinutes = 120,
  taps: List<(Int, Reason)>,
  released: Int? = none,
}

const samples: List<Sample> = [
  Sample {
    door: 1,
    carrier: "Northline Freight",
    trailer: "NL-4471",
    due: 45,
    taps: [(58, :paperwork), (51, :not_in_cab), (47, :unloading)],
  },
  Sample {
    door: 2,
    carrier: "Kestrel Cold Chain",
    trailer: "KC-208",
    due: 85,
    free_minutes: 60,
    taps: [(84, :trailer_fault), (75, :unloading), (26, :no_forklift)],
  },
  Sample {
    door: 4,
    carrier: "Big Sky Haulage",
    trailer: "53-1190",
    due: 70,
    free_minutes: 90,
    taps: [(63, :loading), (44, :not_staged), (38, :loading), (19, :not_in_cab)],
  },
  Sample {
    door: 7,
    carrier: "Ortega & Sons",
    trailer: "OS-77",
    due: 115,
    taps: [(121, :no_papers), (109, :loading), (12, :securing)],
  },
  Sample {
    door: 3,
    carrier: "Redwing Transport",
    trailer: "RW-9302",
    due: 215,
    taps: [
      (230, :no_crew), (197, :unloading), (140, :on_break), (109, :unloading), (58, :counting),
    ],
    released: 41,
  },
  Sample {
    door: 2,
    carrier: "Northline Freight",
    trailer: "NL-3018",
    due: 235,
    taps: [(228, :no_papers), (204, :loading), (112, :paperwork)],
    released: 101,
  },
]

pub fn trucks(now: Second) -> List<Truck> {
  samples.map(sample => Truck {
    id: "sample-{sample.trailer}",
    door: sample.door,
    carrier: sample.carrier,
    trailer: sample.trailer,
    terms: terms_of(sample, now),
    stay: stay_of(sample, now),
    is_sample: true,
  })
}

fn terms_of(sample: Sample, now: Second) -> Terms {
  five_minutes = 300
  appointment = (now - sample.due * 60) / five_minutes * five_minutes
  Terms { appointment, free_minutes: sample.free_minutes, hourly_fee: 75 }
}

fn stay_of(sample: Sample, now: Second) -> Stay {
  (arrived, first_reason) = sample.taps[0]
  var stay = Stay(first_reason.side, now - arrived * 60)
  for (minutes, reason) in sample.taps {
    stay.tap(reason.side, now - minutes * 60)
    stay.toggle_reason(reason, now - minutes * 60)
    stay.forget_replaced_reasons()
  }

  if sample.released is some(minutes) { stay.release(now - minutes * 60) }
  stay
}
