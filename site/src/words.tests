import messages
import ./helpers { nine_o_clock }

const zones: List<Duration?> = [none, -10h, 0s]

test "no two days within three years are written alike" {
  var written = Set<Text>()
  with Intl = messages.English { offset: zones[each(0..3)] } {
    for day in -1100..=1100 {
      written.add(time_near(nine_o_clock + day * 86_400, nine_o_clock))
    }
  }

  expect written.size == 2201
}
