import messages
import ./helpers { nine_o_clock }

test "no two days within three years are written alike" with Intl = messages.English {} {
  var written = Set<Text>()
  for day in -1100..=1100 {
    written.add(time_near(nine_o_clock + day * 86_400, nine_o_clock))
  }

  expect written.size == 2201
}
