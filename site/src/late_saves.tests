import ./correcting { corrected }
import ./helpers { visit }

fn by_id(trucks: [Truck]) -> Map<Text, Truck?> { Map.of(trucks, it => (it.id, some(it))) }

fn kept(to_save: [Truck], on_disk: [Truck]) -> Map<Text, Truck?> {
  var result = by_id(to_save)
  drop_crowding(edit result, by_id(on_disk))
  result
}

test "a move is dropped with the one that made room for it" {
  (first, second, other) =
    (visit("a", 100, release: 200), visit("b", 200, release: 300), visit("c", 300, release: 400))
  longer = corrected(first, :release(250), "", 500)
  later = corrected(second, :arrival(250), "", 500)
  expect kept([longer, later, other], [first, second, other]) == by_id([longer, later, other])

  crowding = corrected(later, :release(301), "", 500)
  expect kept([longer, crowding, other], [first, second, other]) == by_id([first, second, other])
}

test "a move that's been moved back, or that's already saved, drops nothing" {
  (acme, other) = (visit("acme", 100, release: 200), visit("other", 200, release: 300))
  longer = corrected(acme, :release(250), "", 500)
  back = corrected(longer, :release(200), "", 500)
  expect kept([back, other], [acme, other]) == by_id([back, other])

  renamed = Truck { ..longer, trailer: "A-1" }
  expect kept([renamed, other], [longer, other]) == by_id([renamed, other])
}

test "a truck's changes are kept unless the disk has another window's, and only a loss is reported" {
  found = visit("acme", 100, release: 200)
  [sent, wanted, theirs] = ["sent", "wanted", "theirs"].map(it => Truck { ..found, trailer: it })
    else panic("there are three")
  history = History { last_found: found, sent_since: [some(sent)] }
  cases: List<(Truck?, Truck?, Truck?, List<Truck>)> = [
    (wanted, found, wanted, []),
    (wanted, sent, wanted, []),
    (wanted, wanted, wanted, []),
    (wanted, theirs, theirs, [wanted]),
    (wanted, none, none, [wanted]),
    (found, theirs, theirs, []),
    (none, found, none, []),
    (none, none, none, []),
    (none, theirs, theirs, [found]),
  ]
  for (here, on_disk, saved, reported) in cases {
    decision = decide(
      [Pending { id: found.id, wanted: here, history }],
      Map.of([on_disk], it => (found.id, it)),
    )
    expect decision.to_save[found.id] == saved and decision.to_report == reported
  }
}
