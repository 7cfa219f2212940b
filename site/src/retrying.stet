// The trucks' records, with a save that's tried again if it fails. This does the waiting, reading
// and writing, and late_saves.stet decides what's written.
import json
import storage
import widgets/toasts
import ./late_saves { History, Pending }
import ./truck { Truck }

const folder = "trucks"

// A none in the place of a truck stands for there being no such truck.
pub helper records() {
  live stored = storage.records<Truck>(folder)

  // These are for the trucks that may have an unsaved change.
  var histories = Map<Text, History>()

  // Any write to storage also saves the changes that failed before it, over whatever is on disk by
  // then. So after a failure, new changes wait here until `save_again` has looked.
  var held = Map<Text, Truck?>()

  pub live is_loading = @stored.is_loading
  pub live is_unavailable = @stored.is_unavailable
  pub live has_failed = @stored.has_failed or not @held.is_empty()
  pub live unreadable_count = @stored.unreadable.size

  pub fn all() -> List<Truck> {
    if @held.is_empty() { return @stored.all.values() }
    added = @held.keys().filter(id => not @stored.all.has(id))
    (@stored.all.keys() + added).filter_map(id => find(id))
  }

  pub fn find(id: Str) -> Truck? {
    if @held.get(id) is some(version) { version } else { @stored.all.get(id) }
  }

  pub fn put(id: Str, version: read Truck?) {
    has_to_wait = @has_failed or save_again.running
    if @stored.is_saved and not has_to_wait { @histories.clear() }
    if not @histories.has(id) { @histories[id] = History { last_found: find(id) } }
    if has_to_wait {
      @held[id] = version
      save_again()
    } else {
      send(id, version)
    }
  }

  fn send(id: Str, version: read Truck?) {
    @histories[id].sent_since.push(version)
    match version {
      some(truck) => @stored.set(id, truck)
      none => @stored.remove(id)
    }
  }

  task keep_trying {
    run while @has_failed

    loop {
      await sleep(late_saves.time_between_tries)
      save_again()
    }
  }

  // If it can't tell what's on disk, it saves nothing.
  action save_again() {
    skip if running

    // A slow answer may be from before the phone slept.
    began = Clock.now()
    var on_disk = await read_disk() else return
    if Clock.now() - began > 1s { on_disk = await read_disk() else return }

    decision = late_saves.decide(pending(), on_disk)
    for truck in decision.to_report { report_lost(truck) }

    // Storage can't be told to forget a change, so a dropped truck is sent as it is on disk.
    for id in @histories.keys() {
      @histories[id] = History { last_found: on_disk[id] }
      send(id, decision.to_save[id])
    }

    @held.clear()
  }

  fn pending() -> List<Pending> {
    @histories.map((id, history) => Pending { id, wanted: find(id), history })
  }

  // `stored` won't do, since a window that has slept may not have heard of a save yet.
  fn read_disk() -> Map<Text, Truck?>? {
    var found = Map.of(try await read_neighbours(), truck => (truck.id, some(truck)))

    // More may be changed while these are read.
    var read_ids = Set<Text>()
    while @histories.keys().first_where(it => not read_ids.has(it)) is some(id) {
      read_ids.add(id)
      found[id] = match await Storage.get_file("{folder}/{id}") {
        :found(file) => some(try await read_truck(file))
        :missing => none
        :failed(_) => return none
      }
    }

    found
  }

  // The trucks that an unsaved move has to be judged against. A long log is slow to read, so this
  // leaves out those that are known to be at other doors.
  fn read_neighbours() -> List<Truck>? {
    doors = late_saves.doors_to_check(pending())
    if doors.is_empty() { return [] }
    elsewhere = Set.of(all().filter(it => not doors.has(it.door)).map(it => "{folder}/{it.id}"))
    files = (try await Storage.files("{folder}/")).filter(((key, _)) => not elsewhere.has(key))
    (await all_of(files, ((_, file)) => await read_truck(file))).filter_map(it => it)
  }
}

fn read_truck(file: File) -> Truck? { json.try_decode<Truck>(try await Files.read_text(file)) }

fn report_lost(truck: Truck) {
  name = "{truck.carrier} (door {truck.door})"
  toasts.show(
    "Your changes to {name} weren't saved, since they clash with another window's.",
    kind: :warning,
    duration: 0s,
  )
}
