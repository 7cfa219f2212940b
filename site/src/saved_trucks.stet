// The trucks that this browser keeps, each in a record of its own. The records are private, so
// every write is a call of a function here, which the claims in dock.stet and app.stet can name.
import browser
import json
import storage
import widgets/toasts
import ./correcting { Request }
import ./late_saves { History, Pending }
import ./stay { Second, Stay }
import ./truck { Details, Truck }

const folder = "trucks"

live records = storage.records<Truck>(folder)

// These are for the trucks that may have an unsaved change. Here and below, a none stands for there
// being no such truck.
var histories = Map<Text, History>()

// Any write to the records also saves the changes that failed before it, over whatever is on disk
// by then. So after a failure, new changes wait here until `save_again` has looked.
var held = Map<Text, Truck?>()

pub live is_loading = @records.is_loading
pub live is_unavailable = @records.is_unavailable
pub live has_failed = @records.has_failed or not @held.is_empty()
pub live unreadable_count = @records.unreadable.size

pub fn all() -> List<Truck> {
  if @held.is_empty() { return @records.all.values() }
  added = @held.keys().filter(id => not @records.all.has(id))
  (@records.all.keys() + added).filter_map(id => find(id))
}

// Unless this is true, a truck that isn't listed may still be saved.
pub fn are_all_read() -> Bool {
  not @is_loading and not @is_unavailable and @unreadable_count == 0
}

pub fn is_surely_empty() -> Bool { are_all_read() and all().is_empty() }

pub fn find(id: Str) -> Truck? {
  if @held.get(id) is some(version) { version } else { @records.all.get(id) }
}

pub fn add(truck: Truck) { put(truck.id, truck) }

pub fn edit_details(id: Str, details: Details, now: Second) {
  change(id, it => it.edit_details(details, now))
}

pub fn correct_stay(id: Str, request: Request, note: Str, now: Second) {
  change(id, it => correcting.apply(edit it, request, note, now))
}

pub fn put_back(id: Str, now: Second) { change(id, it => it.put_back(now)) }

// The change is given one truck's stay, so it can't touch that truck's details, or another door.
pub fn change_stay(id: Str, make_change: pure fn(edit Stay)) {
  change(id, it => make_change(edit it.stay))
}

pub fn remove(truck: Truck) { put(truck.id, none) }

fn change(id: Str, make_change: fn(edit Truck)) {
  var truck = find(id) else return
  make_change(edit truck)
  put(id, truck)
}

fn put(id: Str, version: read Truck?) {
  has_to_wait = @has_failed or save_again.running
  if @records.is_saved and not has_to_wait { @histories.clear() }
  if not @histories.has(id) { @histories[id] = History { last_found: find(id) } }
  if has_to_wait {
    @held[id] = version
    save_again()
  } else {
    send(id, version)
  }
}

fn send(id: Str, version: read Truck?) {
  @histories[id].sent_since.push(version)
  match version {
    some(truck) => @records.set(id, truck)
    none => @records.remove(id)
  }
}

task keep_trying {
  run while @has_failed

  loop {
    await sleep(late_saves.time_between_tries)
    save_again()
  }
}

// If it can't tell what's on disk, it saves nothing.
action save_again() {
  skip if running

  // A slow answer may be from before the phone slept.
  began = Clock.now()
  var on_disk = await read_disk() else return
  if Clock.now() - began > 1s { on_disk = await read_disk() else return }

  decision = late_saves.decide(pending(), on_disk)
  for truck in decision.to_report { report_lost(truck) }

  // The records can't be told to forget a change, so a dropped truck is sent as it is on disk.
  for id in @histories.keys() {
    @histories[id] = History { last_found: on_disk[id] }
    send(id, decision.to_save[id])
  }

  @held.clear()
}

fn pending() -> List<Pending> {
  @histories.map((id, history) => Pending { id, wanted: find(id), history })
}

// The records won't do, since a window that has slept may not have heard of a save yet.
fn read_disk() -> Map<Text, Truck?>? {
  var found = Map.of(try await read_neighbours(), truck => (truck.id, some(truck)))

  // More may be changed while these are read.
  var read_ids = Set<Text>()
  while @histories.keys().first_where(it => not read_ids.has(it)) is some(id) {
    read_ids.add(id)
    found[id] = match await Storage.get_file("{folder}/{id}") {
      :found(file) => some(try await read_truck(file))
      :missing => none
      :failed(_) => return none
    }
  }

  found
}

// The trucks that an unsaved move has to be judged against. A long log is slow to read, so this
// leaves out those that are known to be at other doors.
fn read_neighbours() -> List<Truck>? {
  doors = late_saves.doors_to_check(pending())
  if doors.is_empty() { return [] }
  elsewhere = Set.of(all().filter(it => not doors.has(it.door)).map(it => "{folder}/{it.id}"))
  files = (try await Storage.files("{folder}/")).filter(((key, _)) => not elsewhere.has(key))
  (await all_of(files, ((_, file)) => await read_truck(file))).filter_map(it => it)
}

fn read_truck(file: File) -> Truck? { json.try_decode<Truck>(try await Files.read_text(file)) }

fn report_lost(truck: Truck) {
  name = "{truck.carrier} (door {truck.door})"
  toasts.show(
    "Your changes to {name} weren't saved, since they clash with another window's.",
    kind: :warning,
    duration: 0s,
  )
}

// A browser that's short of space may erase the log unless it has agreed to keep it. Some put that
// question to the person, so it's asked only once there's a real truck to lose.
pub action ask_to_keep() {
  skip if running

  if not window.is_secure_context { return }
  _ = await navigator.storage.persist() catch _ { return }
}
