// The forms that correct a truck's times and sides.
import ./clock
import ./correcting { Refusal, Request }
import ./dock
import ./report
import ./sample_mark { SampleMark }
import ./side_picker { SidePicker }
import ./sides { Reason, Side }
import ./stay { Second, Span, Stay }
import ./timeline { Stretch }
import ./truck { Truck }
import ./typed_time
import ./words

// What a time's field holds. It has no seconds, so the time that it was filled in with stands until
// it's retyped.
data TimeDraft { filled: Second, minute: Moment?, is_retyped: Bool = false }

fn TimeDraft.new(at: Second) -> TimeDraft {
  TimeDraft { filled: at, minute: Moment.from_seconds(at).round_down(1m) }
}

fn TimeDraft.typed_or(self, standing: Second, now: Second) -> Second? {
  if @is_retyped { typed_time.meant(try @minute, @filled, latest: now) } else { standing }
}

fn TimeDraft.second(self, now: Second) -> Second? { @typed_or(@filled, now) }

view TimeField(label: Str, edit time: TimeDraft, is_disabled: Bool = false) {
  <label>
    {label}
    <input
      type="datetime-local"
      required
      disabled={is_disabled}
      value={edit @time.minute}
      on.input={@time.is_retyped = true}
    />
  </label>
}

// The two ends of a stay.
pub table End | label: Str {
  arrival     | "Arrival"
  release     | "Release"
}

fn End.of(self, stay: Stay, now: Second) -> Second {
  match self {
    :arrival => stay.arrival()
    :release => stay.end(now)
  }
}

fn End.moved_to(self, time: Second) -> Request {
  match self {
    :arrival => :arrival(time)
    :release => :release(time)
  }
}

// If another tab moves the time, it stays there unless a new one is typed here.
pub view Move(truck: Truck, end: End, on.done) {
  var time = TimeDraft(end.of(truck.stay, clock.now))

  live request =
    @time.typed_or(end.of(truck.stay, clock.now), clock.now).map(to => end.moved_to(to))

  <Form truck={truck} request={@request} on.save={if save(truck, @request, value) { on.done() }}>
    <TimeField label={end.label} time={edit @time}/>
  </Form>
}

data SpanDraft {
  from: TimeDraft,
  until: TimeDraft,
  is_until_now: Bool,
  side: Side,
  reason: Reason?,
}

fn SpanDraft.new(stay: Stay, stretch: Stretch) -> SpanDraft {
  SpanDraft {
    from: TimeDraft(stretch.from),
    until: TimeDraft(stretch.until),
    is_until_now: stay.is_at_door() and stretch.from == stay.last_tap().at,
    side: stretch.side,
    reason: stretch.reason,
  }
}

fn SpanDraft.request(self, now: Second) -> Request? {
  until: Second? = if @is_until_now { none } else { try @until.second(now) }
  :span(Span { from: try @from.second(now), until, side: @side, reason: @reason })
}

// A reason belongs to one side, so it can't follow the span to another.
fn SpanDraft.choose(edit self, side: Side) {
  if side != @side { @reason = none }
  @side = side
}

// A stay that has no stretch yet gives an empty one.
fn last_stretch(stay: Stay, now: Second) -> Stretch {
  tap = stay.last_tap()
  timeline.stretches(stay, now).last()
    else Stretch { from: tap.at, until: tap.at, side: tap.side, reason: tap.reason }
}

pub view GiveSpan(truck: Truck, on.done) {
  var span = SpanDraft(truck.stay, last_stretch(truck.stay, clock.now))

  <Form
    truck={truck}
    request={@span.request(clock.now)}
    on.save={if save(truck, @span.request(clock.now), value) { on.done() }}
  >
    <Stretches
      stay={truck.stay}
      picked={@span.from.filled}
      on.pick={@span = SpanDraft(truck.stay, value)}
    />
    <TimeField label="From" time={edit @span.from}/>
    <div class="until">
      <TimeField label="Until" time={edit @span.until} is_disabled={@span.is_until_now}/>
      if truck.stay.is_at_door() or @span.is_until_now {
        <label class="now"><input type="checkbox" checked={edit @span.is_until_now}/> "Now"</label>
      }
    </div>
    <SidePicker aria-label="Give it to" picked={@span.side} on.pick={@span.choose(value)}/>
    <select aria-label="Reason" value={edit @span.reason}>
      <option value="">"No reason"</option>
      for reason in Reason.all if reason.side == @span.side {
        <option value={reason.name}>{reason.label}</option>
      }
    </select>
  </Form>
}

view Stretches(stay: Stay, picked: Second, on.pick: Stretch) {
  <div class="stretches" role="group" aria-labelledby="pick-a-stretch">
    <p id="pick-a-stretch">"Pick a stretch, or type the times"</p>
    for stretch in timeline.stretches(stay, clock.now) key stretch.from {
      <button
        type="button"
        class="plain side-{stretch.side.name}"
        aria-pressed={stretch.from == picked}
        on.click={on.pick(stretch)}
      >
        <time>{words.time_near(stretch.from, stay.arrival())}</time>
        <span>" {report.holder(stretch)} "</span>
        <b>{words.length(stretch.seconds())}</b>
      </button>
    }
  </div>
}

// Save is never disabled, since it's judged afresh. If it's refused, the outcome says why.
fn save(truck: Truck, request: Request?, note: Str) -> Bool {
  dock.correct_stay(truck.id, request else return false, note.trim())
}

// The request is none while a time is blank or half typed. It's only as new as the last drawing,
// so the view that has the fields does the saving, and is sent the note.
view Form(truck: Truck, request: Request?, on.save: Text, children: view()) {
  var note = ""

  // What a typed time means can depend on the clock, and the phone may have slept.
  fn submit() {
    _ = clock.read()
    on.save(@note)
  }

  <form autocomplete="off" on.submit={submit()}>
    <p class="hint">
      if truck.is_sample { <SampleMark/> " " }
      "{truck.carrier}, door {truck.door}"
    </p>
    children()
    <label>"Note" <input placeholder="Optional" value={edit @note}/></label>
    if request is some(asked) { <Outcome truck={truck} request={asked}/> }
    <button class="primary save">"Save"</button>
  </form>
}

view Outcome(truck: Truck, request: Request) {
  if correcting.refusal(dock.trucks, truck, request, clock.now) is some(refusal) {
    <p class="outcome danger" role="alert">{explain(refusal, truck)}</p>
  } else {
    after = correcting.corrected(truck, request, "", clock.now)
    cut_off = correcting.cut_off_by(truck.stay, request, clock.now)
    if report.describe_cut_off(cut_off, after.stay.arrival()) is some(text) {
      <p class="cut-off">{text}</p>
    }
    <dl class="outcome">
      <div><dt>"Whole stay"</dt><dd>{words.length(after.stay.length(clock.now))}</dd></div>
      <div><dt>"Fee"</dt><dd>{words.money(after.fee(clock.now))}</dd></div>
    </dl>
  }
}

fn explain(refusal: Refusal, truck: Truck) -> Text {
  match refusal {
    :in_the_future => "That time is in the future."
    :arrival_not_before_release => "The arrival has to be before the release."
    :not_released => "This truck is back at its door, so it has no release to move."
    :not_at_door => "This truck has been released, so the span can't run until now."
    :empty_span => "The span is empty. Until has to be after From."
    :backward_span => "The span runs backward. Until has to be after From."
    :outside_the_stay => "The span reaches outside the stay, which runs {period(truck, truck)}."
    :door_was_taken(other) => "{other.carrier} was at door {other.door} {period(other, truck)}."
  }
}

// This gives the seconds, or she couldn't see why 9:00 is outside a stay that began at 9:00:40.
fn period(described: Truck, corrected: Truck) -> Text {
  nearby = corrected.stay.arrival()
  until = described.stay.released.map(at => words.exact_time_near(at, nearby)) else "now"
  "from {words.exact_time_near(described.stay.arrival(), nearby)} until {until}"
}
