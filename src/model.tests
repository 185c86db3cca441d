// Compares the server with a plain model, which is written from SPEC.md, README.md and NOTES.md,
// and calls none of the server's code.
import concurrency_check { Timing }
import json
import keys { KeyChecks }
import tasks
import server/scenarios { Reply, TestClient, wait }
import ./scenes { TestKey, admin, lift, reset, table_rows, undo, with_server }

with scenarios, Keys, KeyChecks = scenes.test_keys()

// ## Requests

type Service = billing | search
type Label = first | second  // Each service has two keys.

type Write =
  | announce
  | reset
  | reset_from_older_form
  | announce_with_other_key
  | announce_malformed
  | reset_naming_other_key
  | lift
  | lift_from_older_page
  | undo
  | undo_with_password
  | undo_from_older_page

type Read = look_up | show_history | show_refusals | show_fences

// `last_entry` is how many entries the history had when a reset's form was opened. `key` announces
// or has its fence lifted, and `fenced_by` is the entry that the Keys page showed for that fence.
// `undone` is the entry that an undo names.
data Update {
  kind: Write,
  version: Int,
  endpoints: List<Text>,
  last_entry: Int,
  key: Label = :first,
  ticked: List<Label> = [],
  fenced_by: Int = 0,
  undone: Int = 0,
}

type Request = write(Service, Update) | read(Service, Read)

// The lines that the model and the server have to agree on.
type Answer = List<Text>

// ## The model

data Entry { version: Int, endpoints: List<Text>, how: Text, key: Label?, fenced: List<Label> = [] }

data Refusal {
  entry: Int,
  version: Int,
  code: Text,
  endpoints: List<Text>,
  tries: Int,
  last_try: Int,
  key: Label = :first,
  fenced_by: Int? = none,
}

// `refusals` is in the order of first tries. `clock` counts tries, to say which came last.
// `fences` has the entry that each key is fenced by.
data Records {
  entries: List<Entry> = [],
  refusals: List<Refusal> = [],
  clock: Int = 0,
  fences: List<Int?> = [none, none],
}

data Model { services: List<Records> = [Records {}, Records {}] }

const space = 4_294_967_296

fn Model.answer(edit self, request: Request) -> Answer {
  match request {
    :write(service, update) => [@services[Int(service)].write(update)]
    :read(service, kind) => @services[Int(service)].read(kind)
  }
}

fn Records.write(edit self, update: Update) -> Text {
  match update.kind {
    :announce => @announce(update)
    :reset | :reset_from_older_form => @reset(update)
    :announce_with_other_key => "403 wrong_service"
    :announce_malformed => "400"
    :reset_naming_other_key => if @is_out_of_date(update) { "409 changed" } else { "409" }
    :lift | :lift_from_older_page => @lift(update)
    :undo | :undo_with_password | :undo_from_older_page => @undo(update)
  }
}

fn Records.announce(edit self, update: Update) -> Text {
  ahead = if @entries.last() is some(last) {
    (update.version - last.version + space) % space
  } else {
    1
  }

  key = update.key
  fenced_by = @fences[Int(key)]
  if fenced_by is none and 0 < ahead < space / 2 {
    how = "Announced by {key}"
    @entries.push(Entry { version: update.version, endpoints: update.endpoints, how, key })
    return "201 {update.version}"
  }

  code: Text = if fenced_by is not none {
    "fenced"
  } else if ahead == 0 {
    "duplicate"
  } else if ahead == space / 2 {
    "undecidable"
  } else {
    "stale"
  }

  @clock += 1
  entry = @entries.size
  first_try = Refusal {
    entry,
    version: update.version,
    code,
    endpoints: update.endpoints,
    tries: 1,
    last_try: @clock,
    key,
    fenced_by,
  }

  match @refusals.find_where(
    earlier => earlier.key == key
      and earlier.fenced_by == fenced_by
      and (fenced_by is not none or (earlier.entry == entry and earlier.version == update.version))
  ) {
    some(at) => @refusals[at] = Refusal { ..first_try, tries: @refusals[at].tries + 1 }
    none => {
      while @refusals.size >= 1_000 {
        oldest = @refusals.map(kept => kept.last_try).min() else panic("there are refusals")
        _ = @refusals.remove(
          @refusals.find_where(kept => kept.last_try == oldest) else panic("one is the oldest")
        )
      }

      @refusals.push(first_try)
    }
  }

  "{if fenced_by is none { 409 } else { 403 }} {code}"
}

fn Records.is_out_of_date(self, update: Update) -> Bool {
  if not (0 <= update.last_entry <= @entries.size) { return true }
  @entries[update.last_entry..].any(
    unseen => not (unseen.key is some(key) and update.ticked.has(key))
  )
}

fn Records.reset(edit self, update: Update) -> Text {
  if @is_out_of_date(update) { return "409 changed" }
  if @entries.last()?.version == update.version { return "409" }

  how = "Reset by ada: {reason_for(update)}{update.ticked.map(key => "Fenced {key}").join("")}"
  @entries.push(Entry {
    version: update.version,
    endpoints: update.endpoints,
    how,
    key: none,
    fenced: update.ticked,
  })

  for key in update.ticked {
    if @fences[Int(key)] is none { @fences[Int(key)] = @entries.size }
  }

  "303"
}

fn Records.lift(edit self, update: Update) -> Text {
  fenced_by = @fences[Int(update.key)] else return "303"
  if fenced_by != update.fenced_by { return "409" }
  @fences[Int(update.key)] = none
  "303"
}

fn Records.can_undo(self, number: Int) -> Bool {
  number == @entries.size and number >= 2 and @entries[number - 1].how.starts_with("Reset")
}

fn Records.undo(edit self, update: Update) -> Text {
  number = update.undone
  if not @can_undo(number) { return "409" }
  if @fences.has(number) and update.kind is not :undo_with_password { return "400" }

  how = "Reset by ada: Undo of entry {number}"
  @entries.push(Entry { ..@entries[number - 2], how, key: none, fenced: [] })
  for edit fence in @fences {
    if fence == number { fence = none }
  }

  "303"
}

fn reason_for(update: Update) -> Text { "Rebuilt after entry {update.last_entry}" }

fn Records.read(self, kind: Read) -> Answer {
  var lines = List<Text>()
  match kind {
    :look_up => {
      last = @entries.last() else return ["null", "[]"]
      return ["{last.version}", json.encode(last.endpoints)]
    }
    :show_history => for i, entry in reverse @entries {
      has_button = @can_undo(i + 1)
      asks_for_password = has_button and @fences.has(i + 1)
      once_fenced = if has_button { copy @entries[i - 1].fenced } else { [] }
      warned_of = once_fenced.filter(key => @fences[Int(key)] is none)
      lines.push(
        "{i + 1} | {entry.version} | {shown(entry.endpoints)} | {entry.how} | {has_button} {asks_for_password} {warned_of}"
      )
    }
    :show_refusals => for refusal in @refusals.reversed() {
      on_record = "{@entries[refusal.entry - 1].version} (entry {refusal.entry})"
      lines.push(
        "{refusal.version} | {on_record} | {refusal.code} | {shown(refusal.endpoints)} | {refusal.tries} | {refusal.key}"
      )
    }
    :show_fences => for fence in @fences {
      lines.push(if fence is some(number) { "Fenced by entry {number}" } else { "None" })
    }
  }

  lines
}

fn shown(endpoints: [Text]) -> Text {
  if endpoints.is_empty() { "None" } else { endpoints.join("\n") }
}

// ## The server

data Clients { ada: TestClient, keys: List<List<TestKey>> }

fn set_up() -> Clients {
  ada = admin()
  for service in Service.all { _ = scenes.register(ada, service.name) }
  keys = Service.all.map(service => Label.all.map(label => {
    wait(1s)  // Keys are listed oldest first.
    scenes.add_key(ada, label.name, service.name)
  }))

  Clients { ada, keys }
}

fn Clients.answer(self, request: Request) -> Answer {
  match request {
    :write(service, update) => [@write(service, update)]
    :read(service, kind) => @read(service, kind).map(line => @without_ids(service, line))
  }
}

// The model knows a key by its label. A wrong identifier would stay in the line.
fn Clients.without_ids(self, service: Service, line: Str) -> Text {
  var plain: Text = line
  for key in @keys[Int(service)] { plain = plain.replace(key.name(), key.label) }
  plain
}

fn Clients.write(self, service: Service, update: Update) -> Text {
  own_keys = @keys[Int(service)]
  (key, other_key) = (own_keys[Int(update.key)], @keys[1 - Int(service)][Int(update.key)])
  if update.kind is :reset | :reset_from_older_form | :reset_naming_other_key {
    var form = scenes.blank_form(last_entry: update.last_entry, service: service.name)
      .filled_in(update.version, update.endpoints.join("\r\n"), reason_for(update))
      .fencing(update.ticked.map(label => own_keys[Int(label)]))

    if update.kind is :reset_naming_other_key { form.ticked.push(other_key.id) }
    reply = form.send(@ada)
    return "{reply.status()}{if reply.contains("The history has changed") { " changed" } else { "" }}"
  }

  if update.kind is :lift | :lift_from_older_page {
    return "{lift(@ada, key, update.fenced_by, service: service.name).status()}"
  }

  if update.kind is :undo | :undo_from_older_page {
    return "{undo(@ada, update.undone, service: service.name).status()}"
  }

  if update.kind is :undo_with_password {
    return "{undo(@ada, update.undone, scenes.admin_password, service: service.name).status()}"
  }

  sender = if update.kind is :announce_with_other_key { other_key } else { key }
  version = if update.kind is :announce_malformed { update.version + space } else { update.version }
  reply = scenes.offer(sender.client, version, update.endpoints, service: service.name)
  match reply.status() {
    201 => "201 {reply.int_at("version")}"
    403 | 409 => "{reply.status()} {reply.text_at("code")}"
    else => "{reply.status()}"
  }
}

// The pages' times are left out, and so are the words after a refusal's code.
fn Clients.read(self, service: Service, kind: Read) -> Answer {
  match kind {
    :look_up => {
      reply = @keys[0][0].client.get("/api/services/{service}")
      [reply.json_at("version"), reply.json_at("endpoints")]
    }
    :show_history => table_rows(@ada.get("/services/{service}")).map(row => {
      warned_of = Label.all.filter(label => row[5].contains(@keys[Int(service)][Int(label)].name()))
      "{row[..4].join(" | ")} | {row[5].contains("Undo")} {row[5].contains("password")} {warned_of}"
    })
    :show_refusals => scenes.all_table_rows(@ada, "/services/{service}/refusals").map(row => {
      "{row[0]} | {row[1]} | {row[2].cut(',').0.cut('.').0} | {row[3]} | {row[4]} | {row[6]}"
    })
    :show_fences =>
      table_rows(@ada.get("/services/{service}/keys")).map(row => copy row[4].trim().cut('\n').0)
  }
}

// ## Generated steps

// Versions are drawn from the edges of the rule, which random ones would never hit.
table Jump       | by: Int {
  nowhere        | 0
  next           | 1
  almost_half    | 2_147_483_647
  half           | 2_147_483_648
  just_over_half | 2_147_483_649
  back           | 4_294_967_295
}

// A step is sent once or twice, since a repeat has rules of its own. The second try lists its
// endpoints in another order.
data Step {
  service: Service,
  kind: Write,
  jump: Jump,
  endpoint_count: Few,
  is_repeated: Bool,
  key: Label,
  ticked: Set<Label>,
}

type Few = Int where 0 <= it <= 3

fn Step.requests(
  self,
  from_version: Int,
  entry_count: Int,
  fence: Int,
  to_undo: Int,
) -> List<Request> {
  version = (from_version + @jump.by) % space
  last_entry = if @kind is :reset_from_older_form { entry_count - 1 } else { entry_count }
  endpoints = List.filled_by(@endpoint_count, i => "{@service}-{@jump}-{i}:80")
  ticked = Label.all.filter(label => @ticked.has(label))
  fenced_by = if @kind is :lift_from_older_page { fence - 1 } else { fence }
  undone = if @kind is :undo_from_older_page { to_undo - 1 } else { to_undo }
  first = Update {
    kind: @kind,
    version,
    endpoints,
    last_entry,
    key: @key,
    ticked,
    fenced_by,
    undone,
  }

  second = Update { ..first, endpoints: endpoints.reversed() }
  updates: List<Update> = if @is_repeated { [first, second] } else { [first] }
  updates.map(update => Request.write(@service, update))
}

fn all_reads() -> List<Request> {
  Service.all.flat_map(service => Read.all.map(kind => Request.read(service, kind)))
}

// The earliest is of the version just before `first`, so a step may try that one again.
fn start_with_refusals(
  clients: Clients,
  edit model: Model,
  service: Service,
  first: u32,
  count: Int,
) {
  opening = Update { kind: :announce, version: first, endpoints: [], last_entry: 0 }
  expect clients.answer(:write(service, opening)) == model.answer(:write(service, opening))

  versions = List.filled_by(count, i => (Int(first) - 1 - i + space) % space)
  scenes.store_refusals(versions, service.name)
  model.services[Int(service)].refusals = versions.map(version => {
    Refusal { entry: 1, version, code: "stale", endpoints: [], tries: 1, last_try: 0 }
  })
}

// Each step jumps from its service's current version, or from `first` if there's none yet.
fn compare_in_turn(first: u32, steps: [Step], old_refusals: Int = 0) {
  with_server(() => {
    clients = set_up()
    var model = Model {}
    if old_refusals > 0 {
      for service in Service.all {
        start_with_refusals(clients, edit model, service, first, old_refusals)
      }
    }

    for step in steps {
      entries = copy model.services[Int(step.service)].entries
      fence = model.services[Int(step.service)].fences[Int(step.key)] else entries.size
      writes = step.requests(entries.last()?.version else first, entries.size, fence, entries.size)
      reads = [Read.look_up, :show_history].map(kind => Request.read(step.service, kind))
      for request in writes + reads { expect clients.answer(request) == model.answer(request) }
    }

    for request in all_reads() { expect clients.answer(request) == model.answer(request) }
  })
}

// A step adds at most one row to a page, which holds 25.
type Steps = List<Step> where it.size <= 25

test "the server gives the answers that a plain model does" (first: u32, steps: Steps) {
  set_time_limit(5m)
  compare_in_turn(first, steps)
}

test "the server drops the refusals that a plain model does" (first: u32, steps: Steps) {
  set_time_limit(5m)
  compare_in_turn(first, steps, old_refusals: 999)
}

test "the server agrees with the plain model on every jump, by every kind of write" {
  var steps = List<Step>()
  for kind in Write.all {
    for jump in Jump.all {
      for service in Service.all {
        steps.push(Step { ..plain_step(kind, jump), service, is_repeated: service is :search })
      }
    }
  }

  compare_in_turn(4_294_967_295, steps)
}

fn plain_step(kind: Write, jump: Jump, key: Label = :first, ticked: [Label] = []) -> Step {
  Step {
    service: :billing,
    kind,
    jump,
    endpoint_count: 2,
    is_repeated: false,
    key,
    ticked: Set.of(ticked),
  }
}

test "the server agrees with the plain model on every jump by each key, as fences come and go" {
  set_time_limit(5m)
  ticked = each<List<Label>>([], [:first], [:second], [:first, :second])
  var steps: List<Step> = [plain_step(:announce, :next)]
  for kind in [Write.reset_from_older_form, :reset, :lift_from_older_page, :lift, :reset] {
    steps.push(plain_step(kind, :back, ticked: ticked))
    for key in Label.all {
      steps.extend(Jump.all.map(jump => plain_step(:announce, jump, key)))
    }
  }

  compare_in_turn(4_294_967_295, steps)
}

test "the server agrees with the plain model on undoing a reset, whichever keys it and an earlier one fenced" {
  set_time_limit(5m)
  earlier = each<List<Label>>([], [:first])
  ticked = each<List<Label>>([], [:first], [:first, :second])
  var steps: List<Step> = [
    plain_step(:announce, :next),
    plain_step(:reset, :half, ticked: earlier),
    plain_step(:reset, :back, ticked: ticked),
  ]

  for kind in [Write.undo_from_older_page, :undo, :undo_with_password, :undo] {
    steps.push(plain_step(kind, :nowhere))
  }

  for key in Label.all { steps.push(plain_step(:announce, :next, key)) }
  compare_in_turn(4_294_967_295, steps)
}

// ## Simultaneous callers

// Each caller takes a step from the first version, and then reads what it has done. Any fence that
// it lifts is the one that the next entry would make, and that's the entry that it undoes.
data Caller { step: Step, then: Read }

// Expects that the model gives every answer, if it takes the requests one at a time in some order.
fn compare_at_once(first: u32, callers: [Caller]) {
  with_server(() => {
    clients = set_up()
    var model = Model {}
    for service in Service.all {
      opening = Update { kind: :announce, version: first, endpoints: [], last_entry: 0 }
      expect clients.answer(:write(service, opening)) == model.answer(:write(service, opening))
    }

    var calls = simulate(only: [], () => tasks.map(callers, caller => {
      step = caller.step
      writes = step.requests(first, 1, fence: 2, to_undo: 2)
      clients.record(writes + [Request.read(step.service, caller.then)])
    }))

    calls.push(clients.record(all_reads()))
    merged = concurrency_check.merge(calls)
    expect merged.all(call => call.result is not none)
    expect concurrency_check.find_violation(model, merged, (state, call) => {
      call.result == state.answer(call.request)
    }) is none
  })
}

fn Clients.record(self, requests: [Request]) -> List<concurrency_check.Call<Request, Answer>> {
  requests.map(request => concurrency_check.call(request, Timing {}, sent => @answer(sent)))
}

test "simultaneous callers get the plain model's answers" (first: u32, callers: [Caller; 4]) {
  set_time_limit(5m)
  compare_at_once(first, callers)
}

test "simultaneous tries of one version are all counted, while the history moves on" {
  set_time_limit(5m)
  stale = Step { ..plain_step(:announce, :back), is_repeated: true }
  rival = Step { ..stale, kind: each(Write.announce, :reset), jump: each(Jump.next, :back) }
  steps = [stale, Step { ..stale, endpoint_count: 3 }, Step { ..stale, endpoint_count: 0 }, rival]
  compare_at_once(0, steps.map(step => Caller { step, then: :show_refusals }))
}

test "announcements, a reset that fences one key, and its lifting agree with the model in any order" {
  set_time_limit(5m)
  steps = [
    Step { ..plain_step(:announce, :next), is_repeated: true },
    plain_step(:announce, :almost_half, each(Label.all)),
    plain_step(:reset, :back, ticked: [:first]),
    plain_step(:lift, :nowhere),
  ]

  compare_at_once(0, steps.map(step => Caller { step, then: :show_fences }))
}

test "a reset, two undos of it and an announcement agree with the model in any order" {
  set_time_limit(5m)
  steps = [
    plain_step(:reset, :back, ticked: [:first]),
    Step { ..plain_step(:undo_with_password, :nowhere), is_repeated: true },
    Step { ..plain_step(:undo, :nowhere), is_repeated: true },
    Step { ..plain_step(:announce, :next, each(Label.all)), is_repeated: true },
  ]

  compare_at_once(0, steps.map(step => Caller { step, then: :show_history }))
}
