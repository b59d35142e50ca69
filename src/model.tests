// Plays random nights on the relay and on a slow, plain model of README.md, and compares the two
// after every command. The model calls nothing of the relay's.
import random
import tasks
import server/saved_state
import ./commands
import ./lobby
import ./moderation
import ./protocol
import ./scenes
import ./state { Presence, State }

const people = 12
const topics: List<Text> = ["music", "music", "music", "films", "films", "chess", "moss", "bonsai"]

// ## The model

data Person {
  trust: Int = 60,
  friends: Set<Int> = Set(),
  accused: Set<Int> = Set(),
  weights: Map<Int, Int> = Map(),   // of the standing complaints, by who made them
  reasons: Map<Int, Text> = Map(),  // for those that have one
  unpaid: Int = 0,                  // the part of their weight that there was no trust left for
  blocked: Set<Int> = Set(),
  turned_away: Set<Int> = Set(),
  marks: Int = 0,
  chats: List<Int> = [],  // positions in the model's list of chats, with the newest first
  interests: Set<Text> = Set(),
  partner: Int? = none,
  waiting_since: Int? = none,
  asks_again: Int? = none,  // the chat that their latest wait was for, if any
  wait_noticed: Int = 0,    // how long they had waited at the last tick, in milliseconds
  case: Int? = none,
  has_unread: Bool = false,  // whether their case has more in it than the moderator has read
  is_suspended: Bool = false,
  is_careful: Bool = false,
}

data ModelChat { a: Int, b: Int, liked_by: Map<Int, Bool> = Map() }

data Model {
  all: List<Person> = List.filled(people, Person {}),
  chats: List<ModelChat> = [],
  now: Int = 0,
  last_case: Int = 0,
  complaints_back: Int = 0,
  late_reasons: Int = 0,
  chats_picked_up: Int = 0,
}

fn Model.partner_in(self, who: Int, chat: Int) -> Int { @chats[chat].a + @chats[chat].b - who }

fn Model.is_barred_from(self, who: Int, other: Int) -> Bool {
  (one, two) = (@all[who], @all[other])
  one.is_suspended
    or one.blocked.has(other)
    or (one.trust < 40 and two.friends.size < 3)
    or (one.trust < 40 and two.is_careful)
    or (one.trust < 20 and two.trust >= 40)
}

fn Model.are_barred(self, a: Int, b: Int) -> Bool { @is_barred_from(a, b) or @is_barred_from(b, a) }

fn Model.is_held_back_from(self, who: Int, other: Int) -> Bool {
  @all[who].marks >= 3 and (@all[other].friends.size < 3 or @all[other].is_careful)
}

fn Model.people_met(self, who: Int) -> Int {
  Set.of(@all[who].chats.map(each => @partner_in(who, each))).size
}

fn Model.met_lately(self, who: Int, other: Int) -> Bool {
  @all[who].chats.first_items(5).any(chat => @partner_in(who, chat) == other)
}

fn Model.look_for_partner(edit self, who: Int) {
  if @all[who].waiting_since is none { return }
  var ranked = List<(Bool, Int, Int, Int)>()
  for other, person in @all {
    since = person.waiting_since else continue
    if other == who or @are_barred(who, other) { continue }
    if @is_held_back_from(who, other) or @is_held_back_from(other, who) { continue }
    if person.asks_again != @all[who].asks_again { continue }
    shared = person.interests.intersection(@all[who].interests).keys()
    is_recent = @met_lately(who, other) or @met_lately(other, who)
    wait_needed = if is_recent { 60_000 } else if shared.is_empty() { 15_000 } else { 0 }
    has_waited = min(person.wait_noticed, @all[who].wait_noticed) >= wait_needed
    if not has_waited and person.asks_again is none { continue }
    score = shared.sum(topic => 1_000_000_000 / @all.count(each => each.interests.has(topic)))
    ranked.push((is_recent, -score, since, other))
  }

  partner = (ranked.min() else return).3
  if @all[who].asks_again is not none { @chats_picked_up += 1 }
  for (one, two) in [(who, partner), (partner, who)] {
    @all[one].partner = two
    @all[one].waiting_since = none
    @all[one].chats.insert(0, @chats.size)
  }

  @chats.push(ModelChat { a: who, b: partner })
}

fn Person.can_start_waiting(self) -> Bool {
  not @is_suspended and @partner is none and @waiting_since is none
}

fn Model.find(edit self, who: Int, listed: [Text]) {
  edit person = @all[who]
  if not person.can_start_waiting() { return }
  person.interests = Set.of(listed)
  person.asks_again = none
  person.waiting_since = @now
  person.wait_noticed = 0
  @look_for_partner(who)
}

fn Model.ask_again(edit self, who: Int, chat: Int) {
  edit person = @all[who]
  if not person.can_start_waiting() { return }
  person.asks_again = chat
  person.waiting_since = @now
  @look_for_partner(who)
}

fn Model.tick(edit self) {
  for who in List.filled_by(people, i => i).sorted_by(i => @all[i].waiting_since else 0) {
    since = @all[who].waiting_since else continue
    before = replace(edit @all[who].wait_noticed, @now - since)
    if [15_000, 60_000].any(mark => before < mark <= @now - since) { @look_for_partner(who) }
  }
}

fn Model.leave(edit self, who: Int) {
  @all[who].waiting_since = none
  if @all[who].partner.take() is some(partner) { @all[partner].partner = none }
}

fn Model.set_careful(edit self, who: Int, is_on: Bool) {
  @all[who].is_careful = is_on
  @look_for_partner(who)
}

fn Model.part_if_barred(edit self, who: Int) {
  if @all[who].partner is some(partner) and @are_barred(who, partner) { @leave(who) }
}

fn Model.open_case(edit self, who: Int) {
  if @all[who].case is not none { return }
  @last_case += 1
  @all[who].case = @last_case
}

fn Model.turn_away(edit self, who: Int, other: Int) {
  already = @all[who].turned_away.size
  if not @all[who].turned_away.add(other) { return }
  if @all[who].marks >= 3 or @all[who].trust < 40 or @all[who].is_suspended { return }
  if already >= 3 and already > @people_met(who) - already { return }
  @all[other].marks += 1
  if @all[other].marks == 6 { @open_case(other) }
}

fn Model.rate(edit self, who: Int, chat: Int, is_good: Bool) {
  other = @partner_in(who, chat)
  if @chats[chat].liked_by.has(who) { return }
  @chats[chat].liked_by[who] = is_good
  if not is_good { @turn_away(who, other) }
  if not is_good or @chats[chat].liked_by.get(other) != true { return }
  if not @all[other].chats.first_items(20).has(chat) { return }
  if @all[who].blocked.has(other) or @all[other].blocked.has(who) { return }
  for (one, two) in [(who, other), (other, who)] {
    if not @all[one].friends.add(two) { continue }
    @all[one].trust = min(@all[one].trust + 5, 100)
    if @all[one].marks > 0 { @all[one].marks -= 1 }
  }

  for one in [who, other] { @look_for_partner(one) }
}

fn Model.block(edit self, who: Int, chat: Int) {
  other = @partner_in(who, chat)
  @all[who].blocked.add(other)
  @turn_away(who, other)
  if @all[who].partner == other { @leave(who) }
}

fn Model.report(edit self, who: Int, chat: Int, reason: Text?) {
  other = @partner_in(who, chat)
  is_late = @all[other].weights.has(who)
  @complain(who, chat)
  if reason is some(given) and @all[other].weights.has(who) and not @all[other].reasons.has(who) {
    @all[other].reasons[who] = given
    @all[other].has_unread = true
    if is_late { @late_reasons += 1 }
  }
}

fn Model.complain(edit self, who: Int, chat: Int) {
  @block(who, chat)
  other = @partner_in(who, chat)
  met = @people_met(who)
  spared = met - @all[who].accused.size
  if not @all[who].accused.add(other) { return }
  full_weight = if @all[who].trust < 40 or @all[who].is_suspended { 10 } else { 20 }
  weight = full_weight * spared / met
  is_back = @all[who].weights.get(other) is some(first) and first >= 10
  if is_back { @complaints_back += 1 }
  filed = if is_back { weight / 2 } else { weight }
  @all[other].weights[who] = filed
  @all[other].has_unread = true
  @all[other].unpaid += max(filed - @all[other].trust, 0)
  @all[other].trust = max(@all[other].trust - filed, 0)
  if @all[other].trust < 20 { @open_case(other) }
  @part_if_barred(other)
  @look_for_partner(other)
  for earlier in @all[who].accused.keys().sorted_by(each => name_of(each)) {
    discount = (@all[earlier].weights.get(who) else continue) - weight
    if discount <= 0 { continue }
    @all[earlier].weights[who] = weight
    forgiven = min(discount, @all[earlier].unpaid)
    @all[earlier].unpaid -= forgiven
    @all[earlier].trust = min(@all[earlier].trust + discount - forgiven, 100)
    @look_for_partner(earlier)
  }
}

fn Model.read(edit self, case: Int) {
  who = @all.find_where(person => person.case == case) else return
  @all[who].has_unread = false
}

// There's one moderator, so any suspension is their own.
fn Model.decide(edit self, case: Int, suspends: Bool) {
  who = @all.find_where(person => person.case == case) else return
  if not suspends and @all[who].has_unread { return }
  @all[who].is_suspended = suspends
  if suspends { return @leave(who) }
  @all[who].case = none
  @all[who].weights.clear()
  @all[who].reasons.clear()
  @all[who].unpaid = 0
  @all[who].marks = 0
  @all[who].trust = max(@all[who].trust, 60)
  @look_for_partner(who)
}

fn Model.status(self, who: Int) -> Text {
  person = @all[who]
  activity = match (person.is_suspended, person.partner, person.waiting_since) {
    (true, _, _) => "suspended"
    (_, some(_), _) => "chatting"
    (_, _, some(_)) => "waiting"
    else => "idle"
  }

  seniority = if person.friends.size < 3 { "newcomer" } else { "regular" }
  ending = if person.is_careful { " careful" } else { "" }
  "OK {activity} trust={person.trust} {seniority}{ending}\n"
}

fn Model.cases(self) -> Text {
  var lines = List<Text>()
  for case in 1..=@last_case {
    who = @all.find_where(person => person.case == case) else continue
    person = @all[who]
    status = if person.is_suspended { "suspended" } else { "under_review" }
    lines.push(
      "{case} {status} trust={person.trust} complaints={person.weights.size} marks={person.marks}"
        + " partners={@people_met(who)} good={person.friends.size}\n"
    )
  }

  "OK {lines.size}\n{lines.join("")}"
}

fn Person.complaints(self) -> Text {
  lines =
    @weights.map((who, weight) => "weight={weight} {@reasons.get(who) else ""}".trim_end() + "\n")
  "OK {lines.size}\n{lines.join("")}"
}

// ## The relay

data Relay {
  state: State = State(),
  now: MonotonicTime,
  output: Text = "",
  seen: Set<moderation.Item> = Set(),
}

fn name_of(who: Int) -> Text { "student#{who}" }

// Handles a line as session.stet does, but without a disk. A rejected command's draft is discarded.
fn Relay.send(edit self, who: Int, line: Str) -> Text {
  var draft = copy @state, tx = saved_state.fake_tx("", Moment.epoch())
  reply = commands.run(edit draft, name_of(who), protocol.parse_command(line), @now) catch e {
    return e.line()
  }

  saved_state.run_rules(@state, draft, edit tx)
  expect tx.broken_rule is none
  @state = draft
  @output.add(reply)
  reply
}

fn Relay.recent(edit self, who: Int) -> List<Text> { scenes.nicknames_in(@send(who, "RECENT")) }

fn Relay.moderate(edit self, line: Str) {
  command = protocol.parse_moderator_command(line)
  reply = moderation.run(edit @state, "mod", @seen, command) catch e {
    return @output.add(e.line())
  }

  @output.add(reply.show(edit @seen))
}

// Asks on a new connection, so that the answer doesn't count as read.
fn Relay.look_at(edit self, command: protocol.ModeratorCommand) -> Text {
  var seen = Set<moderation.Item>()
  moderation.run(edit @state, "mod", seen, command).show(edit seen)
}

fn Relay.tick(edit self) {
  for name in lobby.overdue(@state, @now) { lobby.widen_search(edit @state, name, @now) }
}

// Returns who was sent a message.
fn Relay.deliver(edit self) -> List<Int> {
  var hearers = List<Int>()
  for who in 0..people {
    for event in @state.take_events(name_of(who)) {
      @output.add(event.line())
      if event is :said(_, _) { hearers.push(who) }
    }
  }

  hearers
}

// ## A night

// Two of the people are pests, so that some lose their trust while the others settle in.
fn give_feedback(edit relay: Relay, edit model: Model, edit rng: random.Rng, who: Int) {
  nicknames = relay.recent(who)
  if nicknames.is_empty() { return }
  back = rng.below(min(nicknames.size, if rng.chance(0.8) { 2 } else { 20 }))
  (nickname, chat) = (nicknames[back], model.all[who].chats[back])
  if rng.chance(
    if model.partner_in(who, chat) < 2 { 0.004 * F64(model.chats.size) } else { 0.02 }
  ) {
    reason: Text? = if model.now % 2 == 0 { "rude at {model.now}" } else { none }
    expect relay.send(who, "REPORT {nickname} {reason else ""}") == "OK\n"
    model.report(who, chat, reason)
  } else if rng.chance(0.02) {
    _ = relay.send(who, "BLOCK {nickname}")
    model.block(who, chat)
  } else {
    is_good = rng.chance(0.9)
    _ = relay.send(who, "RATE {nickname} {if is_good { "good" } else { "bad" }}")
    model.rate(who, chat, is_good)
  }
}

fn ask_again(edit relay: Relay, edit model: Model, edit rng: random.Rng, who: Int, chat: Int) {
  back = model.all[who].chats.first_items(20).find(chat) else return
  nickname = relay.recent(who)[back]
  if rng.chance(0.7) {
    _ = relay.send(who, "LEAVE")
    model.leave(who)
  }

  reply = relay.send(who, "AGAIN {nickname}")
  expect (reply == "OK\n") == model.all[who].can_start_waiting()
  model.ask_again(who, chat)
}

// Someone asks for a partner, who often asks for them too.
fn try_to_pick_up(edit relay: Relay, edit model: Model, edit rng: random.Rng) {
  who = rng.below(people)
  chat = rng.choice(model.all[who].chats.first_items(20)) else return
  ask_again(edit relay, edit model, edit rng, who, chat)
  if rng.chance(0.5) {
    ask_again(edit relay, edit model, edit rng, model.partner_in(who, chat), chat)
  }
}

fn take_step(edit relay: Relay, edit model: Model, edit rng: random.Rng) {
  who = rng.below(people)
  elapsed_ms = 1 + rng.below(2_000)
  relay.now += Duration.from_ms(elapsed_ms)
  model.now += elapsed_ms
  _ = relay.deliver()
  match rng.below(100) {
    0..=24 => {
      listed = rng.sample(topics, 1 + rng.below(3))
      _ = relay.send(who, "FIND {listed.join(" ")}")
      model.find(who, listed)
    }
    25..=36 => {
      _ = relay.send(who, "LEAVE")
      model.leave(who)
    }
    37..=44 => {
      _ = relay.send(who, "SAY hello")
      hearers = relay.deliver()
      expect hearers.size <= 1 and hearers.first() == model.all[who].partner
    }
    45..=54 => {
      relay.tick()
      model.tick()
    }
    55 => {
      (case, suspends) = (rng.below(model.last_case + 1), rng.chance(0.5))
      relay.moderate("CASES")
      if rng.chance(0.6) {
        relay.moderate("CASE {case}")
        model.read(case)
      }

      relay.moderate("{if suspends { "SUSPEND" } else { "CLEAR" }} {case}")
      model.decide(case, suspends)
    }
    56..=58 => {
      is_on = rng.chance(0.3)
      expect relay.send(who, "CAREFUL {if is_on { "on" } else { "off" }}") == "OK\n"
      model.set_careful(who, is_on)
    }
    else => give_feedback(edit relay, edit model, edit rng, who)
  }
}

fn play_night(seed: Int, again_chance: F64) -> Model {
  var rng = random.new(seed), model = Model {}, relay = Relay { now: Clock.monotonic() }
  for who in 0..people {
    relay.state.online.put(name_of(who), Presence { session: tasks.current_unit() })
  }

  for _ in 0..3_000 {
    if again_chance > 0.0 and rng.chance(again_chance) {
      try_to_pick_up(edit relay, edit model, edit rng)
    } else {
      take_step(edit relay, edit model, edit rng)
    }

    expect relay.look_at(:cases) == model.cases()
    for who, person in model.all {
      expect relay.state.chats.get(name_of(who))?.partner == person.partner.map(name_of)
      expect commands.run(edit relay.state, name_of(who), :status, relay.now) == model.status(who)
      expect relay.state.record(name_of(who)).marks == person.marks
      if person.case is some(case) { expect relay.look_at(:case(case)) == person.complaints() }
    }
  }

  expect not relay.output.contains("student#")
  model
}

test "the relay agrees with the model, and never gives away a name" {
  set_time_limit(120s)
  model = play_night(each(0..10), 0.0)

  // The night was busy enough to test something.
  expect model.chats.size > 50 and model.last_case > 0 and model.complaints_back > 0
  expect model.all.any(person => person.friends.size >= 3) and model.late_reasons > 0
}

test "the relay agrees with the model on nights when callers send AGAIN" {
  set_time_limit(120s)
  model = play_night(each(0..10), 0.08)
  expect model.chats_picked_up > 10 and model.chats.size > model.chats_picked_up + 50
  expect model.all.any(person => not person.blocked.is_empty())
}
