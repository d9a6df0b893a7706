// Compares the server with a plain model of NOTES.md, which shares none of its code. The model has
// no periods, counts in half points, and finds each place by comparing every pair of lenses.
import calls { Edit, Seen }
import random
import time
import server/scenarios { Reply, TestClient, kill, move_clock, start }
import ../share/character { Score, Scores }
import ../share/held_lens { Flag }
import ../share/lens { FocalLength }
import ../share/obstacle { Holder, Obstacle }
import ../share/proposal { Slot }
import ../share/shoot { Dates }
import ./holds
import ./lenses
import ./main { play }
import ./matching
import ./people
import ./sets { Plan }
import ./shown_holds { ShownHold, Terms }
import ./workshop { Findings }
import ./helpers/accounts { invited, joined, signed_in }
import ./helpers/bookings { refused_move, seen_picks, swap_call }
import ./helpers/calendar { june }
import ./helpers/stock { add_lens, correct_length, retire_call }

// ## The model

// There are few of each, so that lenses often compete and often tie.
const lengths: List<FocalLength> = [25, 35, 50]
const first_lengths: List<FocalLength> = [25, 25, 25, 25, 25, 35, 50]
const score_choices: List<Score> = [4, 4, 5, 7]

data ModelLens {
  id: Text,
  serial: Text,
  length: FocalLength,
  is_in_stock: Bool = true,
  is_taken: Bool = false,  // Only `seen_by` sets this.
  services: Int = 0,
  ratings: Map<Int, Scores> = Map(),  // by technician
  retired: List<Scores> = [],         // Only those that a manager retired.
}

// `noted` has the serial number that its owner last saw at each of its focal lengths, or holds.
data ModelSet {
  id: Text,
  favorite: Int,
  noted: List<(FocalLength, Text?)>,
  days: List<time.Day>,  // Every day of its shoot, in June.
  is_held: Bool = false,
}

const shoots: List<List<time.Day>> = [[], [1, 2], [2], [2, 3, 4], [4, 5], [6]]

fn dates_of(days: [time.Day]) -> Dates? { june(try days.first(), try days.last()) }

// `today` is a day of June, or 0 before that.
fn have_passed(days: [time.Day], today: Int) -> Bool {
  not days.is_empty() and days.all(day => day < today)
}

// The stock, with the lenses marked that another set holds on one of those days.
fn seen_by(stock: [ModelLens], sets: [ModelSet], id: Str, days: [time.Day]) -> List<ModelLens> {
  rivals = sets.filter(it => it.is_held and it.id != id and it.days.any(day => days.has(day)))
  stock.map(it => ModelLens {
    ..it,
    is_taken: rivals.any(set => set.noted.any(noted => noted.1 == it.serial)),
  })
}

// The holds that a walk through those days meets on that lens. `holder` is who they're said to be
// by, until they're finished.
fn met(
  sets: [ModelSet],
  id: Str,
  days: [time.Day],
  serial: Text?,
  holder: Holder,
  today: Int,
) -> List<Obstacle> {
  var found = List<Obstacle>()
  for day in days {
    for set in sets {
      if not set.is_held or set.id == id or not set.days.has(day) { continue }
      hold = Obstacle {
        holder: if holder is :named(_) and have_passed(set.days, today) {
          :someone_else
        } else {
          holder
        },
        dates: dates_of(set.days) else panic("it has that day"),
      }

      if set.noted.any(it => it.1 == serial) and not found.has(hold) { found.push(hold) }
    }
  }

  found
}

fn twice_the_middle(scores: [Int]) -> Int {
  var left = scores.sorted()
  while left.size > 2 { left = left[1..left.size - 1] }
  left[0] + left[left.size - 1]
}

fn ModelLens.halves(self) -> List<Int> {
  all = @ratings.values()
  if all.is_empty() { return [] }
  [
    twice_the_middle(all.map(it => Int(it.warmth))),
    twice_the_middle(all.map(it => Int(it.contrast))),
    twice_the_middle(all.map(it => Int(it.softness))),
  ]
}

fn ModelLens.is_rated(self) -> Bool { @ratings.size > 0 }
fn ModelLens.is_stocked(self, length: FocalLength) -> Bool { @is_in_stock and @length == length }
fn ModelLens.fills(self, length: FocalLength) -> Bool { @is_stocked(length) and not @is_taken }

// The lowest wins.
fn standing(stock: [ModelLens], favorite: ModelLens, index: Int) -> (Int, Int, Int, Int) {
  gaps = List.filled_by(3, i => (stock[index].halves()[i] - favorite.halves()[i]).abs())
  (gaps.max() else 0, gaps.sum(), -stock[index].ratings.size, index)
}

// The pick, and then up to three runners-up.
fn offers(stock: [ModelLens], favorite: ModelLens, length: FocalLength) -> List<ModelLens> {
  if not favorite.is_rated() or favorite.fills(length) { return [] }
  rivals =
    List.filled_by(stock.size, i => i).filter(i => stock[i].fills(length) and stock[i].is_rated())
  var found = List<ModelLens>()
  for place in 0..4 {
    for i in rivals {
      ahead = rivals.count(j => standing(stock, favorite, j) < standing(stock, favorite, i))
      if ahead == place { found.push(stock[i]) }
    }
  }

  found
}

fn pick(stock: [ModelLens], favorite: Int, length: FocalLength) -> ModelLens? {
  if stock[favorite].fills(length) { return stock[favorite] }
  offers(stock, stock[favorite], length).first()
}

// A set that's saved or edited asks for what was chosen, and for what its favorite then fills.
fn asked_for(chosen: [FocalLength], favorite: ModelLens) -> List<FocalLength> {
  lengths.filter(length => chosen.has(length) or favorite.fills(length))
}

fn numbered(stock: [ModelLens], serial: Text?) -> ModelLens {
  stock.first_where(it => it.serial == serial) else panic("it's a lens")
}

fn flags(held: ModelLens, length: FocalLength) -> List<Flag> {
  Flag.all.filter(flag => match flag {
    :unrated => not held.is_rated()
    :out_of_stock => not held.is_in_stock
    :corrected => held.length != length
  })
}

fn replacement(stock: [ModelLens], set: ModelSet, place: Int, today: Int) -> ModelLens? {
  (length, serial) = set.noted[place]
  if have_passed(set.days, today) { return none }
  if flags(numbered(stock, serial), length).is_empty() or not stock[set.favorite].is_rated() {
    return none
  }

  pick(stock, set.favorite, length)
}

fn terms_of(stock: [ModelLens], set: ModelSet) -> Terms {
  ids = set.noted.map(((_, serial)) => stock.first_where(it => it.serial == serial)?.id)
  Terms { dates: dates_of(set.days), picks: seen_picks(set.noted.map(it => it.0), ids).value }
}

// ## Comparing the server with it

fn expect_slots(slots: [Slot], stock: [ModelLens], favorite: ModelLens, wanted: [FocalLength]) {
  expect slots.map(slot => slot.focal_length) == wanted.filter(length => {
    favorite.is_rated() and not favorite.fills(length) and stock.any(it => it.is_stocked(length))
  })

  for slot in slots {
    var offered = copy slot.runners_up
    if slot.pick is some(best) { offered.insert(0, best) }
    expect offered.map(it => (copy it.id, it.rating_count))
      == offers(stock, favorite, slot.focal_length).map(it => (copy it.id, Int(it.ratings.size)))
    expect slot.unrated_count
      == stock.count(it => it.is_stocked(slot.focal_length) and not it.is_rated())
    expect slot.taken_count
      == stock.count(it => it.is_stocked(slot.focal_length) and it.is_rated() and it.is_taken)
  }
}

fn expect_hold(shown: ShownHold?, stock: [ModelLens], sets: [ModelSet], set: ModelSet, today: Int) {
  expect (shown is not none) == set.is_held
  hold = shown else return
  marked = seen_by(stock, sets, set.id, set.days)
  once_moved = seen_by(stock, sets, set.id, set.days.filter(day => day >= today))
  expect hold.terms == terms_of(stock, set)
  for i, (length, serial) in set.noted {
    (place, held) = (hold.places[i], numbered(stock, serial))
    expect place.lens.id == held.id and place.lens.flags == flags(held, length)
    (now, later) =
      (replacement(marked, set, i, today)?.id, replacement(once_moved, set, i, today)?.id)
    expect place.replacement?.id == now
    expect place.after_move?.id == if later == now { none } else { later }
  }
}

fn expect_agreement(
  owner: TestClient,
  stock: [ModelLens],
  sets: [ModelSet],
  favorite: Int,
  today: Int,
) {
  halves = owner.send(Server.lenses.list()).map(it => match it.character {
    some(look) => [look.warmth, look.contrast, look.softness].map(points => points.units / 5)
    none => []
  })

  expect halves == stock.map(it => it.halves())
  proposal = owner.send(Server.matching.propose(stock[favorite].id))
  expect_slots(proposal.slots, stock, stock[favorite], lengths)

  listed = owner.send(Server.sets.mine()).reversed()
  expect listed.map(it => it.id) == sets.map(it => it.id)
  for i, set in sets {
    expect listed[i].plan.focal_lengths == set.noted.map(it => it.0)
    marked = seen_by(stock, sets, set.id, set.days)
    expect listed[i].plan.dates == dates_of(set.days)
    expect_hold(listed[i].hold, stock, sets, set, today)
    expect_slots(listed[i].proposal.slots, marked, marked[set.favorite], set.noted.map(it => it.0))
    var changes = List<(FocalLength, Text?, Text?)>()
    for (length, was) in set.noted {
      now = pick(marked, set.favorite, length)?.serial
      if stock[set.favorite].is_rated() and not set.is_held and now != was {
        changes.push((length, was, now))
      }
    }

    expect listed[i].changes.map(
      it => (it.focal_length, it.was.map(d => Text(d.serial)), it.now.map(d => Text(d.serial)))
    ) == changes
    opened = owner.send(Server.sets.one(set.id))
    expect opened.changes == listed[i].changes
    expect opened.proposal.obstacles()
      == met(sets, set.id, set.days, stock[set.favorite].serial, :you, today)
  }
}

fn expect_refusal(
  reply: Reply,
  stock: [ModelLens],
  sets: [ModelSet],
  set: ModelSet,
  days: [time.Day],
  today: Int,
) {
  lines = set.noted.filter_map(((_, serial)) => {
    holds = met(sets, set.id, days, serial, :you, today).map(it => {
      (first, last) = ("Jun {it.dates.first.day}, 2027", "Jun {it.dates.last.day}, 2027")
      if first == last { "by you on {first}" } else { "by you from {first} to {last}" }
    })

    if holds.is_empty() { return none }
    taken = numbered(stock, serial)
    "Cooke {taken.length.units / 10} mm #{taken.serial}, {holds.join(", and ")}."
  })

  expect reply.text_at("message") == refused_move(lines)
}

fn expect_retired_in_logbook(reader: TestClient, tested: ModelLens) {
  logbook = reader.send(Server.workshop.logbook(tested.id)) else panic("they may read it")
  logged = ([copy logbook.current] + logbook.retired)
    .flat_map(period => copy period.ratings)
    .filter(it => it.retirement is not none)
  expect logged.map(it => "{it.findings.scores}").sorted()
    == tested.retired.map(it => "{it}").sorted()
}

fn expect_answer(reply: Reply, is_refused: Bool) {
  expect reply.status() == if is_refused { 400 } else { 200 }
}

// ## The steps, each of which is taken on both

// The people in a scene, and the model of what they've done. Olga owns every set.
data History {
  team: List<(TestClient, Text)>,  // The technicians, with their ids.
  olga: TestClient,
  admin: TestClient,
  otto: TestClient,
  stock: List<ModelLens>,
  sets: List<ModelSet> = [],
  today: Int = 0,
}

// What a turn is about. A step uses the parts that it needs.
data Draw { lens: Int, who: Int, length: FocalLength, days: List<time.Day> }

fn History.new() -> History {
  team = ["tess", "tom", "tia", "ted"].map(name => invited(name, :technician))
  (olga, admin, otto) = (joined("olga"), signed_in("admin"), joined("otto"))
  var stock = List<ModelLens>()
  for number, length in first_lengths {
    serial = "L{number}"
    stock.push(ModelLens { id: add_lens(team[0].0, length, serial), serial, length })
  }

  History { team, olga, admin, otto, stock }
}

fn History.draw(self, edit rng: random.Rng) -> Draw {
  (lens, who, length) = (rng.below(@stock.size), rng.below(@team.size), lengths[rng.below(3)])
  Draw { lens, who, length, days: shoots[rng.below(shoots.size)] }
}

fn History.tester(self, draw: Draw) -> TestClient { @team[draw.who].0 }

fn History.findings(self, draw: Draw) -> Findings? {
  @stock[draw.lens].ratings.get(draw.who).map(scores => Findings { scores, note: "" })
}

fn History.has_five_other_holds(self, set: ModelSet) -> Bool {
  @sets.count(it => it.is_held and it.id != set.id and not have_passed(it.days, @today)) == 5
}

fn History.rate(edit self, draw: Draw, edit rng: random.Rng) {
  drawn = List.filled_by(3, _ => score_choices[rng.below(score_choices.size)])
  scores = Scores { warmth: drawn[0], contrast: drawn[1], softness: drawn[2] }
  change = Edit<Findings?>.of(@findings(draw), Findings { scores, note: "" })
  ModelLens { id, services, .. } = @stock[draw.lens]
  _ = @tester(draw).send(Server.workshop.rate(id, services, change))
  @stock[draw.lens].ratings[draw.who] = scores
}

fn History.withdraw(edit self, draw: Draw) {
  findings = @findings(draw) else return
  ModelLens { id, services, .. } = @stock[draw.lens]
  @tester(draw).send(Server.workshop.withdraw_rating(id, services, Seen.of(findings)))
  _ = @stock[draw.lens].ratings.swap_remove(draw.who)
}

fn History.service(edit self, draw: Draw) {
  ModelLens { id, services, .. } = @stock[draw.lens]
  @tester(draw).send(Server.workshop.mark_serviced(id, services, ""))
  @stock[draw.lens].services += 1
  @stock[draw.lens].ratings = Map()
}

fn History.retire(edit self, draw: Draw) {
  (tester_id, count) = (@team[draw.who].1, @stock.count(it => it.ratings.has(draw.who)))
  @admin.send(Server.people.set_role(tester_id, :operator))
  @admin.send(retire_call(tester_id, count))
  @admin.send(Server.people.set_role(tester_id, :technician))
  for edit tested in @stock {
    if tested.ratings.swap_remove(draw.who) is some(scores) { tested.retired.push(scores) }
  }
}

fn History.restock(edit self, draw: Draw) {
  ModelLens { id, is_in_stock, .. } = @stock[draw.lens]
  @tester(draw).send(Server.lenses.set_in_stock(id, not is_in_stock))
  @stock[draw.lens].is_in_stock = not is_in_stock
}

fn History.correct(edit self, draw: Draw) {
  correct_length(@tester(draw), @stock[draw.lens].id, draw.length)
  @stock[draw.lens].length = draw.length
}

fn History.save(edit self, draw: Draw) {
  Draw { lens: favorite, length, days, .. } = draw
  if not @stock[favorite].is_rated() { return }
  wanted = lengths.filter(it => it != length)
  marked = seen_by(@stock, @sets, "", days)
  seen = seen_picks(wanted, wanted.map(it => pick(marked, favorite, it)?.id))
  saving = Server.sets.save(@stock[favorite].id, :super_35, seen, "A film", "", dates_of(days))
  noted = asked_for(wanted, marked[favorite]).map(it => (it, pick(marked, favorite, it)?.serial))
  @sets.push(ModelSet { id: @olga.send(saving), favorite, noted, days })
}

fn History.edit_set(edit self, draw: Draw) {
  if @sets.is_empty() { return }
  at = draw.lens % @sets.size
  @sets[at] = if @sets[at].is_held { @moved(@sets[at], draw) } else { @edited(@sets[at], draw) }
}

fn History.send_edit(self, set: ModelSet, wanted: [FocalLength], days: [time.Day]) -> Reply {
  was = @olga.send(Server.sets.one(set.id)).plan
  typed = Plan { ..was, focal_lengths: wanted, dates: dates_of(days) }
  @olga.post_call(Server.sets.update(set.id, Edit.of(was, typed)))
}

fn History.edited(self, set: ModelSet, draw: Draw) -> ModelSet {
  wanted = lengths.filter(it => it != draw.length)
  expect_answer(@send_edit(set, wanted, draw.days), false)
  marked = seen_by(@stock, @sets, set.id, draw.days)
  noted = asked_for(wanted, marked[set.favorite]).map(at => {
    set.noted.first_where(it => it.0 == at) else (at, pick(marked, set.favorite, at)?.serial)
  })

  ModelSet { ..set, noted, days: draw.days }
}

fn History.moved(self, set: ModelSet, draw: Draw) -> ModelSet {
  days = draw.days
  marked = seen_by(@stock, @sets, set.id, days)
  is_barred = days.is_empty() or have_passed(days, @today) or @has_five_other_holds(set)
  is_taken = set.noted.any(it => numbered(marked, it.1).is_taken)
  is_refused = days != set.days and (is_barred or is_taken)
  reply = @send_edit(set, set.noted.map(it => it.0), days)
  expect_answer(reply, is_refused)
  if is_refused and not is_barred { expect_refusal(reply, @stock, @sets, set, days, @today) }
  if is_refused { set } else { ModelSet { ..set, days } }
}

fn History.accept(edit self) {
  for i, set in copy @sets {
    if not @stock[set.favorite].is_rated() or set.is_held { continue }
    marked = seen_by(@stock, @sets, set.id, set.days)
    seen = Seen.of(@olga.send(Server.sets.one(set.id)).changes)
    @olga.send(Server.sets.accept_changes(set.id, seen))
    @sets[i].noted = set.noted.map(((at, _)) => (at, pick(marked, set.favorite, at)?.serial))
  }
}

fn History.hold(edit self) {
  for i, set in copy @sets {
    marked = seen_by(@stock, @sets, set.id, set.days)
    noted = asked_for(set.noted.map(it => it.0), marked[set.favorite])
      .map(at => (at, pick(marked, set.favorite, at)?.serial))
    held = ModelSet { ..set, noted, is_held: true }
    is_refused = set.is_held
      or set.days.is_empty()
      or not @stock[set.favorite].is_rated()
      or noted.any(it => it.1 is none)
      or have_passed(set.days, @today)
      or @has_five_other_holds(set)
    reply = @olga.post_call(Server.holds.place(set.id, Seen.of(terms_of(@stock, held))))
    expect_answer(reply, is_refused)
    if not is_refused { @sets[i] = held }
  }
}

fn History.swap(edit self) {
  for i, set in copy @sets {
    if not set.is_held { continue }
    marked = seen_by(@stock, @sets, set.id, set.days)
    for place, (at, serial) in set.noted {
      offer = replacement(marked, set, place, @today) else continue
      @olga.send(swap_call(set.id, at, numbered(@stock, serial).id, offer.id))
      @sets[i].noted[place] = (at, offer.serial)
    }
  }
}

fn History.release(edit self) {
  i = @sets.find_where(it => it.is_held) else return
  @olga.send(Server.holds.release(@sets[i].id, Seen.of(terms_of(@stock, @sets[i]))))
  @sets[i].is_held = false
}

type Step =
  | rate
  | withdraw
  | service
  | retire
  | restock
  | correct
  | save
  | edit_set
  | accept
  | hold
  | swap
  | release
  | restart

const steps: List<Step> = List.filled(8, Step.rate) + [:save, :hold, :swap] + Step.all

fn History.take_step(edit self, step: Step, draw: Draw, edit rng: random.Rng) {
  match step {
    :rate => @rate(draw, edit rng)
    :withdraw => @withdraw(draw)
    :service => @service(draw)
    :retire => @retire(draw)
    :restock => @restock(draw)
    :correct => @correct(draw)
    :save => @save(draw)
    :edit_set => @edit_set(draw)
    :accept => @accept()
    :hold => @hold()
    :swap => @swap()
    :release => @release()
    :restart => {
      kill()
      start([])
    }
  }
}

// Each kind of reader asks for a match around the drawn lens, on the drawn days.
fn History.expect_holds_in_the_way(self, draw: Draw) {
  favorite = @stock[draw.lens]
  readers: List<(TestClient, Holder)> = [
    (@olga, :you),
    (@admin, :named("olga")),
    (@otto, :someone_else),
  ]
  for (reader, holder) in readers {
    expect reader.send(Server.matching.propose(favorite.id, dates_of(draw.days))).obstacles()
      == met(@sets, "", draw.days, favorite.serial, holder, @today)
  }
}

test "the picks, their order and the changed picks agree with a plain model" (seed: u32)
    with scenarios {
  set_time_limit(5m)
  play(() => {
    move_clock(scenarios.day * 91)  // to 31 May, before anyone has signed in
    var rng = random.new(seed), history = History()
    for turn in 0..120 {
      // The first 80 turns come before June, and then a day passes every ten.
      history.today = max(0, turn / 10 - 7)
      if history.today > 0 and turn % 10 == 0 { move_clock(scenarios.day) }

      // It begins with ratings, since little can happen without them.
      draw = history.draw(edit rng)
      step = if turn < 12 { Step.rate } else { steps[rng.below(steps.size)] }
      history.take_step(step, draw, edit rng)

      History { olga, stock, sets, today, .. } = history
      expect_agreement(olga, stock, sets, rng.below(stock.size), today)
      history.expect_holds_in_the_way(draw)
    }

    for tested in history.stock { expect_retired_in_logbook(history.admin, tested) }
  })
}
