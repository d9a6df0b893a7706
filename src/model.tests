// Compares the server with a plain model of NOTES.md, which shares none of its code. The model has
// no periods, counts in half points, and finds each place by comparing every pair of lenses.
import calls { Edit, Seen }
import random
import time
import server/scenarios { Reply, TestClient, kill, move_clock, start }
import ../share/character { Score, Scores }
import ../share/lens { Details, FocalLength }
import ../share/obstacle { Holder, Obstacle }
import ../share/shoot { Dates }
import ./holds { Flag, ShownHold, Terms }
import ./lenses
import ./main { play }
import ./matching { Slot }
import ./people
import ./sets { Plan }
import ./workshop { Findings }
import ./helpers/accounts { invited, joined, signed_in }
import ./helpers/bookings { refused_move, seen_picks, swap_call }
import ./helpers/calendar { june }
import ./helpers/stock { add_lens, retire_call }

// There are few of each, so that lenses often compete and often tie.
const lengths: List<FocalLength> = [25, 35, 50]
const first_lengths: List<FocalLength> = [25, 25, 25, 25, 25, 35, 50]
const score_choices: List<Score> = [4, 4, 5, 7]

data ModelLens {
  id: Text,
  serial: Text,
  length: FocalLength,
  is_in_stock: Bool = true,
  is_taken: Bool = false,  // Only `seen_by` sets this.
  services: Int = 0,
  ratings: Map<Int, Scores> = Map(),  // by technician
  retired: List<Scores> = [],         // Only those that a manager retired.
}

// `noted` has the serial number that its owner last saw at each of its focal lengths, or holds.
data ModelSet {
  id: Text,
  favorite: Int,
  noted: List<(FocalLength, Text?)>,
  days: List<time.Day>,  // Every day of its shoot, in June.
  is_held: Bool = false,
}

const shoots: List<List<time.Day>> = [[], [1, 2], [2], [2, 3, 4], [4, 5], [6]]

fn dates_of(days: [time.Day]) -> Dates? { june(try days.first(), try days.last()) }

// `today` is a day of June, or 0 before that.
fn have_passed(days: [time.Day], today: Int) -> Bool {
  not days.is_empty() and days.all(day => day < today)
}

// The stock, with the lenses marked that another set holds on one of those days.
fn seen_by(stock: [ModelLens], sets: [ModelSet], id: Str, days: [time.Day]) -> List<ModelLens> {
  rivals = sets.filter(it => it.is_held and it.id != id and it.days.any(day => days.has(day)))
  stock.map(it => ModelLens {
    ..it,
    is_taken: rivals.any(set => set.noted.any(noted => noted.1 == it.serial)),
  })
}

// The holds that a walk through those days meets on that lens. `holder` is who they're said to be
// by, until they're finished.
fn met(
  sets: [ModelSet],
  id: Str,
  days: [time.Day],
  serial: Text?,
  holder: Holder,
  today: Int,
) -> List<Obstacle> {
  var found = List<Obstacle>()
  for day in days {
    for set in sets {
      if not set.is_held or set.id == id or not set.days.has(day) { continue }
      hold = Obstacle {
        holder: if holder is :named(_) and have_passed(set.days, today) {
          :someone_else
        } else {
          holder
        },
        dates: dates_of(set.days) else panic("it has that day"),
      }

      if set.noted.any(it => it.1 == serial) and not found.has(hold) { found.push(hold) }
    }
  }

  found
}

fn expect_refusal(
  reply: Reply,
  stock: [ModelLens],
  sets: [ModelSet],
  set: ModelSet,
  days: [time.Day],
  today: Int,
) {
  lines = set.noted.filter_map(((_, serial)) => {
    holds = met(sets, set.id, days, serial, :you, today).map(it => {
      (first, last) = ("Jun {it.dates.first.day}, 2027", "Jun {it.dates.last.day}, 2027")
      if first == last { "by you on {first}" } else { "by you from {first} to {last}" }
    })

    if holds.is_empty() { return none }
    taken = numbered(stock, serial)
    "Cooke {taken.length.units / 10} mm #{taken.serial}, {holds.join(", and ")}."
  })

  expect reply.text_at("message") == refused_move(lines)
}

fn twice_the_middle(scores: [Int]) -> Int {
  var left = scores.sorted()
  while left.size > 2 { left = left[1..left.size - 1] }
  left[0] + left[left.size - 1]
}

fn ModelLens.halves(self) -> List<Int> {
  all = @ratings.values()
  if all.is_empty() { return [] }
  [
    twice_the_middle(all.map(it => Int(it.warmth))),
    twice_the_middle(all.map(it => Int(it.contrast))),
    twice_the_middle(all.map(it => Int(it.softness))),
  ]
}

fn ModelLens.is_rated(self) -> Bool { @ratings.size > 0 }
fn ModelLens.is_stocked(self, length: FocalLength) -> Bool { @is_in_stock and @length == length }
fn ModelLens.fills(self, length: FocalLength) -> Bool { @is_stocked(length) and not @is_taken }

// The lowest wins.
fn standing(stock: [ModelLens], favorite: ModelLens, index: Int) -> (Int, Int, Int, Int) {
  gaps = List.filled_by(3, i => (stock[index].halves()[i] - favorite.halves()[i]).abs())
  (gaps.max() else 0, gaps.sum(), -stock[index].ratings.size, index)
}

// The pick, and then up to three runners-up.
fn offers(stock: [ModelLens], favorite: ModelLens, length: FocalLength) -> List<ModelLens> {
  if not favorite.is_rated() or favorite.fills(length) { return [] }
  rivals =
    List.filled_by(stock.size, i => i).filter(i => stock[i].fills(length) and stock[i].is_rated())
  var found = List<ModelLens>()
  for place in 0..4 {
    for i in rivals {
      ahead = rivals.count(j => standing(stock, favorite, j) < standing(stock, favorite, i))
      if ahead == place { found.push(stock[i]) }
    }
  }

  found
}

fn pick(stock: [ModelLens], favorite: Int, length: FocalLength) -> ModelLens? {
  if stock[favorite].fills(length) { return stock[favorite] }
  offers(stock, stock[favorite], length).first()
}

// A set that's saved or edited asks for what was chosen, and for what its favorite then fills.
fn asked_for(chosen: [FocalLength], favorite: ModelLens) -> List<FocalLength> {
  lengths.filter(length => chosen.has(length) or favorite.fills(length))
}

fn expect_slots(slots: [Slot], stock: [ModelLens], favorite: ModelLens, wanted: [FocalLength]) {
  expect slots.map(slot => slot.focal_length) == wanted.filter(length => {
    favorite.is_rated() and not favorite.fills(length) and stock.any(it => it.is_stocked(length))
  })

  for slot in slots {
    var offered = copy slot.runners_up
    if slot.pick is some(best) { offered.insert(0, best) }
    expect offered.map(it => (copy it.id, it.rating_count))
      == offers(stock, favorite, slot.focal_length).map(it => (copy it.id, Int(it.ratings.size)))
    expect slot.unrated_count
      == stock.count(it => it.is_stocked(slot.focal_length) and not it.is_rated())
    expect slot.taken_count
      == stock.count(it => it.is_stocked(slot.focal_length) and it.is_rated() and it.is_taken)
  }
}

fn numbered(stock: [ModelLens], serial: Text?) -> ModelLens {
  stock.first_where(it => it.serial == serial) else panic("it's a lens")
}

fn flags(held: ModelLens, length: FocalLength) -> List<Flag> {
  Flag.all.filter(flag => match flag {
    :unrated => not held.is_rated()
    :out_of_stock => not held.is_in_stock
    :corrected => held.length != length
  })
}

fn replacement(stock: [ModelLens], set: ModelSet, place: Int, today: Int) -> ModelLens? {
  (length, serial) = set.noted[place]
  if have_passed(set.days, today) { return none }
  if flags(numbered(stock, serial), length).is_empty() or not stock[set.favorite].is_rated() {
    return none
  }

  pick(stock, set.favorite, length)
}

fn terms_of(stock: [ModelLens], set: ModelSet) -> Terms {
  ids = set.noted.map(((_, serial)) => stock.first_where(it => it.serial == serial)?.id)
  Terms { dates: dates_of(set.days), picks: seen_picks(set.noted.map(it => it.0), ids).value }
}

fn expect_hold(shown: ShownHold?, stock: [ModelLens], sets: [ModelSet], set: ModelSet, today: Int) {
  expect (shown is not none) == set.is_held
  hold = shown else return
  marked = seen_by(stock, sets, set.id, set.days)
  once_moved = seen_by(stock, sets, set.id, set.days.filter(day => day >= today))
  expect hold.terms == terms_of(stock, set)
  for i, (length, serial) in set.noted {
    (place, held) = (hold.places[i], numbered(stock, serial))
    expect place.lens.id == held.id and place.lens.flags == flags(held, length)
    (now, later) =
      (replacement(marked, set, i, today)?.id, replacement(once_moved, set, i, today)?.id)
    expect place.replacement?.id == now
    expect place.after_move?.id == if later == now { none } else { later }
  }
}

fn expect_agreement(
  owner: TestClient,
  stock: [ModelLens],
  sets: [ModelSet],
  favorite: Int,
  today: Int,
) {
  halves = owner.send(Server.lenses.list()).map(it => match it.character {
    some(look) => [look.warmth, look.contrast, look.softness].map(points => points.units / 5)
    none => []
  })

  expect halves == stock.map(it => it.halves())
  proposal = owner.send(Server.matching.propose(stock[favorite].id))
  expect_slots(proposal.slots, stock, stock[favorite], lengths)

  listed = owner.send(Server.sets.mine()).reversed()
  expect listed.map(it => it.id) == sets.map(it => it.id)
  for i, set in sets {
    expect listed[i].plan.focal_lengths == set.noted.map(it => it.0)
    marked = seen_by(stock, sets, set.id, set.days)
    expect listed[i].plan.dates == dates_of(set.days)
    expect_hold(listed[i].hold, stock, sets, set, today)
    expect_slots(listed[i].proposal.slots, marked, marked[set.favorite], set.noted.map(it => it.0))
    var changes = List<(FocalLength, Text?, Text?)>()
    for (length, was) in set.noted {
      now = pick(marked, set.favorite, length)?.serial
      if stock[set.favorite].is_rated() and not set.is_held and now != was {
        changes.push((length, was, now))
      }
    }

    expect listed[i].changes.map(
      it => (it.focal_length, it.was.map(d => Text(d.serial)), it.now.map(d => Text(d.serial)))
    ) == changes
    opened = owner.send(Server.sets.one(set.id))
    expect opened.changes == listed[i].changes
    expect opened.proposal.in_the_way
      == met(sets, set.id, set.days, stock[set.favorite].serial, :you, today)
  }
}

fn expect_retired_in_logbook(reader: TestClient, tested: ModelLens) {
  logbook = reader.send(Server.workshop.logbook(tested.id)) else panic("they may read it")
  logged = ([copy logbook.current] + logbook.retired)
    .flat_map(period => copy period.ratings)
    .filter(it => it.retirement is not none)
  expect logged.map(it => "{it.findings.scores}").sorted()
    == tested.retired.map(it => "{it}").sorted()
}

fn expect_answer(reply: Reply, is_refused: Bool) {
  expect reply.status() == if is_refused { 400 } else { 200 }
}

type Step =
  | rate
  | withdraw
  | service
  | retire
  | restock
  | correct
  | save
  | edit_set
  | accept
  | hold
  | swap
  | release
  | restart

const steps: List<Step> = List.filled(8, Step.rate) + [:save, :hold, :swap] + Step.all

test "the picks, their order and the changed picks agree with a plain model" (seed: u32)
    with scenarios {
  set_time_limit(5m)
  play(() => {
    move_clock(scenarios.day * 91)  // to 31 May, before anyone has signed in
    var rng = random.new(seed), stock = List<ModelLens>(), sets = List<ModelSet>()
    hired = ["tess", "tom", "tia", "ted"].map(name => invited(name, :technician))
    (team, olga, admin) = (hired.map(it => copy it.0), joined("olga"), signed_in("admin"))
    readers: List<(TestClient, Holder)> = [
      (copy olga, :you),
      (copy admin, :named("olga")),
      (joined("otto"), :someone_else),
    ]
    for number, length in first_lengths {
      serial = "L{number}"
      stock.push(ModelLens { id: add_lens(team[0], length, serial), serial, length })
    }

    // The first 80 turns come before June, and then a day passes every ten.
    for turn in 0..120 {
      today = max(0, turn / 10 - 7)
      if today > 0 and turn % 10 == 0 { move_clock(scenarios.day) }
      (index, who, length) = (rng.below(stock.size), rng.below(team.size), lengths[rng.below(3)])
      (id, period, tester) = (copy stock[index].id, stock[index].services, team[who])
      days = shoots[rng.below(shoots.size)]
      given = stock[index].ratings.get(who).map(scores => Findings { scores, note: "" })

      // It begins with ratings, since little can happen without them.
      match if turn < 12 { Step.rate } else { steps[rng.below(steps.size)] } {
        :rate => {
          drawn = List.filled_by(3, _ => score_choices[rng.below(score_choices.size)])
          scores = Scores { warmth: drawn[0], contrast: drawn[1], softness: drawn[2] }
          change = Edit<Findings?>.of(given, Findings { scores, note: "" })
          _ = tester.send(Server.workshop.rate(id, period, change))
          stock[index].ratings[who] = scores
        }
        :withdraw => if given is some(findings) {
          tester.send(Server.workshop.withdraw_rating(id, period, Seen.of(findings)))
          _ = stock[index].ratings.swap_remove(who)
        }
        :service => {
          tester.send(Server.workshop.mark_serviced(id, period, ""))
          stock[index].services += 1
          stock[index].ratings = Map()
        }
        :retire => {
          (tester_id, count) = (copy hired[who].1, stock.count(it => it.ratings.has(who)))
          admin.send(Server.people.set_role(tester_id, :operator))
          admin.send(retire_call(tester_id, count))
          admin.send(Server.people.set_role(tester_id, :technician))
          for edit tested in stock {
            if tested.ratings.swap_remove(who) is some(scores) { tested.retired.push(scores) }
          }
        }
        :restock => {
          stock[index].is_in_stock = not stock[index].is_in_stock
          tester.send(Server.lenses.set_in_stock(id, stock[index].is_in_stock))
        }
        :correct => {
          was = tester.send(Server.lenses.one(id)).details
          _ = tester.send(Server.lenses.correct(id, Edit.of(was, Details {
            ..was,
            focal_length: length,
          })))

          stock[index].length = length
        }
        :save => if stock[index].is_rated() {
          wanted = lengths.filter(it => it != length)
          marked = seen_by(stock, sets, "", days)
          picks = wanted.map(it => pick(marked, index, it)?.id)
          sets.push(ModelSet {
            id: olga.send(
              Server.sets.save(
                id,
                :super_35,
                seen_picks(wanted, picks),
                "A film",
                "",
                dates_of(days),
              )
            ),
            favorite: index,
            noted: asked_for(wanted, marked[index])
              .map(it => (it, pick(marked, index, it)?.serial)),
            days,
          })
        }
        :edit_set => if not sets.is_empty() {
          marked = seen_by(stock, sets, sets[index % sets.size].id, days)
          before = copy sets
          unfinished = before.filter(it => it.is_held and not have_passed(it.days, today))
          edit set = sets[index % sets.size]
          was = olga.send(Server.sets.one(set.id)).plan
          wanted: List<FocalLength> = if set.is_held {
            was.focal_lengths
          } else {
            lengths.filter(it => it != length)
          }

          typed = Plan { ..was, focal_lengths: wanted, dates: dates_of(days) }
          is_moved = set.is_held and days != set.days
          is_barred = is_moved
            and (days.is_empty()
              or have_passed(days, today)
              or unfinished.count(it => it.id != set.id) == 5)
          is_refused =
            is_barred or (is_moved and set.noted.any(it => numbered(marked, it.1).is_taken))
          reply = olga.post_call(Server.sets.update(set.id, Edit.of(was, typed)))
          expect_answer(reply, is_refused)
          if is_refused and not is_barred { expect_refusal(reply, stock, before, set, days, today) }
          if not is_refused { set.days = days }
          if not set.is_held {
            set.noted = asked_for(wanted, marked[set.favorite]).map(it => {
              set.noted.first_where(noted => noted.0 == it)
                else (it, pick(marked, set.favorite, it)?.serial)
            })
          }
        }
        :accept => for i, set in copy sets {
          if not stock[set.favorite].is_rated() or set.is_held { continue }
          marked = seen_by(stock, sets, set.id, set.days)
          seen = Seen.of(olga.send(Server.sets.one(set.id)).changes)
          olga.send(Server.sets.accept_changes(set.id, seen))
          sets[i].noted = set.noted.map(((at, _)) => (at, pick(marked, set.favorite, at)?.serial))
        }
        :hold => for i, set in copy sets {
          marked = seen_by(stock, sets, set.id, set.days)
          noted = asked_for(set.noted.map(it => it.0), marked[set.favorite])
            .map(at => (at, pick(marked, set.favorite, at)?.serial))
          held = ModelSet { ..set, noted, is_held: true }
          is_refused = set.is_held
            or set.days.is_empty()
            or not stock[set.favorite].is_rated()
            or noted.any(it => it.1 is none)
            or have_passed(set.days, today)
            or sets.count(it => it.is_held and not have_passed(it.days, today)) == 5
          expect_answer(
            olga.post_call(Server.holds.place(set.id, Seen.of(terms_of(stock, held)))),
            is_refused,
          )
          if not is_refused { sets[i] = held }
        }
        :swap => for i, set in copy sets {
          if not set.is_held { continue }
          marked = seen_by(stock, sets, set.id, set.days)
          for place, (at, serial) in set.noted {
            offer = replacement(marked, set, place, today) else continue
            olga.send(swap_call(set.id, at, numbered(stock, serial).id, offer.id))
            sets[i].noted[place] = (at, offer.serial)
          }
        }
        :release => if sets.find_where(it => it.is_held) is some(i) {
          olga.send(Server.holds.release(sets[i].id, Seen.of(terms_of(stock, sets[i]))))
          sets[i].is_held = false
        }
        :restart => {
          kill()
          start([])
        }
      }

      expect_agreement(olga, stock, sets, rng.below(stock.size), today)
      for (reader, holder) in readers {
        expect reader.send(Server.matching.propose(id, dates_of(days))).in_the_way
          == met(sets, "", days, stock[index].serial, holder, today)
      }
    }

    for tested in stock { expect_retired_in_logbook(admin, tested) }
  })
}
