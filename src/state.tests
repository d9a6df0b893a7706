// These tests break each rule in `State.rules` on purpose. The mutations never do, so nothing else
// would notice if a rule were weakened or removed.
import random
import ../share/held_lens { HeldLens }
import ./helpers/calendar { june }

fn cooke(serial: lens.Serial) -> Lens {
  Lens { details: Details { series: "Cooke", focal_length: 50, t_stop: 2, serial } }
}

fn rating(warmth: character.Score) -> Rating {
  Rating { scores: Scores { warmth, contrast: 5, softness: 5 }, note: "", rated_at: Moment.epoch() }
}

fn retirement_of(warmth: character.Score) -> Retirement {
  Retirement { rating: rating(warmth), manager_id: "max", retired_at: Moment.epoch() }
}

fn service_by(technician_id: Str) -> Service {
  Service { technician_id, note: "", serviced_at: Moment.epoch() }
}

fn set_of(owner: Str) -> Private<SavedSet> {
  Private(owner, SavedSet {
    name: "A film",
    note: "",
    camera: :super_35,
    favorite_id: "fifty",
    picks: [],
  })
}

fn hold_on(lens_id: Str, dates: Dates) -> Hold {
  Hold { id: "1", dates, lenses: [HeldLens { focal_length: 50, lens_id }] }
}

// There's one lens, which Tess rated before its one service, and twice after, since Max retired
// the first of those. Olga has a set, another that holds the lens, and a third that Max released.
fn sample_state() -> State {
  var sample = State {}
  sample.lenses.insert("fifty", cooke("A"))
  sample.services.insert(("fifty", 1), service_by("tess"))
  for period in 0..=1 { sample.ratings.insert(("fifty", period, "tess"), rating(5)) }
  sample.retirements.insert(("fifty", 1, "tess"), [retirement_of(2)])
  for id in ["1", "held", "released"] { sample.sets.insert(("olga", id), set_of("olga")) }
  sample.holds.insert(("olga", "held"), hold_on("fifty", june(10, 20)))
  sample.releases.insert(("olga", "released"), Moment.epoch())
  sample
}

fn is_allowed(user_id: Str, role: Role, make_edit: fn(edit State)) -> Bool {
  before = sample_state()
  var after = copy before, tx = saved_state.fake_tx(user_id, Moment.epoch(), role.rank())
  make_edit(edit after)
  saved_state.run_rules(before, after, edit tx)
  tx.broken_rule is none
}

test "only a manager can set someone else's name" {
  expect is_allowed("ann", :operator, db => db.names.put("ann", "Ann"))
  expect is_allowed("bo", :manager, db => db.names.put("ann", "Ann"))
  expect not is_allowed("bo", each(Role.operator, :technician), db => db.names.put("ann", "Ann"))
}

test "only a technician or a manager can change the stock" {
  id = each("fifty", "new")
  expect is_allowed("ann", each(Role.technician, :manager), db => db.lenses.put(id, cooke("B")))
  expect not is_allowed("ann", :operator, db => db.lenses.put(id, cooke("B")))
}

test "no lens is ever erased" {
  expect not is_allowed("ann", each(Role.technician, :manager), db => db.lenses.remove("fifty"))
}

test "the store itself refuses a second lens with the same series and serial number" {
  (serial, is_taken) = each(("A", true), ("a", true), ("B", false))
  expect sample_state().lenses.has_conflict("second", cooke(serial)) == is_taken
}

// What a browser draws as one space, and what it doesn't draw at all.
const gaps: List<Text> = [" ", "  ", "\t", "\n", "\u{a0}", " \u{202f}", " \u{200b} "]
const unseen: List<Text> = ["", "\u{200b}", "\u{ad}", "\u{200e}", "\u{feff}"]

fn retyped(name: Str, seed: u32) -> Text {
  var rng = random.new(seed), typed = ""
  for letter in " {name} ".chars {
    typed.add(unseen[rng.below(unseen.size)])
    if letter == ' ' { typed.add(gaps[rng.below(gaps.size)]) } else { typed.push_char(letter) }
  }

  typed
}

test "the store tells engravings apart by their words, and not by blanks or unseen marks" (
  seed: u32,
) {
  (series, serial) = (each("K35 II", "k35 ii", "K35 I", "K35II"), each("7 A", "7 B", "7A"))
  saved = Details { series: "K35 II", focal_length: 50, t_stop: 2, serial: "7 A" }
  var db = State {}
  db.lenses.insert("first", Lens { details: saved })
  typed = Details { ..saved, series: retyped(series, seed), serial: retyped(serial, seed) }
  expect db.lenses.has_conflict("second", Lens { details: typed })
    == (series.lower_ascii() == "k35 ii" and serial == "7 A")
}

test "only a technician can rate a lens, in their own name" {
  role = each(Role.operator, :technician, :manager)
  expect is_allowed("tom", role, db => db.ratings.put(("fifty", 1, "tom"), rating(9)))
    == (role is :technician)
  expect not is_allowed("tom", role, db => db.ratings.put(("fifty", 1, "tess"), rating(9)))
  expect not is_allowed("tom", role, db => db.ratings.remove(("fifty", 1, "tess")))
}

test "only a lens's current ratings can change" {
  period = each(0, 1, 2)
  expect is_allowed("tess", :technician, db => db.ratings.put(("fifty", period, "tess"), rating(9)))
    == (period == 1)
  expect not is_allowed("tess", :technician, db => db.ratings.remove(("fifty", 0, "tess")))
  expect not is_allowed("tess", :technician, db => db.ratings.put(("other", 0, "tess"), rating(9)))
}

type Mistake =
  | none_at_all
  | still_counts
  | not_kept
  | loses_earlier
  | altered
  | other_name
  | other_time
  | not_current

// Says whether the rules let Max retire a rating by someone who has that role.
fn may_retire(role: Role, author_role: Role, is_disabled: Bool, mistake: Mistake) -> Bool {
  var tx = saved_state.fake_tx("max", Moment.epoch(), role.rank())
  author = members.add_account(edit tx, "tom@example.com", members.no_password(), database)
  members.set_role(edit tx, author.id, author_role.rank(), members.allowed_by_app(), database)
  if is_disabled {
    members.disable(edit tx, author.id, members.allowed_by_app(), database)
  }

  key: RatingKey = ("fifty", if mistake is :not_current { 0 } else { 1 }, author.id)
  var before = sample_state()
  before.ratings.insert(key, rating(9))
  before.retirements.insert(key, [retirement_of(2)])
  var after = copy before
  if mistake is not :still_counts { after.ratings.remove(key) }
  retirement = Retirement {
    rating: rating(if mistake is :altered { 8 } else { 9 }),
    manager_id: if mistake is :other_name { "mia" } else { "max" },
    retired_at: Moment.epoch() + if mistake is :other_time { 1s } else { 0s },
  }

  var kept: List<Retirement> = [retirement_of(2), retirement]
  if mistake is :not_kept { _ = kept.pop() }
  if mistake is :loses_earlier { _ = kept.remove(0) }
  after.retirements.put(key, kept)
  saved_state.run_rules(before, after, edit tx)
  tx.broken_rule is none
}

test "only a manager can retire a rating, and never a working technician's" {
  role = each(Role.operator, :technician, :manager)
  (author_role, is_disabled) = (each(Role.operator, :technician, :manager), each(false, true))
  expect may_retire(role, author_role, is_disabled, :none_at_all)
    == (role is :manager and (is_disabled or author_role is not :technician))
}

test "a manager can only retire a current rating, and has to keep it as it was" {
  for mistake in Mistake.all {
    expect may_retire(:manager, :technician, true, mistake) == (mistake is :none_at_all)
  }
}

test "a rating that a manager retired is never changed or erased" {
  (user_id, role) = each(("max", Role.manager), ("tess", Role.technician))
  key: RatingKey = ("fifty", 1, "tess")
  expect not is_allowed(user_id, role, db => db.retirements.remove(key))
  expect not is_allowed(user_id, role, db => db.retirements.put(key, [retirement_of(3)]))
}

test "only a technician can record a service, and it's never changed or erased" {
  role = each(Role.operator, :technician, :manager)
  expect is_allowed("tom", role, db => db.services.put(("fifty", 2), service_by("tom")))
    == (role is :technician)
  expect not is_allowed("tom", role, db => db.services.put(("fifty", 2), service_by("tess")))
  expect not is_allowed("tom", role, db => db.services.put(("fifty", 1), service_by("tom")))
  expect not is_allowed("tess", role, db => db.services.remove(("fifty", 1)))
}

test "a service leaves its lens unrated" {
  expect not is_allowed("tom", :technician, db => db.services.put(("fifty", 3), service_by("tom")))
  expect not is_allowed("tom", :technician, db => {
    db.services.put(("fifty", 2), service_by("tom"))
    db.ratings.put(("fifty", 2, "tom"), rating(9))
  })
}

test "a start can tell if a rating is from a period that hasn't begun" {
  (period, lens_id) = (each(0, 1, 2), each("fifty", "never serviced"))
  var restored = sample_state()
  restored.ratings.put((lens_id, period, "tom"), rating(9))
  expect restored.has_only_begun_periods() == (period == 0 or (period == 1 and lens_id == "fifty"))
}

test "only its owner can change a set" {
  role = each(Role.operator, :manager)
  expect is_allowed("olga", role, db => db.sets.put(("olga", "2"), set_of("olga")))
  expect is_allowed("olga", role, db => db.sets.remove(("olga", "1")))
  expect not is_allowed("otto", role, db => db.sets.remove(("olga", "1")))
  expect not is_allowed("otto", role, db => db.sets.put(("olga", "1"), set_of("otto")))
  expect not is_allowed("otto", role, db => db.sets.put(("otto", "2"), set_of("olga")))
}

test "only its owner can change a hold, except that a manager can release it and tell them" {
  (user_id, role) = (each("olga", "otto"), each(Role.operator, :technician, :manager))
  key: SetKey = ("olga", "held")
  moved = hold_on("fifty", june(1, 2))
  is_owner = user_id == "olga"
  expect is_allowed(user_id, role, db => db.holds.put(key, moved)) == is_owner
  expect is_allowed(user_id, role, db => db.holds.put(("olga", "1"), moved)) == is_owner
  expect is_allowed(user_id, role, db => db.holds.remove(key)) == is_owner
  expect is_allowed(user_id, role, db => {
    db.holds.remove(key)
    db.releases.put(key, Moment.epoch())
  }) == (role is :manager)
}

test "a set only says that a manager released it if one did, until its owner clears that" {
  key: SetKey = ("olga", each("1", "held"))
  expect not is_allowed("max", :manager, db => db.releases.put(key, Moment.epoch()))
  expect not is_allowed("max", :manager, db => db.releases.remove(("olga", "released")))
  expect is_allowed("olga", :operator, db => db.releases.remove(("olga", "released")))
}

test "no lens is held by two sets on the same day" {
  lens_id = each("fifty", "other")
  (dates, overlaps) = each(
    (june(1, 9), false),
    (june(1, 10), true),
    (june(15, 15), true),
    (june(1, 30), true),
    (june(20, 25), true),
    (june(21, 25), false),
  )
  expect is_allowed("olga", :operator, db => db.holds.put(("olga", "1"), hold_on(lens_id, dates)))
    == not (overlaps and lens_id == "fifty")
}

test "a hold doesn't outlive its set" {
  expect not is_allowed("olga", :operator, db => db.sets.remove(("olga", "held")))
  expect not is_allowed(
    "olga",
    :operator,
    db => db.holds.put(("olga", "2"), hold_on("fifty", june(1, 2))),
  )
}
