// What managers do to other people's accounts, including each other's. Nobody can change their own,
// so a manager is always left.
//
// Nothing here sets a password or an address, since whoever can do that can sign in as anyone, and
// read what's private to them. People choose their own passwords, by a link that's mailed to them.
import calls { Seen }
import fields
import server/backend { After, Staff, Tx }
import server/members
import server/password_reset
import ./access
import ./account
import ./account { UserName }
import ./account_mail
import ./roles
import ./roles { Role }
import ./state { database, RatingKey, Retirement, State }

// If the role went to whoever joined first, a stranger could take over a new server. If no manager
// can sign in, a new ADMIN_EMAIL adds another, who can then disable the old ones.
pub fn add_first_manager() {
  members.add_admin_from_env_with(
    "ADMIN_EMAIL",
    "ADMIN_PASSWORD",
    database,
    Role.manager.rank(),
    (draft, manager) => { draft.state.names.insert(manager.id, "Manager") },
  )
}

pub data Person {
  key id: Text,
  name: Text,
  email: Text,
  role: Role,
  is_invited: Bool,
  is_disabled: Bool,
  may_change: Bool,
  retirable_count: Int,  // How many of their ratings a manager could retire now.
}

pub Person is fields.Fields  // so that the page can show it in a table

export query list(staff: Staff) -> List<Person> {
  db = database.state()
  database.members().list().items.map(member => Person {
    id: member.id,
    name: account.name_of(db, member.id),
    email: member.name,
    role: roles.with_rank(member.role),
    is_invited: member.invited,
    is_disabled: member.disabled,
    may_change: member.id != staff.id,
    retirable_count: if access.may_retire_ratings_of(member) {
      db.current_keys_of(member.id).size
    } else {
      0
    },
  })
}

// Adds a member, and mails them a link. Until they've used it, inviting them again sends a new one.
// Checking the mail settings needs a port, which a transaction can't use. So this returns `After`,
// and Invitation's `save` is the transaction.
export mutation invite(_: Staff, name: UserName, email: Text, role: Role) -> After<Invitation, ()> {
  account_mail.check_can_send()
  After(Invitation { name, email, role })
}

data Invitation { name: UserName, email: Text, role: Role }

Invitation is backend.Change {
  fn save(self, staff: Staff, edit db: State, edit tx: Tx) {
    member = password_reset.invite(edit tx, @email, members.as_staff(staff), database)
    members.set_role(edit tx, member.id, @role.rank(), members.as_staff(staff), database)
    db.names.put(member.id, @name)
  }
}

// Removes someone who hasn't accepted, which ends their link and frees their address.
export mutation withdraw(staff: Staff, edit db: State, edit tx: Tx, id: Text) {
  members.withdraw_invitation(edit tx, id, members.as_staff(staff), database)
  db.names.remove(id)
}

export mutation set_role(staff: Staff, edit _db: State, edit tx: Tx, id: Text, role: Role) {
  members.set_role(edit tx, id, role.rank(), members.as_staff(staff), database)
}

// For someone who has left. They're signed out and can't sign in, and their rows stay.
export mutation set_disabled(
  staff: Staff,
  edit _db: State,
  edit tx: Tx,
  id: Text,
  is_disabled: Bool,
) {
  if is_disabled {
    members.disable(edit tx, id, members.as_staff(staff), database)
  } else {
    members.enable(edit tx, id, members.as_staff(staff), database)
  }
}

// Stops all of a former technician's current ratings from counting, and keeps them for the logbook.
// `seen` is how many the manager was told that there are.
export mutation retire_ratings(_: Staff, edit db: State, edit tx: Tx, id: Text, seen: Seen<Int>) {
  // All of them go, and no other rating changes. `State.rules` has each one kept as it was.
  claim if succeeds {
    every key: RatingKey {
      db.ratings.row(key)
        == if (old db).is_current_of(key, id) { none } else { (old db).ratings.row(key) }
    }
  }

  claim if succeeds { seen.value == (old db).current_keys_of(id).size }
  claim identical(db.services, old db.services) and identical(db.lenses, old db.lenses)

  access.permit_retiring(tx, id)
  keys = db.current_keys_of(id)
  seen.check_unchanged(
    keys.size,
    message: "The number of their ratings has just changed. Look it over, and try again.",
  )
  for done, key in keys {
    invariant every other: RatingKey {
      db.ratings.row(other)
        == if keys[..done].has(other) { none } else { (old db).ratings.row(other) }
    }

    if not db.lenses.has(key.0) { panic("no lens is ever erased") }
    rating = db.ratings.get(key) else panic("each key comes once, and has a rating")
    retirement = Retirement { rating, manager_id: tx.user_id, retired_at: tx.now }
    db.retirements.put(key, (db.retirements.get(key) else []) + [retirement])
    db.ratings.remove(key)
  }
}
