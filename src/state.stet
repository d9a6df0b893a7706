// What the server saves, and the rules that every change has to follow. Rows are held in memory,
// and each change is synced to a log on disk before the reply is sent.
import unicode
import server/members
import server/saved_state
import server/store
import ../share/lens { Details }
import ./roles { Role }

// A form shows the message that follows each `where`.
pub type UserName = Text
  where not it.is_blank() and it.char_count() <= 100, "Enter a name of up to 100 characters."

// One physical lens. A lens that's sold or lost goes out of stock, and keeps its history.
pub data Lens { details: Details, is_in_stock: Bool = true }

pub data LensIndexes { engraving: store.Index<(Text, Text)> }

pub LensIndexes is store.Indexes<Text, Lens> {
  fn add_keys(edit self, _id: Text, saved: Lens) { @engraving.add_unique(engraving(saved.details)) }
}

// What tells a lens from every other, however it was typed.
pub fn engraving(details: Details) -> (Text, Text) {
  (unicode.name_key(details.series), unicode.name_key(details.serial))
}

pub type State {
  // By user id. Show these to others, and not email addresses.
  pub names: store.Table<Text, UserName> = store.Table(),
  pub lenses: store.Table<Text, Lens, store.InMemory, LensIndexes> = store.Table(),  // by id
}

pub State is store.Tables

pub const database = saved_state.Database<State>.new()

// Users sign in with an email address that they've shown is theirs. Their session is in a cookie.
pub const store_options: saved_state.Options = saved_state.Options {
  members: members.Options {
    token_transport: :cookie,
    names: :confirmed_emails,
    top_role: Role.manager.rank(),  // so that a manager who leaves can be removed by another
  },
}

pub State is saved_state.Stored {
  keeps_members = true
  keeps_jobs = true
  staff_role = Role.manager.rank()  // The lowest rank for an export that takes `Staff`.

  // This runs after every change, and nothing is saved if a rule is broken. `proved require` also
  // has the prover show that no mutation breaks it, including any that's added later.
  fn rules(before: State, after: State, edit tx: saved_state.Tx) {
    State { names, lenses } = after
    is_manager = tx.role == Role.manager.rank()
    is_technician = tx.role == Role.technician.rank()

    only_own_name = names.all_changes(before.names, (member_id, _, _) => member_id == tx.user_id)
    tx.guard_rule("only a manager can set someone else's name", only_own_name or is_manager)

    stock_is_unchanged = lenses.all_changes(before.lenses, (_, _, _) => false)
    kept_stock = tx.keeps_rule(
      "only a technician or a manager can change the stock",
      is_technician or is_manager or stock_is_unchanged,
    )
    proved require kept_stock

    no_lens_is_erased = lenses.all_changes(before.lenses, (_, _, saved) => saved is not none)
    kept_lenses = tx.keeps_rule("no lens is ever erased", no_lens_is_erased)
    proved require kept_lenses
  }
}
