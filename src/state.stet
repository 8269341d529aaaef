// The stored data, and the rules that it follows. Rows are kept in memory, and each change is
// synced to a log on disk before its response is sent.
import server/private_rows { Private }
import server/saved_state { Tx }
import server/store

// The role of the agency's admin in server/members. Everyone else has 0.
pub const admin_role = 1

pub type Name = Text
  where not it.is_blank() and it.char_count() <= 200, "must have 1 to 200 characters"

pub data Client { name: Name }

// A private row's owner is its client's id. Only access.stet can look inside one.
pub type State { pub clients: store.Table<Text, Private<Client>> = store.Table() }
pub State is store.Tables

pub const database = saved_state.Database<State>.new()

pub State is saved_state.Stored {
  keeps_members = true

  // This runs after every change, whichever route made it. If a rule is broken, nothing is saved.
  fn rules(before: State, after: State, edit tx: Tx) {
    State { clients } = after  // A new table won't compile until it's listed here.

    added_by_admin = clients.all_changes(before.clients, (id, _, _) => {
      before.clients.has(id) or tx.role >= admin_role
    })

    tx.guard_rule("only the admin adds a client", added_by_admin)
  }
}
