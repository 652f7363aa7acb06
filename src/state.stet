// The stored data, and the rules that every change to it has to follow.
import server/saved_state { Tx }
import server/store
import ./calendar { Period }
import ./names { Name }
import ./roles

pub type State { pub shutdowns: store.Table<Name, Period> = store.Table() }
pub State is store.Tables

pub const database = saved_state.Database<State>.new()

pub State is saved_state.Stored {
  keeps_members = true

  fn rules(before: State, after: State, edit tx: Tx) {
    // A new table won't compile until it's listed here.
    State { shutdowns } = after

    is_engineer = tx.role >= roles.engineer_rank
    same_calendar = shutdowns.all_changes(before.shutdowns, (_, _, _) => false)
    tx.guard_rule("only an engineer changes the calendar", is_engineer or same_calendar)

    are_apart = shutdowns.all_changes(before.shutdowns, (name, _, changed) => {
      period = changed else return true
      shutdowns.all().to_list().all(((other, dates)) => other == name or not dates.overlaps(period))
    })

    tx.guard_rule("shutdowns don't overlap", are_apart, message: "That overlaps another shutdown.")

    has_room = shutdowns.size() <= 1_000
    tx.guard_rule("at most 1,000 shutdowns", has_room, message: "There are too many shutdowns.")
  }
}
