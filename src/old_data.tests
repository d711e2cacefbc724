// Makes data for a test to start on. It may have what only an earlier version could save: twins,
// several spellings of one key, or a word that's now on the rude list.
import server/rules
import server/saved_state
import server/store
import ./codes { as_code, Code }
import ./keys { RequestKey }

// The same table as in state.stet, without today's rules about what may be added to it.
type EarlierState { issued: store.Table<RequestKey, Code> = store.Table() }

EarlierState is store.Tables

EarlierState is saved_state.Stored {
  fn rules(_before: EarlierState, _after: EarlierState, edit _tx: saved_state.Tx) {}
}

const earlier_database = saved_state.Database<EarlierState>.new()

// Saves each key with its code, in this order, in the folder "data".
pub fn save(rows: [(Str, Str)]) {
  with saved_state.Store = earlier_database.open_in("data") {
    for (key, code) in rows {
      earlier_database.change(rules.no_caller(), (state, _) => {
        state.issued.put(RequestKey(key), as_code(code))
      })
    }
  }
}
