// What the tests in this folder share.
import backtrack { StaleHandle, Store, Table }

// A failure of the caller's own.
pub data DeadEnd {}

// A value that can't be copied, so a test only compiles if its calls copy none.
pub unique type Ticket { pub seat: Int }

pub fn table_of<T: Owned + Copy>(edit store: Store<T>, pairs: [(Str, T)]) -> Table<T> {
  table = store.new_table()
  for (key, value) in pairs { store.put(table, key, value) }
  table
}

// A table's keys and values, in order, as in "a=1 b=2".
pub fn listing<T: Owned + Shown>(store: Store<T>, table: Table<T>) -> Text {
  pairs = store.keys(table).map(key => {
    value = store.lookup(table, key) else panic("{key} is listed but absent")
    "{key}={value}"
  })

  pairs.join(" ")
}

// Tries every call that takes a table, with this key and value where it needs them.
pub fn expect_refused<T: Owned + Copy>(edit store: Store<T>, table: Table<T>, key: Text, value: T) {
  var has_run = false
  expect not store.has_table(table)
  expect store.key_count(table) fails StaleHandle {}
  expect store.keys(table) fails StaleHandle {}
  expect store.lookup(table, key) fails StaleHandle {}
  expect store.put(table, key, value) fails StaleHandle {}
  expect store.update_key(table, key, (edit _value) => { has_run = true }) fails StaleHandle {}
  expect store.remove(table, key) fails StaleHandle {}
  expect store.clear(table) fails StaleHandle {}
  expect store.discard(table) fails StaleHandle {}
  expect not has_run
}
