// Keeps the log to a fixed size, so that it never takes the memory that a check-out needs.
import server/rules
import ./access { log_entry_bytes }
import ./state { database, LogKey, State }

// That's 300,000 ordinary entries. With the longest names, it takes half of a 256 MB server.
pub const full_bytes = 80_000_000

// This keeps a change small, and the next one drops the rest.
const most_dropped_at_once = 10_000

// Drops a batch of the oldest entries, for as long as that leaves at least `bytes`.
pub fn shrink_to(edit site: State, bytes: Int) {
  claim identical(site, State {
    ..old site,
    log: site.log,
    log_bytes: site.log_bytes,
    log_dropped_through: site.log_dropped_through,
  })

  claim every key: LogKey {
    identical(site.log.row(key), (old site).log.row(key))
      or (is_before_log(site, key) and site.log_bytes >= bytes)
  }

  var left = site.log_bytes, dropped_count = 0, first_kept: LogKey? = none
  for row in site.log.all() {
    size = row.read(stored => log_entry_bytes(stored))
    if left - size < bytes or dropped_count == most_dropped_at_once {
      first_kept = row.key()
      break
    }

    left -= size
    dropped_count += 1
  }

  if dropped_count == 0 { return }
  site.log_bytes = left
  start = first_kept else panic("the bytes that are left are in some entry")
  for ((at, _), _) in site.log.remove_range(:before(start)) {
    // A later entry may have gone already, if the clock has been set back.
    site.log_dropped_through = max(at, site.log_dropped_through else at)
  }
}

spec fn is_before_log(site: State, key: LogKey) -> Bool {
  every kept: LogKey { site.log.row(kept) is none or key < kept }
}

// A release that had no limit didn't count its log, and may have left many batches too much. Every
// change ends by dropping one, so this makes changes until nothing more goes.
pub fn fit_saved_log() {
  loop {
    entry_count = database.state().log.size()
    database.change(rules.no_caller(), (site, tx) => {
      tx.allow_when_full()
      if site.log_bytes > 0 { return }
      for row in site.log.all() {
        site.log_bytes += row.read(stored => log_entry_bytes(stored))
      }
    })

    if database.state().log.size() == entry_count { return }
  }
}
