import server/scenarios { start }
import ./account { signed_in }
import ./main { play_after }
import ./old_data { entry_about, save_old_log }
import ./site_log

// The times come in any order, as if the clock were being set back, and often tie.
data Addition { second: u8, detail_size: u8 }

test "the log keeps just the newest entries that fill it" (additions: List<Addition>, room: u8) {
  limit = 125 * (1 + Int(room % 12))
  var site = State {}, kept = List<(LogKey, Int)>(), dropped = List<Moment>()
  for id, addition in additions {
    key: LogKey = (Moment.epoch() + 1s * (addition.second % 8), id.zero_pad(6))
    stored = entry_about("Ann", "x".repeat(addition.detail_size))
    site.log_bytes += log_entry_bytes(stored)
    site.log.insert(key, stored)
    shrink_to(edit site, limit)

    kept = (kept + [(key, max(250, 103 + Int(addition.detail_size)))]).sorted()
    while kept[1..].sum(it => it.1) >= limit { dropped.push(kept.remove(0).0.0) }

    expect site.log.all().keys() == kept.map(it => copy it.0)
    expect (site.log_bytes, site.log_dropped_through) == (kept.sum(it => it.1), dropped.max())
  }
}

test "a log that an earlier release left too large is cut to 80 MB" with scenarios {
  set_time_limit(2m)
  play_after(
    () => save_old_log(List.filled(84, 1_000_000)),
    () => {
      start([])
      first_day = Server.site_log.for_day(Moment.epoch(), Moment.epoch() + 24h, :oldest)
      part = signed_in("admin").send(first_day)
      expect part.entries.map(entry => copy entry.person) == ["P4"] and part.newer_count == 79
    },
  )
}
