// Proves that the log makes no difference to what a volunteer or a leader can read. Nothing calls
// this code.
import server/backend { Now, User }
import ./account
import ./board
import ./shifts
import ./state { State }

type Outcome<T, E> = replied(T) | refused(E)

fn outcome<T, E>(query: fn() -> T fails E) -> Outcome<T, E> {
  :replied(query() catch refusal { return :refused(refusal) })
}

// These are all the queries that don't take `Staff`. Add any new one.
pub fn log_changes_no_reply(
  user: User,
  edit db: State,
  other: State,
  leader_id: Text,
  now: Now,
  pass_number: Int,
) -> ProofOnly<Bool> fails nothing {
  claim result

  shown = outcome(() => board.current(user, db))
  preview = outcome(() => shifts.preview_check_out(user, db, leader_id))
  choices = outcome(() => shifts.preview_areas(user, db, leader_id))
  offers = outcome(() => board.preview_switch(user, db, now, pass_number))
  me = outcome(() => account.me(user, db))

  db.log = copy other.log
  (db.log_bytes, db.log_dropped_through) = (other.log_bytes, other.log_dropped_through)
  shown_again = outcome(() => board.current(user, db))
  preview_again = outcome(() => shifts.preview_check_out(user, db, leader_id))
  choices_again = outcome(() => shifts.preview_areas(user, db, leader_id))
  offers_again = outcome(() => board.preview_switch(user, db, now, pass_number))
  me_again = outcome(() => account.me(user, db))

  proof_only(
    identical(shown, shown_again)
      and identical(preview, preview_again)
      and identical(choices, choices_again)
      and identical(offers, offers_again)
      and identical(me, me_again)
  )
}
