// Has the store apply each rule to every change. A `proved require` has the prover show that no
// call or job can break the rule above it. That only works here, in State's own module.
part of state

pub State is saved_state.Stored {
  keeps_members = true
  keeps_jobs = true
  staff_role = Role.coordinator.rank()  // The lowest rank for an export that takes `Staff`.

  fn add_to_change(before: State, edit after: State, edit tx: saved_state.Tx) {
    every_change.finish(before, edit after, edit tx)
  }

  // These say who may change what. If one is broken, nothing is saved.
  fn rules(before: State, after: State, edit tx: saved_state.Tx) {
    // A new table won't compile until it's listed here, as a reminder to give it a rule.
    State {
      names: _,
      tools: _,
      areas: _,
      sightlines: _,
      leaders: _,
      shifts: _,
      last_check_outs: _,
      passes: _,
      last_pass_number: _,
      alarms: _,
      board_revision: _,
      own_revisions: _,
      log: _,
      log_bytes: _,
      log_dropped_through: _,
      tallies: _,
    } = after

    is_coordinator = tx.role >= Role.coordinator.rank()

    only_own_name = after.names.all_changes(before.names, (id, _, _) => id == tx.user_id)
    tx.guard_rule("only a coordinator sets someone else's name", only_own_name or is_coordinator)

    are_free = change_rules.gives_only_free_names(before, after)
    kept_names = tx.keeps_rule("nobody takes another listed person's name", are_free)
    proved require kept_names

    same_setup = change_rules.has_same_setup(before, after)
    kept_setup = tx.keeps_rule(
      "only a coordinator changes the tools or the leaders",
      same_setup or is_coordinator,
    )
    proved require kept_setup

    only_closes = change_rules.at_most_closes_areas(before, after, tx)
    kept_areas = tx.keeps_rule(
      "only a coordinator changes the areas, but a checked-in leader may close one",
      only_closes or is_coordinator,
    )
    proved require kept_areas

    only_own_shift = change_rules.touches_only_own_shift(before, after, tx)
    kept_shifts = tx.keeps_rule(
      "only a coordinator checks someone else in or out, or moves them",
      only_own_shift or is_coordinator,
    )
    proved require kept_shifts

    same_start = change_rules.keeps_shift_starts(before, after)
    kept_start = tx.keeps_rule("a shift's 12 hours don't restart", same_start)
    proved require kept_start

    only_own_pass = change_rules.touches_only_own_pass(before, after, tx)
    kept_passes =
      tx.keeps_rule("nobody meddles with someone else's pass", only_own_pass or is_coordinator)
    proved require kept_passes

    are_told = change_rules.tells_whoever_loses_cover(before, after)
    kept_told = tx.keeps_rule("whoever loses their cover is told to stop", are_told)
    proved require kept_told

    is_seen_off = change_rules.has_witness_for_ended_work(before, after, tx)
    kept_seen_off = tx.keeps_rule(
      "nobody who is working leaves the board unnoticed",
      is_seen_off or is_coordinator,
    )
    proved require kept_seen_off

    are_alerted = change_rules.alerts_whoever_loses_pass(before, after, tx)
    kept_alerted = tx.keeps_rule("whoever has their pass ended for them is told", are_alerted)
    proved require kept_alerted

    alarms_last = change_rules.keeps_alarms(before, after, tx)
    kept_alarms = tx.keeps_rule("nobody silences someone else's alarm", alarms_last)
    proved require kept_alarms

    stay_listed = change_rules.switches_nobody_who_must_stop(before, after)
    kept_listed = tx.keeps_rule("nobody under Tools down is switched", stay_listed)
    proved require kept_listed

    has_witness = change_rules.has_witness_for_tools_down(before, after, tx)
    kept_witness = tx.keeps_rule(
      "a volunteer can't say that another's tool is down",
      has_witness or is_coordinator,
    )
    proved require kept_witness

    in_order = change_rules.keeps_line_in_order(before, after)
    kept_order = tx.keeps_rule("nobody jumps the line", in_order)
    proved require kept_order

    only_makes_room = change_rules.only_makes_room_in_log(before, after)
    kept_log = tx.keeps_rule("the log only loses its oldest entries, to make room", only_makes_room)
    proved require kept_log

    // So `guard_consistency` never refuses a change either.
    if not tx.skips_proof {
      proved require if is_consistent(before) { is_consistent(after) }
    }
  }

  // These look at every open pass, of which there's at most one for each person on the site.
  fn invariants(_before: State, after: State, edit checks: saved_state.Checks) {
    kept_limits = checks.keeps_rule(
      "no leader watches more people than their limit",
      site_rules.are_within_limits(after),
    )
    proved require kept_limits

    kept_qualified = checks.keeps_rule(
      "a pass is only covered in an open area, by a qualified leader who is in sight",
      site_rules.are_watchers_qualified(after),
    )
    proved require kept_qualified

    kept_order = checks.keeps_rule(
      "passes are covered in the order requested",
      order_check.are_covered_in_order(after),
    )
    proved require kept_order

    site_rules.guard_consistency(after, edit checks)
  }
}
