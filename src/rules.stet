// The rules that every change has to follow, whichever mutation made it. A change that breaks one
// saves nothing, and the first that it breaks is reported. Each `proved require` also has
// `stet prove` show that no mutation ever does. That only works in `rules` itself, so the rules are
// all listed here by subject, and each subject's functions are in a file in rules/.
//
// The longer proofs go in two steps, which meet at a spec function such as `is_cut_short`. A call
// claims that it's true of the change that it makes, and a rule's function claims that any such
// change passes. Those claims don't narrow the rules.
part of state

pub State is saved_state.Stored {
  keeps_members = true
  keeps_jobs = true
  staff_role = Role.mechanic.rank()  // The lowest rank for an export that takes `Staff`.

  fn rules(before: State, after: State, edit tx: Tx) {
    // A new table won't compile until it's listed here.
    State {
      utc_offset,
      names,
      old_names,
      machines: _,
      requests: _,
      replacements,
      ledgers: _,
      estimates: _,
      notices,
      quotes,
      history,
    } = after

    books = private_rows.read_as(shop)
    is_staff = tx.role >= Role.mechanic.rank()
    is_owner = tx.role >= Role.owner.rank()

    // ## Requests (rules/requests.stet)

    kept_stages = tx.keeps_rule(
      "a request only moves through its stages in order",
      stages_are_in_order(before, after),
    )
    proved require kept_stages

    kept_reporters = tx.keeps_rule(
      "people report in their own name, and a worker can only withdraw",
      reports_are_own(before, after, tx.user_id, is_staff),
    )
    proved require kept_reporters

    // ## Estimates and verdicts (rules/estimates.stet)

    kept_dismissals = tx.keeps_rule(
      "only the owner closes a request that needs their approval",
      is_owner or dismissals_were_cleared(before, after, books, tx.now),
    )
    proved require kept_dismissals

    kept_verdicts = tx.keeps_rule(
      "only the owner approves, and only the estimate as it stands",
      verdicts_fit_estimates(before, after, books, is_owner),
    )
    proved require kept_verdicts

    kept_send_backs = tx.keeps_rule(
      "a send-back holds from when it's given until an approval",
      send_backs_hold(before, after, books),
    )
    proved require kept_send_backs

    kept_revisions = tx.keeps_rule(
      "only staff change an estimate, and never under a started repair",
      estimates_come_first(before, after, is_staff),
    )
    proved require kept_revisions

    // ## Finishing a repair (rules/finishing.stet)

    kept_finishes_billed = tx.keeps_rule(
      "a repair is finished with that day's bill for its work",
      finishes_are_billed(before, after, books, tx.now),
    )
    proved require kept_finishes_billed

    kept_overruns_noted = tx.keeps_rule(
      "a finish above both the estimate and the value leaves a notice of its figures",
      overruns_have_notices(before, after, books, tx.now),
    )
    proved require kept_overruns_noted

    kept_notices_fixed =
      tx.keeps_rule("a notice never changes", notices.all_old_rows(before.notices, _ => false))
    proved require kept_notices_fixed

    // ## Bills (rules/bills.stet)

    kept_bill_edits_to_owner = tx.keeps_rule(
      "only the owner changes a bill, or adds one by hand",
      is_owner or bills_come_from_repairs(before, after, books),
    )
    proved require kept_bill_edits_to_owner

    kept_no_bill_removed =
      tx.keeps_rule("a bill is never removed", bills_stay(before, after, books))
    proved require kept_no_bill_removed

    kept_corrections_recorded = tx.keeps_rule(
      "a change to a request's bill adds a line to that request's history",
      corrections_have_lines(before, after, books),
    )
    proved require kept_corrections_recorded

    // ## Machines, and retiring them (rules/machines.stet)

    kept_fleet = tx.keeps_rule(
      "only the owner changes a machine or its price",
      is_owner or fleet_is_unchanged(before, after, books),
    )
    proved require kept_fleet

    kept_retirements_final = tx.keeps_rule(
      "a machine is never removed, or changed once it's retired",
      retirements_are_final(before, after),
    )
    proved require kept_retirements_final

    kept_cut_short_billed = tx.keeps_rule(
      "a repair that's cut short is retired with that day's bill for its work",
      work_cut_short_is_billed(before, after, books, tx.now),
    )
    proved require kept_cut_short_billed

    kept_closures = tx.keeps_rule(
      "a request is retired only along with its own machine",
      closures_match_retirements(before, after),
    )
    proved require kept_closures

    // ## Starting a repair (rules/starting.stet)

    kept_starts_cleared = tx.keeps_rule(
      "a repair that outweighs the value starts only with approval",
      starts_were_cleared(before, after, books, tx.now),
    )
    proved require kept_starts_cleared

    kept_weighed_together = tx.keeps_rule(
      "repairs that start together are weighed together",
      starts_fit_together(before, after, books, tx.now),
    )
    proved require kept_weighed_together

    kept_counted = tx.keeps_rule(
      "a repair is counted from its start until it's billed or retired",
      started_repairs_stay_counted(before, after, books),
    )
    proved require kept_counted

    tx.guard_rule(
      "a ledger counts just the repairs that have begun",
      ledgers_match_requests(before, after, books),
    )

    // ## Quotes, orders and arrivals (rules/replacing.stet)

    kept_quotes_to_staff = tx.keeps_rule(
      "only staff change a quote",
      is_staff or quotes.all_changes(before.quotes, (_, _, _) => false),
    )
    proved require kept_quotes_to_staff

    kept_ordered_quotes = tx.keeps_rule(
      "a quote doesn't change as it's ordered, or afterward",
      quotes.all_changes(before.quotes, (id, _, _) => {
        not before.replacements.has(id) and not replacements.has(id)
      }),
    )
    proved require kept_ordered_quotes

    kept_orders_to_owner = tx.keeps_rule(
      "only the owner places an order or ends one",
      is_owner or replacements.all_changes(before.replacements, (_, _, _) => false),
    )
    proved require kept_orders_to_owner

    kept_one_replacement = tx.keeps_rule(
      "a machine has one replacement at most, once it's retired and has a quote",
      replacements_follow_retirements(before, after, tx.now),
    )
    proved require kept_one_replacement

    kept_arrivals = tx.keeps_rule(
      "a replacement arrives as a new machine, with no bills or requests",
      arrivals_are_new(before, after, books),
    )
    proved require kept_arrivals

    // ## History (rules/history.stet)

    kept_lines =
      tx.keeps_rule("history is only added to", history.all_old_rows(before.history, _ => false))
    proved require kept_lines

    kept_old_names = tx.keeps_rule(
      "the names on older lines are set aside just once",
      before.old_names.size() == 0 or old_names.all_changes(before.old_names, (_, _, _) => false),
    )
    proved require kept_old_names

    tx.guard_rule(
      "a new line has its author's name and role",
      lines_are_signed(before, after, books, tx.user_id, tx.role),
    )

    // ## Names (rules/names.stet)

    tx.guard_rule(
      "only staff can set someone else's name",
      is_staff or names.all_changes(before.names, (id, _, _) => id == tx.user_id),
    )

    tx.guard_rule(
      "a new or changed name is no other account's",
      new_names_are_free(before, after, tx.user_id, is_owner),
    )

    // ## The calendar

    kept_offset = tx.keeps_rule(
      "only the server sets the offset from UTC, within the range of time zones",
      utc_offset == before.utc_offset or (tx.user_id == "" and -12h <= utc_offset <= 14h),
    )
    proved require kept_offset
  }

  // A new release also tests this on the rows that it starts with.
  fn invariants(before: State, after: State, edit checks: saved_state.Checks) {
    // ## Retiring (rules/machines.stet)

    kept_closed = checks.keeps_rule(
      "a retired machine has no open requests",
      retired_machines_are_closed(before, after),
    )
    proved require kept_closed
  }
}
