// What the server saves, and the rules that every change has to follow. Rows are held in memory,
// and each change is synced to a log on disk before the reply is sent.
import server/members
import server/private_rows { Private, read_as }
import server/saved_state
import server/store
import ../share/bank { Choices }
import ../share/purchase { Purchase }
import ./consent
import ./model/expense { Expense }
import ./model/household { Household, Invitation, Person, Side }
import ./model/ledger { Repayment }
import ./model/mailbox
import ./model/private_purchase { PrivatePurchase }
import ./model/standing_rule { StandingRule }
import ./model/take_back { TakeBack }

pub type State {
  pub people: store.Table<Text, Person> = store.Table(),  // by user id

  // By the sender's id.
  pub invitations: store.Table<Text, Invitation, store.InMemory, InvitationIndexes> = store.Table(),
  pub households: store.Table<Text, Household, store.InMemory, HouseholdIndexes> = store.Table(),

  // What hasn't been put forward, by its buyer and its id. The buyer owns the row.
  pub purchases: store.Table<(Text, Text), Private<PrivatePurchase>> = store.Table(),

  // How many identical rows of a bank's file someone has imported, by their id and the rows'
  // fingerprint. It outlasts the purchases that they became.
  pub imported: store.Table<(Text, Text), Size, store.InMemory, ImportIndexes> = store.Table(),
  pub import_choices: store.Table<Text, Choices> = store.Table(),  // by user id

  // What has been put forward, by its household and its id. The household owns the row.
  pub expenses: store.Table<(Text, Text), Private<Expense>> = store.Table(),

  // What was taken back while it counted, by the key that it had. The household owns the row.
  pub take_backs: store.Table<(Text, Text), Private<TakeBack>> = store.Table(),

  // By household and id.
  pub repayments: store.Table<(Text, Text), Repayment> = store.Table(),
  pub standing_rules: store.Table<(Text, Text), StandingRule, store.InMemory, RuleIndexes> =
    store.Table(),
}

pub State is store.Tables

pub data InvitationIndexes { email: store.Index<Text> }

pub InvitationIndexes is store.Indexes<Text, Invitation> {
  fn add_keys(edit self, _sender_id: Text, invitation: Invitation) {
    @email.add(mailbox.key(invitation.email))
  }
}

pub data HouseholdIndexes { partner: store.Index<Text> }

pub HouseholdIndexes is store.Indexes<Text, Household> {
  // The keys are unique, so the store refuses to put anyone in two households.
  fn add_keys(edit self, _id: Text, home: Household) {
    @partner.add_unique(home.first)
    @partner.add_unique(home.second)
  }
}

pub data ImportIndexes { user: store.Index<Text> }

pub ImportIndexes is store.Indexes<(Text, Text), Size> {
  fn add_keys(edit self, key: (Text, Text), times: Size) { @user.add_amount(key.0, times) }
}

pub data RuleIndexes { current: store.Index<(Text, Text)> }

pub RuleIndexes is store.Indexes<(Text, Text), StandingRule> {
  // A household has one rule at a time for each category.
  fn add_keys(edit self, key: (Text, Text), rule: StandingRule) {
    if rule.ended is none { @current.add_unique((key.0, rule.terms.category.name)) }
  }
}

pub fn State.is_paired(self, user_id: Str) -> Bool {
  @households.find(it => it.partner, user_id) is not none
}

// What's inside a row, whoever owns it. Only proofs can call this.
pub spec fn inside<T: Copy>(row: Private<T>?) -> T? { unwrapped(row) }

pub const database = saved_state.Database<State>.new()

// Users sign in with an email address that they've shown is theirs. Their session is in a cookie.
pub const store_options: saved_state.Options = saved_state.Options {
  members: members.Options { token_transport: :cookie, names: :confirmed_emails },
}

pub State is saved_state.Stored {
  keeps_members = true
  keeps_jobs = true

  // A row with the wrong owner would be skipped, and so drop out of a list or a month's figure. A
  // new build also checks this of the rows that are already saved.
  fn invariants(before: State, after: State, edit checks: saved_state.Checks) {
    State { purchases, expenses, take_backs, .. } = after
    filed_by_owner = purchases.all_changes(before.purchases, (key, _, row) => is_filed(key, row))
      and expenses.all_changes(before.expenses, (key, _, row) => is_filed(key, row))
      and take_backs.all_changes(before.take_backs, (key, _, row) => is_filed(key, row))
    kept_filing = checks.keeps_rule("a purchase is filed under its owner", filed_by_owner)
    proved require kept_filing
  }

  // This runs after every change, and nothing is saved if a rule is broken. Each `proved require`
  // has `stet prove` show that no mutation can break that rule.
  fn rules(before: State, after: State, edit tx: saved_state.Tx) {
    State {
      people,
      invitations,
      households,
      purchases,
      imported,
      import_choices,
      expenses,
      take_backs,
      repayments,
      standing_rules,
    } = after

    own_profile = people.all_changes(before.people, (id, _, _) => id == tx.user_id)
    kept_profile = tx.keeps_rule("nobody sets someone else's name or address", own_profile)
    proved require kept_profile

    // An invitation goes by this address, which a mailed code confirmed as its owner joined.
    same_address = people.all_changes(before.people, (_, was, now) => {
      was is none or now?.email == was?.email
    })

    kept_address = tx.keeps_rule("a saved address never changes", same_address)
    proved require kept_address

    // Whoever it's to may accept or decline it, and it may go once its sender has a partner.
    own_invitations = invitations.all_changes(before.invitations, (sender_id, was, now) => {
      if sender_id == tx.user_id and now?.accepted_by is none { return true }
      is_invited = before.is_invited(tx.user_id, was)
      if now is none { return is_invited or after.is_paired(sender_id) }
      is_invited and was is some(sent) and now == Invitation { ..sent, accepted_by: tx.user_id }
    })

    kept_invitations =
      tx.keeps_rule("nobody invites or accepts in someone else's name", own_invitations)
    proved require kept_invitations

    by_consent = households.all_changes(before.households, (_, was, now) => {
      was is none
        and now is some(home)
        and home.first == tx.user_id
        and before.invitations.get(home.first) is some(invitation)
        and invitation.accepted_by == home.second
        and invitation.currency == home.currency
    })

    kept_consent = tx.keeps_rule("a household takes a yes from both partners", by_consent)
    proved require kept_consent

    own_purchases = purchases.all_old_rows(before.purchases, row => row.owner == tx.user_id)
      and purchases.all_new_values(before.purchases, row => row.owner, id => id == tx.user_id)
    kept_own_purchases = tx.keeps_rule("only its buyer changes a private purchase", own_purchases)
    proved require kept_own_purchases

    never_forgets = imported.all_changes(before.imported, (key, was, now) => {
      key.0 == tx.user_id and (was else 0) < (now else 0)
    })

    kept_imports =
      tx.keeps_rule("what someone has imported is theirs, and is never forgotten", never_forgets)
    proved require kept_imports

    own_choices = import_choices.all_changes(before.import_choices, (id, _, _) => id == tx.user_id)
    kept_choices = tx.keeps_rule("nobody sets how someone else's files are read", own_choices)
    proved require kept_choices

    is_all_else_unchanged = people.all_changes(before.people, (_, _, _) => false)
      and invitations.all_changes(before.invitations, (_, _, _) => false)
      and households.all_changes(before.households, (_, _, _) => false)
      and repayments.all_changes(before.repayments, (_, _, _) => false)
      and standing_rules.all_changes(before.standing_rules, (_, _, _) => false)

    // A purchase may be put forward or taken back, which `moves_whole` and `true_records` judge.
    only_moves = expenses.all_changes(before.expenses, (_, was, now) => was is none or now is none)
    moves_none = expenses.all_changes(before.expenses, (_, _, _) => false)
    leaves_no_trace = purchases.all_changes(
      before.purchases,
      (_, _, _) => is_all_else_unchanged and only_moves,
    )
      and imported.all_changes(before.imported, (_, _, _) => is_all_else_unchanged and moves_none)
      and import_choices.all_changes(
        before.import_choices,
        (_, _, _) => is_all_else_unchanged and moves_none,
      )

    kept_no_trace = tx.keeps_rule("a private change leaves no trace elsewhere", leaves_no_trace)
    proved require kept_no_trace

    fair_expenses = expenses.all_changes(before.expenses, (key, old_row, new_row) => {
      side = before.side_in(key.0, tx.user_id) else return false
      (was, now) = (unwrapped(old_row), unwrapped(new_row))
      consent.respects_buyer(side, was, now)
        and consent.offers_for_self(side, was, now)
        and consent.is_mutual(side, tx.now, was, now)
    })

    kept_expenses = tx.keeps_rule("a split takes both partners", fair_expenses)
    proved require kept_expenses

    true_steps = expenses.all_changes(before.expenses, (key, old_row, new_row) => {
      side = before.side_in(key.0, tx.user_id) else return false
      (was, now) = (unwrapped(old_row), unwrapped(new_row))
      consent.adds_own_step(side, tx.now, was, now) and consent.records_the_move(was, now)
    })

    kept_steps = tx.keeps_rule("a conversation says who did what", true_steps)
    proved require kept_steps

    // Each move saves the whole row again. Any step but an offer answers one, so this bounds both.
    has_an_end = expenses.all_changes(before.expenses, (_, _, new_row) => {
      saved = unwrapped(new_row) else return true
      saved.offer is none or saved.steps.size < 100
    })

    kept_end = tx.keeps_rule("a conversation has at most 100 steps", has_an_end)
    proved require kept_end

    only_goes_forward = expenses.all_changes(before.expenses, (_, was, _) => was is none)
      and purchases.all_changes(before.purchases, (_, _, now) => now is none)
    moves_whole = expenses.all_changes(before.expenses, (key, old_row, new_row) => {
      if old_row is not none and new_row is not none { return true }
      after.purchase_count() == before.purchase_count() and match unwrapped(new_row) {
        some(added) => only_goes_forward and shares_as_many(before, after, added.purchase)
        none => takes_back_just(before, after, key, unwrapped(old_row)?.purchase)
      }
    })

    kept_moves = tx.keeps_rule("a purchase is either private or put forward", moves_whole)
    proved require kept_moves

    // It's marked as it's taken back, keeps the mark through edits, and goes forward unsettled.
    marks_all = purchases.all_changes(before.purchases, (_, _, now) => {
      unwrapped(now)?.was_taken_back != false
    })

    needs_acceptance = expenses.all_changes(before.expenses, (_, was, now) => {
      saved = unwrapped(now) else return marks_all
      was is not none or saved.agreed is none or settles_only_fresh(before, after, saved.purchase)
    })
      and purchases.all_changes(before.purchases, (_, was, _) => {
        unwrapped(was)?.was_taken_back != true or marks_all
      })

    kept_acceptance = tx.keeps_rule("no rule settles what was taken back", needs_acceptance)
    proved require kept_acceptance

    true_records = expenses.all_changes(before.expenses, (key, was, now) => {
      now is not none
        or unwrapped(was)?.agreed is none
        or consent.is_record_of(tx.now, unwrapped(was), unwrapped(take_backs.get(key)))
    })
      and take_backs.all_changes(before.take_backs, (key, was, _) => {
        was is none
          and unwrapped(before.expenses.get(key))?.agreed is not none
          and not expenses.has(key)
      })

    kept_records = tx.keeps_rule("taking back what counts leaves a lasting record", true_records)
    proved require kept_records

    own_signatures = standing_rules.all_changes(before.standing_rules, (key, was, now) => {
      before.side_in(key.0, tx.user_id) is some(side) and consent.signs_for_self(side, was, now)
    })

    kept_signatures = tx.keeps_rule("nobody signs for their partner", own_signatures)
    proved require kept_signatures

    own_endings = standing_rules.all_changes(before.standing_rules, (key, was, now) => {
      before.side_in(key.0, tx.user_id) is some(side)
        and consent.ends_for_self(side, tx.now, was, now)
    })

    kept_endings = tx.keeps_rule("a standing rule says who ended it", own_endings)
    proved require kept_endings

    both_signed = expenses.all_changes(before.expenses, (key, old_row, new_row) => {
      saved = unwrapped(new_row) else return true
      rule_id = saved.agreed?.rule_id else return true
      saved.agreed == unwrapped(old_row)?.agreed
        or (before.standing_rules.get((key.0, rule_id)) is some(rule)
          and consent.is_covered(saved, rule))
    })

    kept_both_signed = tx.keeps_rule("no standing rule applies until both have signed", both_signed)
    proved require kept_both_signed

    fair_repayments = repayments.all_changes(before.repayments, (key, was, now) => {
      before.side_in(key.0, tx.user_id) is some(side)
        and consent.respects_receiver(side, tx.now, was, now)
    })

    kept_repayments = tx.keeps_rule("a repayment counts on its receiver's word", fair_repayments)
    proved require kept_repayments

    imports_nothing = imported.all_changes(before.imported, (_, _, _) => false)
    tx.guard_rule(
      "what someone imports has a limit",
      imports_nothing or imported.sum_by(it => it.user, tx.user_id) <= max_imported,
      message: "Nothing was added, because nobody can import over 40,000 rows in all.",
    )

    tx.guard_rule(
      "an import has to fit in the private list",
      imports_nothing or purchases.count_under(tx.user_id) <= max_rows,
      message: "Nothing was added, because you'd have over 20,000 private purchases.",
    )

    // Taking a purchase back makes no new one, so it works even when the private list is full.
    tx.guard_rule(
      "a private list has a limit",
      after.purchase_count() <= before.purchase_count()
        or purchases.count_under(tx.user_id) <= max_rows,
      message: "Your private list is full. Delete a purchase, or put one forward.",
    )

    household_has_room = expenses.all_changes(before.expenses, (key, was, _) => {
      was is not none or expenses.count_under(key.0) <= max_rows
    })
      and repayments.all_changes(before.repayments, (key, was, _) => {
        was is not none or repayments.count_under(key.0) <= max_rows
      })
      and standing_rules.all_changes(before.standing_rules, (key, was, _) => {
        was is not none or standing_rules.count_under(key.0) <= max_rows
      })

    tx.guard_rule(
      "a household's rows have a limit",
      household_has_room,
      message: "Your household has no room for any more of these.",
    )

    tx.guard_rule(
      "a household's records have a limit",
      take_backs.all_changes(before.take_backs, (key, _, _) => {
        take_backs.count_under(key.0) <= max_rows
      }),
      message: "Your household has no room for another record, so this can't be taken back.",
    )
  }
}

// The limit for one owner in one table. If private purchases shared theirs with anything that a
// partner can add, a refusal would count them.
const max_rows = 20_000
const max_imported = 40_000

fn is_filed<T>(key: (Text, Text), row: Private<T>?) -> Bool { row is none or row?.owner == key.0 }

fn State.is_invited(self, user_id: Str, invitation: Invitation?) -> Bool {
  invitation is some(sent) and @people.get(user_id) is some(person) and sent.is_for(person)
}

fn State.side_in(self, household_id: Str, user_id: Str) -> Side? {
  @households.get(household_id)?.side_of(user_id)
}

// Whether the shared row at `key` is the only one to change, and just its like is made private.
fn takes_back_just(before: State, after: State, key: (Text, Text), purchase: Purchase?) -> Bool {
  after.expenses.all_changes(before.expenses, (changed, _, _) => changed == key)
    and after.purchases.all_changes(before.purchases, (_, was, now) => {
      was is none and unwrapped(now)?.purchase == purchase
    })
}

// A purchase gets a new id as it's put forward, and several may be alike, so the rules count them.
// This says whether as many like this one were shared as left the private lists. It reads the rows
// itself, since a proof can't follow a total through `unwrapped`.
fn shares_as_many(before: State, after: State, like: Purchase) -> Bool {
  left = after.purchases.total_change(before.purchases, row => {
    if row.read(read_as(row.owner))?.purchase == like { -1 } else { 0 }
  })

  shared = after.expenses.total_change(before.expenses, row => {
    if row.read(read_as(row.owner))?.purchase == like { 1 } else { 0 }
  })

  shared == left
}

// Whether each like this one that came to count can be one that had never been taken back.
fn settles_only_fresh(before: State, after: State, like: Purchase) -> Bool {
  fresh_left = after.purchases.total_change(before.purchases, row => {
    if row.read(read_as(row.owner)) is some(own)
        and own.purchase == like
        and not own.was_taken_back {
      -1
    } else {
      0
    }
  })

  settled = after.expenses.total_change(before.expenses, row => {
    if row.read(read_as(row.owner)) is some(it) and it.purchase == like and it.agreed is not none {
      1
    } else {
      0
    }
  })

  settled <= fresh_left
}

// What the rules ask of those counts, for a loop that puts purchases forward.
pub spec fn keeps_counts(before: State, after: State) -> Bool {
  after.purchase_count() == before.purchase_count()
    and every like: Purchase { shares_as_many(before, after, like) }
    and every like: Purchase { settles_only_fresh(before, after, like) }
}

fn State.purchase_count(self) -> Int { @purchases.size() + @expenses.size() }

// This reads anyone's row. The claim in main.stet keeps all but the rules from calling it.
fn unwrapped<T: Copy>(row: Private<T>?) -> T? {
  stored = try row
  stored.read(read_as(stored.owner))
}
