// What the server saves, and the rules that every change has to follow. Rows are held in memory,
// and each change is synced to a log on disk before the reply is sent.
import server/members
import server/private_rows { Private, read_as }
import server/saved_state { Tx }
import server/store
import ../share/bank { Choices }
import ../share/purchase { Purchase }
import ./consent
import ./model/expense { Expense }
import ./model/household { Household, Invitation, Person, Side }
import ./model/ledger { Repayment }
import ./model/mailbox
import ./model/private_purchase { PrivatePurchase }
import ./model/standing_rule { StandingRule }
import ./model/take_back { TakeBack }

// ## The tables

pub type State {
  pub people: store.Table<Text, Person> = store.Table(),  // by user id

  // By the sender's id.
  pub invitations: store.Table<Text, Invitation, store.InMemory, InvitationIndexes> = store.Table(),
  pub households: store.Table<Text, Household, store.InMemory, HouseholdIndexes> = store.Table(),

  // What hasn't been put forward, by its buyer and its id. The buyer owns the row.
  pub purchases: store.Table<(Text, Text), Private<PrivatePurchase>> = store.Table(),

  // How many identical rows of a bank's file someone has imported, by their id and the rows'
  // fingerprint. It outlasts the purchases that they became.
  pub imported: store.Table<(Text, Text), Size, store.InMemory, ImportIndexes> = store.Table(),
  pub import_choices: store.Table<Text, Choices> = store.Table(),  // by user id

  // What has been put forward, by its household and its id. The household owns the row.
  pub expenses: store.Table<(Text, Text), Private<Expense>> = store.Table(),

  // What was taken back while it counted, by the key that it had. The household owns the row.
  pub take_backs: store.Table<(Text, Text), Private<TakeBack>> = store.Table(),

  // By household and id.
  pub repayments: store.Table<(Text, Text), Repayment> = store.Table(),
  pub standing_rules: store.Table<(Text, Text), StandingRule, store.InMemory, RuleIndexes> =
    store.Table(),
}

pub State is store.Tables

pub data InvitationIndexes { email: store.Index<Text> }

pub InvitationIndexes is store.Indexes<Text, Invitation> {
  fn add_keys(edit self, _sender_id: Text, invitation: Invitation) {
    @email.add(mailbox.key(invitation.email))
  }
}

pub data HouseholdIndexes { partner: store.Index<Text> }

pub HouseholdIndexes is store.Indexes<Text, Household> {
  // The keys are unique, so the store refuses to put anyone in two households.
  fn add_keys(edit self, _id: Text, home: Household) {
    @partner.add_unique(home.first)
    @partner.add_unique(home.second)
  }
}

pub data ImportIndexes { user: store.Index<Text> }

pub ImportIndexes is store.Indexes<(Text, Text), Size> {
  fn add_keys(edit self, key: (Text, Text), times: Size) { @user.add_amount(key.0, times) }
}

pub data RuleIndexes { current: store.Index<(Text, Text)> }

pub RuleIndexes is store.Indexes<(Text, Text), StandingRule> {
  // A household has one rule at a time for each category.
  fn add_keys(edit self, key: (Text, Text), rule: StandingRule) {
    if rule.ended is none { @current.add_unique((key.0, rule.terms.category.name)) }
  }
}

pub fn State.is_paired(self, user_id: Str) -> Bool {
  @households.find(it => it.partner, user_id) is not none
}

// What's inside a row, whoever owns it. Only proofs can call this.
pub spec fn inside<T: Copy>(row: Private<T>?) -> T? { unwrapped(row) }

pub const database = saved_state.Database<State>.new()

// Users sign in with an email address that they've shown is theirs. Their session is in a cookie.
pub const store_options: saved_state.Options = saved_state.Options {
  members: members.Options { token_transport: :cookie, names: :confirmed_emails },
}

// ## The rules

pub State is saved_state.Stored {
  keeps_members = true
  keeps_jobs = true

  // A row with the wrong owner would be skipped, and so drop out of a list or a month's figure. A
  // new build also checks this of the rows that are already saved.
  fn invariants(before: State, after: State, edit checks: saved_state.Checks) {
    State { purchases, expenses, take_backs, .. } = after
    filed_by_owner = purchases.all_changes(before.purchases, (key, _, row) => is_filed(key, row))
      and expenses.all_changes(before.expenses, (key, _, row) => is_filed(key, row))
      and take_backs.all_changes(before.take_backs, (key, _, row) => is_filed(key, row))
    kept = checks.keeps_rule("a purchase is filed under its owner", filed_by_owner)
    proved require kept
  }

  // This runs after every change, and nothing is saved if a rule is broken. Only the first to be
  // broken is reported. The limits come last, so that a bug is never taken for a full list. Before
  // them, the order only decides which rule the log names, as state.tests expects.
  fn rules(before: State, after: State, edit tx: Tx) {
    // Beside each table is all that guards it. A new one won't compile until it's listed here.
    State {
      people: _,          // guard_people
      invitations: _,     // guard_invitations
      households: _,      // guard_households
      purchases: _,       // guard_purchases, guard_traces, guard_moves, guard_limits
      imported: _,        // guard_imports, guard_traces, guard_limits
      import_choices: _,  // guard_imports, guard_traces
      expenses: _,        // guard_expenses, guard_moves, guard_take_backs, guard_limits
      take_backs: _,      // guard_take_backs, guard_limits
      repayments: _,      // guard_repayments, guard_limits
      standing_rules: _,  // guard_standing_rules, guard_limits
    } = after

    guard_people(before, after, edit tx)
    guard_invitations(before, after, edit tx)
    guard_households(before, after, edit tx)
    guard_purchases(before, after, edit tx)
    guard_imports(before, after, edit tx)
    guard_traces(before, after, edit tx)
    guard_expenses(before, after, edit tx)
    guard_moves(before, after, edit tx)
    guard_take_backs(before, after, edit tx)
    guard_standing_rules(before, after, edit tx)
    guard_repayments(before, after, edit tx)
    guard_limits(before, after, edit tx)

    // In those functions, each `proved require` has `stet prove` show that no mutation can break
    // its rule. Those only reach the mutations if this function has such a line too.
    proved require true
  }
}

fn is_filed<T>(key: (Text, Text), row: Private<T>?) -> Bool { row is none or row?.owner == key.0 }

// ## Pairing

fn guard_people(before: State, after: State, edit tx: Tx) {
  var kept = tx.keeps_rule(
    "nobody sets someone else's name or address",
    after.people.all_changes(before.people, (id, _, _) => id == tx.user_id),
  )
  proved require kept

  // An invitation goes by this address, which a mailed code confirmed as its owner joined.
  kept = tx.keeps_rule(
    "a saved address never changes",
    after.people.all_changes(
      before.people,
      (_, was, now) => was is none or now?.email == was?.email,
    ),
  )
  proved require kept
}

// Whoever it's to may accept or decline it, and it may go once its sender has a partner.
fn guard_invitations(before: State, after: State, edit tx: Tx) {
  kept = tx.keeps_rule(
    "nobody invites or accepts in someone else's name",
    after.invitations.all_changes(before.invitations, (sender_id, was, now) => {
      if sender_id == tx.user_id and now?.accepted_by is none { return true }
      is_invited = before.is_invited(tx.user_id, was)
      if now is none { return is_invited or after.is_paired(sender_id) }
      is_invited and was is some(sent) and now == Invitation { ..sent, accepted_by: tx.user_id }
    }),
  )
  proved require kept
}

fn State.is_invited(self, user_id: Str, invitation: Invitation?) -> Bool {
  invitation is some(sent) and @people.get(user_id) is some(person) and sent.is_for(person)
}

fn guard_households(before: State, after: State, edit tx: Tx) {
  kept = tx.keeps_rule(
    "a household takes a yes from both partners",
    after.households.all_changes(before.households, (_, was, now) => {
      was is none
        and now is some(home)
        and home.first == tx.user_id
        and before.invitations.get(home.first) is some(invitation)
        and invitation.accepted_by == home.second
        and invitation.currency == home.currency
    }),
  )
  proved require kept
}

// ## What's private

fn guard_purchases(before: State, after: State, edit tx: Tx) {
  kept = tx.keeps_rule(
    "only its buyer changes a private purchase",
    after.purchases.all_old_rows(before.purchases, row => row.owner == tx.user_id)
      and after.purchases.all_new_values(
        before.purchases,
        row => row.owner,
        id => id == tx.user_id,
      ),
  )
  proved require kept
}

fn guard_imports(before: State, after: State, edit tx: Tx) {
  var kept = tx.keeps_rule(
    "what someone has imported is theirs, and is never forgotten",
    after.imported.all_changes(before.imported, (key, was, now) => {
      key.0 == tx.user_id and (was else 0) < (now else 0)
    }),
  )
  proved require kept

  kept = tx.keeps_rule(
    "nobody sets how someone else's files are read",
    after.import_choices.all_changes(before.import_choices, (id, _, _) => id == tx.user_id),
  )
  proved require kept
}

fn guard_traces(before: State, after: State, edit tx: Tx) {
  is_all_else_unchanged = after.people.all_changes(before.people, (_, _, _) => false)
    and after.invitations.all_changes(before.invitations, (_, _, _) => false)
    and after.households.all_changes(before.households, (_, _, _) => false)
    and after.repayments.all_changes(before.repayments, (_, _, _) => false)
    and after.standing_rules.all_changes(before.standing_rules, (_, _, _) => false)
  shares_nothing =
    is_all_else_unchanged and after.expenses.all_changes(before.expenses, (_, _, _) => false)

  // A purchase may be put forward or taken back, which `guard_moves` and `guard_take_backs` judge.
  only_moves = is_all_else_unchanged
    and after.expenses.all_changes(before.expenses, (_, was, now) => was is none or now is none)
  kept = tx.keeps_rule(
    "a private change leaves no trace elsewhere",
    after.purchases.all_changes(before.purchases, (_, _, _) => only_moves)
      and after.imported.all_changes(before.imported, (_, _, _) => shares_nothing)
      and after.import_choices.all_changes(before.import_choices, (_, _, _) => shares_nothing),
  )
  proved require kept
}

// ## What has been put forward

fn guard_expenses(before: State, after: State, edit tx: Tx) {
  var kept = tx.keeps_rule(
    "a split takes both partners",
    after.expenses.all_changes(before.expenses, (key, old_row, new_row) => {
      side = before.side_in(key.0, tx.user_id) else return false
      (was, now) = (unwrapped(old_row), unwrapped(new_row))
      consent.respects_buyer(side, was, now)
        and consent.offers_for_self(side, was, now)
        and consent.is_mutual(side, tx.now, was, now)
    }),
  )
  proved require kept

  kept = tx.keeps_rule(
    "a conversation says who did what",
    after.expenses.all_changes(before.expenses, (key, old_row, new_row) => {
      side = before.side_in(key.0, tx.user_id) else return false
      (was, now) = (unwrapped(old_row), unwrapped(new_row))
      consent.adds_own_step(side, tx.now, was, now) and consent.records_the_move(was, now)
    }),
  )
  proved require kept

  // Each move saves the whole row again. Any step but an offer answers one, so this bounds both.
  kept = tx.keeps_rule(
    "a conversation has at most 100 steps",
    after.expenses.all_changes(before.expenses, (_, _, new_row) => {
      saved = unwrapped(new_row) else return true
      saved.offer is none or saved.steps.size < 100
    }),
  )
  proved require kept

  kept = tx.keeps_rule(
    "no standing rule applies until both have signed",
    after.expenses.all_changes(before.expenses, (key, old_row, new_row) => {
      saved = unwrapped(new_row) else return true
      rule_id = saved.agreed?.rule_id else return true
      saved.agreed == unwrapped(old_row)?.agreed
        or (before.standing_rules.get((key.0, rule_id)) is some(rule)
          and consent.is_covered(saved, rule))
    }),
  )
  proved require kept
}

// ## Putting forward and taking back

fn guard_moves(before: State, after: State, edit tx: Tx) {
  only_goes_forward = after.expenses.all_changes(before.expenses, (_, was, _) => was is none)
    and after.purchases.all_changes(before.purchases, (_, _, now) => now is none)
  var kept = tx.keeps_rule(
    "a purchase is either private or put forward",
    after.expenses.all_changes(before.expenses, (key, old_row, new_row) => {
      if old_row is not none and new_row is not none { return true }
      after.purchase_count() == before.purchase_count() and match unwrapped(new_row) {
        some(added) => only_goes_forward and shares_as_many(before, after, added.purchase)
        none => takes_back_just(before, after, key, unwrapped(old_row)?.purchase)
      }
    }),
  )
  proved require kept

  // It's saved as taken back, stays so through edits, and goes forward unsettled.
  saves_only_taken_back = after.purchases.all_changes(before.purchases, (_, _, now) => {
    unwrapped(now)?.was_taken_back != false
  })

  kept = tx.keeps_rule(
    "no rule settles what was taken back",
    after.expenses.all_changes(before.expenses, (_, was, now) => {
      saved = unwrapped(now) else return saves_only_taken_back
      was is not none or saved.agreed is none or settles_only_fresh(before, after, saved.purchase)
    })
      and after.purchases.all_changes(before.purchases, (_, was, _) => {
        unwrapped(was)?.was_taken_back != true or saves_only_taken_back
      }),
  )
  proved require kept
}

// Whether the shared row at `key` is the only one to change, and just its like is made private.
fn takes_back_just(before: State, after: State, key: (Text, Text), purchase: Purchase?) -> Bool {
  after.expenses.all_changes(before.expenses, (changed, _, _) => changed == key)
    and after.purchases.all_changes(before.purchases, (_, was, now) => {
      was is none and unwrapped(now)?.purchase == purchase
    })
}

// A purchase gets a new id as it's put forward, and several may be alike, so the rules count them.
// This says whether as many like this one were shared as left the private lists. It reads the rows
// itself, since a proof can't follow a total through `unwrapped`.
fn shares_as_many(before: State, after: State, like: Purchase) -> Bool {
  left = after.purchases.total_change(before.purchases, row => {
    if row.read(read_as(row.owner))?.purchase == like { -1 } else { 0 }
  })

  shared = after.expenses.total_change(before.expenses, row => {
    if row.read(read_as(row.owner))?.purchase == like { 1 } else { 0 }
  })

  shared == left
}

// Whether each like this one that came to count can be one that had never been taken back.
fn settles_only_fresh(before: State, after: State, like: Purchase) -> Bool {
  fresh_left = after.purchases.total_change(before.purchases, row => {
    if row.read(read_as(row.owner)) is some(own)
        and own.purchase == like
        and not own.was_taken_back {
      -1
    } else {
      0
    }
  })

  settled = after.expenses.total_change(before.expenses, row => {
    if row.read(read_as(row.owner)) is some(it) and it.purchase == like and it.agreed is not none {
      1
    } else {
      0
    }
  })

  settled <= fresh_left
}

// What the rules ask of those counts, for a loop that puts purchases forward.
pub spec fn keeps_counts(before: State, after: State) -> Bool {
  after.purchase_count() == before.purchase_count()
    and every like: Purchase { shares_as_many(before, after, like) }
    and every like: Purchase { settles_only_fresh(before, after, like) }
}

fn guard_take_backs(before: State, after: State, edit tx: Tx) {
  kept = tx.keeps_rule(
    "taking back what counts leaves a lasting record",
    after.expenses.all_changes(before.expenses, (key, was, now) => {
      now is not none
        or unwrapped(was)?.agreed is none
        or consent.is_record_of(tx.now, unwrapped(was), unwrapped(after.take_backs.get(key)))
    })
      and after.take_backs.all_changes(before.take_backs, (key, was, _) => {
        was is none
          and unwrapped(before.expenses.get(key))?.agreed is not none
          and not after.expenses.has(key)
      }),
  )
  proved require kept
}

// ## Standing rules and repayments

fn guard_standing_rules(before: State, after: State, edit tx: Tx) {
  var kept = tx.keeps_rule(
    "nobody signs for their partner",
    after.standing_rules.all_changes(before.standing_rules, (key, was, now) => {
      before.side_in(key.0, tx.user_id) is some(side) and consent.signs_for_self(side, was, now)
    }),
  )
  proved require kept

  kept = tx.keeps_rule(
    "a standing rule says who ended it",
    after.standing_rules.all_changes(before.standing_rules, (key, was, now) => {
      before.side_in(key.0, tx.user_id) is some(side)
        and consent.ends_for_self(side, tx.now, was, now)
    }),
  )
  proved require kept
}

fn guard_repayments(before: State, after: State, edit tx: Tx) {
  kept = tx.keeps_rule(
    "a repayment counts on its receiver's word",
    after.repayments.all_changes(before.repayments, (key, was, now) => {
      before.side_in(key.0, tx.user_id) is some(side)
        and consent.respects_receiver(side, tx.now, was, now)
    }),
  )
  proved require kept
}

// ## Limits

// The limit for one owner in one table. If private purchases shared theirs with anything that a
// partner can add, a refusal would count them.
const max_rows = 20_000
const max_imported = 40_000

// An honest request can go over one of these, so each has a message and none is proved.
fn guard_limits(before: State, after: State, edit tx: Tx) {
  // One import can go over all of the first three, so their order decides which message it gets.
  imports_nothing = after.imported.all_changes(before.imported, (_, _, _) => false)
  tx.guard_rule(
    "what someone imports has a limit",
    imports_nothing or after.imported.sum_by(it => it.user, tx.user_id) <= max_imported,
    message: "Nothing was added, because nobody can import over 40,000 rows in all.",
  )

  tx.guard_rule(
    "an import has to fit in the private list",
    imports_nothing or after.purchases.count_under(tx.user_id) <= max_rows,
    message: "Nothing was added, because you'd have over 20,000 private purchases.",
  )

  // Taking a purchase back makes no new one, so it works even when the private list is full.
  tx.guard_rule(
    "a private list has a limit",
    after.purchase_count() <= before.purchase_count()
      or after.purchases.count_under(tx.user_id) <= max_rows,
    message: "Your private list is full. Delete a purchase, or put one forward.",
  )

  tx.guard_rule(
    "a household's rows have a limit",
    after.expenses.all_changes(before.expenses, (key, was, _) => {
      was is not none or after.expenses.count_under(key.0) <= max_rows
    })
      and after.repayments.all_changes(before.repayments, (key, was, _) => {
        was is not none or after.repayments.count_under(key.0) <= max_rows
      })
      and after.standing_rules.all_changes(before.standing_rules, (key, was, _) => {
        was is not none or after.standing_rules.count_under(key.0) <= max_rows
      }),
    message: "Your household has no room for any more of these.",
  )

  tx.guard_rule(
    "a household's records have a limit",
    after.take_backs.all_changes(before.take_backs, (key, _, _) => {
      after.take_backs.count_under(key.0) <= max_rows
    }),
    message: "Your household has no room for another record, so this can't be taken back.",
  )
}

// ## What several rules ask

fn State.side_in(self, household_id: Str, user_id: Str) -> Side? {
  @households.get(household_id)?.side_of(user_id)
}

fn State.purchase_count(self) -> Int { @purchases.size() + @expenses.size() }

// This reads anyone's row. The claim in main.stet keeps all but the rules from calling it.
fn unwrapped<T: Copy>(row: Private<T>?) -> T? {
  stored = try row
  stored.read(read_as(stored.owner))
}
