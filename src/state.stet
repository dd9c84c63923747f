// What the server saves, and the rules that it follows. Rows are held in memory, and each change is
// synced to a log on disk before the reply is sent.
import json { Json }
import time { Date }
import server/members
import server/private_rows { Private }
import server/saved_state
import server/store
import ../share/apartment { Apartment, ApartmentNumber, Windows }
import ../share/clock
import ../share/clock { Minute }
import ../share/descent { Descent, Outcome }
import ../share/private_hours { PrivateHours }
import ../share/tower { Floor, Tower }
import ./privacy
import ./proved_rules { has_one_cradle, is_filed }
import ./roles { Role }
import ./rules

// A form shows the message that follows each `where`.
pub type UserName = Text
  where not it.is_blank() and it.char_count() <= 100, "Enter a name of up to 100 characters."

pub data ApartmentIndexes { number: store.Index<Text> }

pub ApartmentIndexes is store.Indexes<Text, Apartment> {
  fn add_keys(edit self, _id: Text, home: Apartment) {
    @number.add_unique(apartment.number_key(home.number))
  }
}

pub data ResidentIndexes { apartment: store.Index<Text> }

pub ResidentIndexes is store.Indexes<Text, Text> {
  fn add_keys(edit self, _person_id: Text, apartment_id: Text) { @apartment.add(apartment_id) }
}

// `closed_at` is the minute when it stopped being booked. The first release didn't save that.
pub data Ended { descent: Descent, outcome: Outcome, closed_at: Minute? = none }

// It has its own copy of the number, since the apartment may be renamed or removed.
pub data MoveOut { number: ApartmentNumber, at: Moment }

// The person who was moved out sees all of it.
pub MoveOut is Json

// The floor and strips that a home had before the first change that a resident hasn't dismissed.
// `at` and `id` are the latest change's, and the id tells apart two that have the same time.
pub data HomeEdit { floor: Floor, strips: Windows, at: Moment, id: Text }

// That resident sees all of it.
pub HomeEdit is Json

pub type State {
  // By user id. Show these to others, and not email addresses.
  pub names: store.Table<Text, UserName> = store.Table(),
  pub tower: Tower? = none,  // until a supervisor has described it
  pub apartments: store.Table<Text, Apartment, store.InMemory, ApartmentIndexes> = store.Table(),

  // By user id, the number that each newcomer gave, and the id of each resident's apartment.
  pub requests: store.Table<Text, ApartmentNumber> = store.Table(),
  pub residents: store.Table<Text, Text, store.InMemory, ResidentIndexes> = store.Table(),

  // By user id, each person's latest move out, until they dismiss it.
  pub move_outs: store.Table<Text, MoveOut> = store.Table(),

  // By user id, until they dismiss it or are moved out.
  pub home_edits: store.Table<Text, HomeEdit> = store.Table(),

  // By apartment id and user id. Each row's owner is that user.
  pub private_hours: store.Table<(Text, Text), Private<List<PrivateHours>>> = store.Table(),

  // By the name of their strip, until they're signed off or called off.
  pub booked: store.Table<Text, Descent> = store.Table(),

  // By the start of their last stage, and then by id.
  pub history: store.Table<(Int, Text), Ended> = store.Table(),
  pub last_cleaned: store.Table<Text, Date> = store.Table(),  // by the name of the strip
}

pub State is store.Tables

pub const database = saved_state.Database<State>.new()

// Users sign in with an email address that they've shown is theirs. Their session is in a cookie.
pub const store_options: saved_state.Options = saved_state.Options {
  members: members.Options {
    token_transport: :cookie,
    names: :confirmed_emails,
    // So that an admin who leaves can be removed by another. Any admin can then demote or disable
    // the rest, so say that in your README.
    top_role: Role.admin.rank(),
  },
}

pub State is saved_state.Stored {
  keeps_members = true
  keeps_jobs = true
  staff_role = Role.supervisor.rank()  // The lowest rank for an export that takes `Staff`.

  // These run after every change, and if one is broken, nothing is saved. Each `proved require`
  // also has to be proved for every mutation, including any that's added later.
  fn rules(before: State, after: State, edit tx: saved_state.Tx) {
    now = clock.minute_of(tx.now)
    is_supervisor = tx.role >= Role.supervisor.rank()

    // This is proved from any saved rows at all, so an old clash can't make a call fail here.
    kept_privacy = tx.keeps_rule(
      "the cradle is never planned outside a home during its private hours",
      rules.keeps_privacy(before, after, now),
    )
    proved require kept_privacy

    if not tx.skips_proof {
      proved require privacy.adds_no_clash(before, after, now)
      proved require if privacy.is_kept(before, now) { privacy.is_kept(after, now) }
      proved require if has_one_cradle(before) { has_one_cradle(after) }
      proved require if is_filed(before) { is_filed(after) }
      proved require if is_filed(before) { proved_rules.books_only_free_times(before, after, now) }
      proved require if is_filed(before) { proved_rules.leaves_plans_workable(before, after, now) }
      proved require if is_filed(before) { proved_rules.records_each_ending(before, after, now) }
      proved require proved_rules.records_only_endings(before, after, now)
      proved require proved_rules.changes_homes_alone(before, after)
    }

    tx.guard_rule(
      "only a supervisor changes someone else's name or request",
      is_supervisor or rules.changes_only_own_details(before, after, tx.user_id),
    )

    kept_plans = tx.keeps_rule(
      "only a supervisor changes the plans",
      is_supervisor or rules.leaves_plans_alone(before, after),
    )
    proved require kept_plans

    kept_own_hours = tx.keeps_rule(
      "only you can change your hours, until you move out",
      rules.changes_only_own_hours(before, after, tx.user_id),
    )
    proved require kept_own_hours

    told_of_move_outs = tx.keeps_rule(
      "whoever is moved out is told",
      rules.tells_of_each_move_out(before, after, tx.now),
    )
    proved require told_of_move_outs

    kept_move_out_notices = tx.keeps_rule(
      "the notice of a move out stays until you dismiss it, or are moved out again",
      rules.keeps_move_out_notices(before, after, tx.user_id),
    )
    proved require kept_move_out_notices

    told_of_home_edits = tx.keeps_rule(
      "when a home's floor or strips change, everyone who lives there is told",
      rules.tells_of_each_home_edit(before, after, tx.now),
    )
    proved require told_of_home_edits

    kept_home_edit_notices = tx.keeps_rule(
      "only its residents are told of a home edit, until they dismiss that or are moved out",
      rules.keeps_home_edit_notices(before, after, tx.user_id),
    )
    proved require kept_home_edit_notices

    kept_history = tx.keeps_rule(
      "what became of a descent is never changed or lost",
      after.history.all_old_rows(before.history, _ => false),
    )
    proved require kept_history

    kept_ahead = tx.keeps_rule(
      "a descent is booked for the future, at the tower's pace",
      rules.books_ahead_at_pace(before, after, now),
    )
    proved require kept_ahead
  }

  // These are about the rows whoever saved them, so a new release tests them all when it starts.
  fn invariants(before: State, after: State, edit checks: saved_state.Checks) {
    kept_apart = checks.keeps_rule(
      "the cradle is never booked for two strips at once",
      rules.descents_are_apart(before, after),
    )
    proved require kept_apart

    kept_whole = checks.keeps_rule(
      "a descent passes every floor of the tower, in the stages that its landings make",
      rules.descents_are_whole(before, after),
    )
    proved require kept_whole

    kept_fit = checks.keeps_rule(
      "every apartment's windows are on the tower",
      rules.homes_fit(before, after),
    )
    proved require kept_fit

    kept_homes =
      checks.keeps_rule("every resident's apartment exists", rules.homes_exist(before, after))
    proved require kept_homes

    kept_at_home = checks.keeps_rule(
      "private hours are for their owner's home",
      rules.hours_are_at_home(before, after),
    )
    proved require kept_at_home

    kept_filed = checks.keeps_rule(
      "a descent is kept under its own strip's name, and then under its last stage's start",
      rules.descents_are_filed(before, after),
    )
    proved require kept_filed
  }
}

pub fn State.resident_count(self, apartment_id: Str) -> Int {
  @residents.count_by(it => it.apartment, apartment_id)
}

// Their user ids.
pub fn State.residents_of(self, apartment_id: Str) -> List<Text> {
  claim every id: Text { result.has(id) == (@residents.row(id) == apartment_id) }

  @residents.all_with_key(it => it.apartment, apartment_id).keys()
}
