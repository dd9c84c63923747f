// What the server saves, and the rules that it follows. Rows are held in memory, and each change is
// synced to a log on disk before the reply is sent.
import server/members
import server/private_rows { Private }
import server/saved_state
import server/store
import ../share/apartment { Apartment, ApartmentNumber }
import ../share/private_hours { PrivateHours }
import ../share/tower { Tower }
import ./roles { Role }

// A form shows the message that follows each `where`.
pub type UserName = Text
  where not it.is_blank() and it.char_count() <= 100, "Enter a name of up to 100 characters."

pub data ApartmentIndexes { number: store.Index<Text> }

pub ApartmentIndexes is store.Indexes<Text, Apartment> {
  fn add_keys(edit self, _id: Text, home: Apartment) {
    @number.add_unique(apartment.number_key(home.number))
  }
}

pub data ResidentIndexes { apartment: store.Index<Text> }

pub ResidentIndexes is store.Indexes<Text, Text> {
  fn add_keys(edit self, _person_id: Text, apartment_id: Text) { @apartment.add(apartment_id) }
}

pub type State {
  // By user id. Show these to others, and not email addresses.
  pub names: store.Table<Text, UserName> = store.Table(),
  pub tower: Tower? = none,  // until a supervisor has described it
  pub apartments: store.Table<Text, Apartment, store.InMemory, ApartmentIndexes> = store.Table(),

  // By user id, the number that each newcomer gave, and the id of each resident's apartment.
  pub requests: store.Table<Text, ApartmentNumber> = store.Table(),
  pub residents: store.Table<Text, Text, store.InMemory, ResidentIndexes> = store.Table(),

  // By apartment id and user id. Each row's owner is that user.
  pub private_hours: store.Table<(Text, Text), Private<List<PrivateHours>>> = store.Table(),
}

pub State is store.Tables

pub const database = saved_state.Database<State>.new()

// Users sign in with an email address that they've shown is theirs. Their session is in a cookie.
pub const store_options: saved_state.Options = saved_state.Options {
  members: members.Options {
    token_transport: :cookie,
    names: :confirmed_emails,
    // So that an admin who leaves can be removed by another. Any admin can then demote or disable
    // the rest, so say that in your README.
    top_role: Role.admin.rank(),
  },
}

pub State is saved_state.Stored {
  keeps_members = true
  keeps_jobs = true
  staff_role = Role.supervisor.rank()  // The lowest rank for an export that takes `Staff`.

  // This runs after every change, whichever mutation, job or sign-up made it. If a rule is broken,
  // nothing is saved.
  fn rules(before: State, after: State, edit tx: saved_state.Tx) {
    // A new table won't compile until it's listed here.
    State { names, tower, apartments, requests, residents, private_hours } = after
    is_supervisor = tx.role >= Role.supervisor.rank()

    only_own_name = names.all_changes(before.names, (member_id, _, _) => member_id == tx.user_id)
    tx.guard_rule("only a supervisor can set someone else's name", only_own_name or is_supervisor)

    only_own_request = requests.all_changes(before.requests, (id, _, _) => id == tx.user_id)
    tx.guard_rule("only a supervisor can answer a request", only_own_request or is_supervisor)

    same_plans = tower == before.tower
      and apartments.all_changes(before.apartments, (_, _, _) => false)
      and residents.all_changes(before.residents, (_, _, _) => false)
    kept_plans = tx.keeps_rule("only a supervisor changes the plans", same_plans or is_supervisor)
    proved require kept_plans

    only_own_hours = private_hours.all_changes(
      before.private_hours,
      ((_, person_id), _, stored) => {
        person_id == tx.user_id or (stored is none and not residents.has(person_id))
      },
    )
    kept_own_hours =
      tx.keeps_rule("only you can change your hours, until you move out", only_own_hours)
    proved require kept_own_hours
  }

  // These are about the rows whoever saved them, so a new release tests them all when it starts.
  fn invariants(before: State, after: State, edit checks: saved_state.Checks) {
    State { tower, apartments, residents, private_hours, .. } = after

    homes_fit = apartments.all_new_values(
      before.apartments,
      home => copy home,
      home => after.fits(home),
    ) and (tower == before.tower or apartments.all().values().all(home => after.fits(home)))
    kept_homes_fit = checks.keeps_rule("every apartment's windows are on the tower", homes_fit)
    proved require kept_homes_fit

    homes_exist = residents.all_new_values(
      before.residents,
      id => copy id,
      id => apartments.has(id),
    )
      and apartments.all_changes(before.apartments, (id, _, home) => {
        home is not none or after.resident_count(id) == 0
      })

    kept_homes_exist = checks.keeps_rule("every resident's apartment exists", homes_exist)
    proved require kept_homes_exist

    at_own_home = private_hours.all_changes(
      before.private_hours,
      ((home_id, person_id), _, stored) => {
        stored is none or (stored?.owner == person_id and residents.get(person_id) == home_id)
      },
    )
      and residents.all_changes(before.residents, (person_id, old_home, _) => {
        old_home is not some(home_id) or not private_hours.has((home_id, person_id))
      })

    kept_at_own_home = checks.keeps_rule("private hours are for their owner's home", at_own_home)
    proved require kept_at_own_home
  }
}

fn State.fits(self, home: Apartment) -> Bool { @tower is some(tower) and home.is_on(tower) }

pub fn State.resident_count(self, apartment_id: Str) -> Int {
  @residents.count_by(it => it.apartment, apartment_id)
}
