// What the server saves. Rows are held in memory, and each change is synced to a log on disk before
// the reply is sent. books.stet reads the private tables, and rules.stet limits every change.
part books
part moves
part rules
part rules/bills
part rules/estimates
part rules/finishing
part rules/history
part rules/machines
part rules/names
part rules/replacing
part rules/requests
part rules/starting

import time { Date }
import unicode
import server/members
import server/private_rows { Private, Reader }
import server/saved_state { Tx }
import server/store { Index, InMemory, Table }
import ../share/money { Amount }
import ../share/roles { Role }
import ./ledger { Approvals, Bill, Ledger, others_are_kept, Tally }
import ./records {
  Author, Estimate, Event, Machine, Notice, Replacement, Request, SavedQuote, Stage, UserName,
}
import ./recount

pub type State {
  pub readonly utc_offset: Duration = 0s,  // the firm's, which calendar.stet keeps up to date
  pub names: Table<Text, UserName, InMemory, NameIndexes> = Table(),  // by user id
  pub old_names: Table<Text, UserName> = Table(),  // `names` as it was when lines got their authors
  pub machines: Table<Text, Machine, InMemory, MachineIndexes> = Table(),
  pub requests: Requests = Table(),
  // by the old machine's id
  pub replacements: Table<Text, Replacement, InMemory, ReplacementIndexes> = Table(),

  // These are the shop's books, which workers may not read.
  pub ledgers: Table<Text, Private<Ledger>> = Table(),        // by machine id
  pub estimates: Table<Text, Private<Estimate>> = Table(),    // by request id
  pub notices: Table<Text, Private<Notice>> = Table(),        // by request id
  pub quotes: Table<Text, Private<SavedQuote>> = Table(),     // by machine id
  pub history: Table<(Text, Int), Private<Event>> = Table(),  // by machine id and position
}

pub fn State.date_at(self, now: Moment) -> Date { time.date(now + @utc_offset) }

// This covers the years 1970 to 9999. As a claim of date_at's, it would weigh down the rules'
// proofs.
pub proof fn days_turn_at_local_midnight(db: State, now: Moment) {
  spec days = (now + db.utc_offset).ms().floor_div(86_400_000)
  claim if 0 <= days <= 2_932_896 { db.date_at(now).day_number() == days }
}

pub fn State.set_offset(edit self, offset: Duration) {
  require -12h <= offset <= 14h

  @utc_offset = offset
}

// Gives a machine's open requests with their ids, starting with the oldest.
pub fn State.open_requests(self, machine_id: Str) -> List<(Text, Request)> {
  @requests.all_with_key(it => it.open, machine_id).to_list()
}

// This isn't unique, since names that were saved alike stay, and the server may add a second
// "Owner".
pub data NameIndexes { name: Index<Text> }

pub NameIndexes is store.Indexes<Text, UserName> {
  fn add_keys(edit self, _id: Text, name: UserName) { @name.add(unicode.name_key(name)) }
}

// A retired machine's name can go to its replacement.
pub data MachineIndexes { name: Index<Text> }

pub MachineIndexes is store.Indexes<Text, Machine> {
  fn add_keys(edit self, _id: Text, machine: Machine) {
    if machine.retired_at is none { @name.add_unique(unicode.name_key(machine.name)) }
  }
}

pub type Requests = Table<Text, Request, InMemory, RequestIndexes>

// `open` has only the open requests, by their machine's id, and `awaiting_start` only those of them
// that have an estimate and aren't under way, whether or not it's with the owner.
pub data RequestIndexes { reporter: Index<Text>, open: Index<Text>, awaiting_start: Index<Text> }

pub RequestIndexes is store.Indexes<Text, Request> {
  fn add_keys(edit self, _id: Text, request: Request) {
    @reporter.add(request.reporter_id)
    if request.stage.is_open { @open.add(request.machine_id) }
    if request.stage is :estimated | :stopped { @awaiting_start.add(request.machine_id) }
  }
}

// A new machine replaces just one.
pub data ReplacementIndexes { new_machine: Index<Text> }

pub ReplacementIndexes is store.Indexes<Text, Replacement> {
  fn add_keys(edit self, _id: Text, replacement: Replacement) {
    if replacement.new_machine_id is some(id) { @new_machine.add_unique(id) }
  }
}

pub State is store.Tables

pub const database = saved_state.Database<State>.new()

// Users sign in with an email address that they've shown is theirs. Their session is in a cookie.
pub const store_options: saved_state.Options = saved_state.Options {
  members: members.Options {
    token_transport: :cookie,
    names: :confirmed_emails,
    // So that an owner who leaves can be removed by another.
    top_role: Role.owner.rank(),
  },
}
