// Loads the facts that decisions need.

import sql
import server/db
import ./access
import ./capacity
import ./consent { Channel, Contact, Facts, Grant, Withdrawal, Wording }
import ./kinds { Kind }
import ./ledger { Settled }

// Returns the facts for the first of the contacts, and how many contacts that is. It's all of them
// unless their histories are too long to hold at once, and it's never none, so pages always
// advance.
pub fn load(contacts: [Contact], known: Settled) -> (Facts, Size) {
  claim if succeeds { min(contacts.size, 1) <= result.1 <= contacts.size }
  claim if succeeds {
    any load_within(asked, as_of, _) returned some(whole) {
      asked == contacts[..result.1] and as_of.at == known.at and identical(whole, result.0)
    }
      or any load_whole(asked, as_of) returned whole {
        asked == contacts[..result.1] and as_of.at == known.at and identical(whole, result.0)
      }
  }

  // Only one contact's own history can take more.
  claim if succeeds and result.1 > 1 {
    result.0.loaded.grants.size + result.0.loaded.withdrawals.size <= capacity.max_held
  }

  // Counting the rows first would slow down every ordinary page.
  capacity.shrink_to_fit(
    contacts.size,
    within_limit: count => load_within(contacts[..count], known, capacity.max_held),
    without_limit: count => load_whole(contacts[..count], known),
  )
}

// Returns what was known at a settled moment: every wording, with just the contacts' purposes, and
// the grants and withdrawals for each contact's customer, purpose and channel. So the result can
// only decide those contacts.
pub fn load_whole(contacts: [Contact], known: Settled) -> Facts {
  claim if succeeds { has_every_row(result) }

  grants = find_grants(contacts, known, limit: none)
  withdrawals = find_withdrawals(contacts, known, limit: none)
  Facts(find_wordings(contacts, known), grants, withdrawals)
}

// Returns the same, or none if there are more grants and withdrawals than `room`. It reads just
// enough to tell.
pub fn load_within(contacts: [Contact], known: Settled, room: Int) -> Facts? {
  claim if succeeds and result is some(whole) { has_every_row(whole) }
  claim if succeeds and result is some(whole) {
    whole.loaded.grants.size + whole.loaded.withdrawals.size <= room
  }

  grants = find_grants(contacts, known, limit: room + 1)
  if grants.size > room { return none }

  withdrawals = find_withdrawals(contacts, known, limit: room - grants.size + 1)
  if grants.size + withdrawals.size > room { return none }

  Facts(find_wordings(contacts, known), grants, withdrawals)
}

// Every row that the database returned is used. That they're the right rows is only tested.
spec fn has_every_row(facts: Facts) -> Bool {
  db.all<Wording>(_) returned _
    and every db.all<Wording>(_) returned rows { rows == facts.wordings }
    and db.all<Grant>(_) returned _
    and every db.all<Grant>(_) returned rows { rows == facts.loaded.grants }
    and db.all<Withdrawal>(_) returned _
    and every db.all<Withdrawal>(_) returned rows { rows == facts.loaded.withdrawals }
}

// A limit of null is no limit. It stands outside a materialized query, since Postgres would
// otherwise choose a plan for getting a few rows, which doubles an ordinary page's time.
//
// For a left join, it may go through all the strikes again for each fact. It never does for a full
// join, which `id is not null` would let it turn back into a left one.
fn find_grants(contacts: [Contact], known: Settled, limit: Int?) -> List<Grant> {
  db.all<Grant>("""
    with found as materialized (
      select id, customer, purpose, channel, wording_id, made_at, expires_at, recorded_at
      from {grants_for(contacts, known)})
    select page.*, corrected_at
    from (select * from found limit {limit}) as page
      full join {strikes(:grant, contacts, known)} on entry_id = id
    where num_nulls(id) = 0
    """)
}

// This has the shape of `find_grants`, for the same reasons.
fn find_withdrawals(contacts: [Contact], known: Settled, limit: Int?) -> List<Withdrawal> {
  db.all<Withdrawal>("""
    with found as materialized (
      select id, customer, purpose, channel, made_at, recorded_at
      from {withdrawals_for(contacts, known)})
    select page.*, corrected_at
    from (select * from found limit {limit}) as page
      full join {strikes(:withdrawal, contacts, known)} on entry_id = id
    where num_nulls(id) = 0
    """)
}

fn find_wordings(contacts: [Contact], known: Settled) -> List<Wording> {
  // Each decision searches every substantial wording's purposes, so the others are left out.
  asked_about = Set.of(contacts.map(contact => contact.purpose)).keys()
  db.all<Wording>("""
    select id, is_substantial, effective_at, recorded_at, ends_all_until,
      array(
        select named from unnest(version.purposes) as named where named = any({asked_about}::text[])
        ) as purposes,
      lead(recorded_at) over (partition by id order by recorded_at) as corrected_at
    from (
      select id, purposes, is_substantial, effective_at, recorded_at, ends_all_until
      from {access.wordings()}
      union all
      select wording.id, purposes, correction.is_substantial, effective_at, correction.recorded_at,
        ends_all_until
      from {access.wordings()} join {access.corrections()} on kind = 'wording' and ids[1] = wording.id
      ) as version
    where recorded_at <= {known.at}
    """)
}

// How many grants and withdrawals some contacts need, in all for each customer, and by what they
// name. A withdrawal may name no purpose or no channel.
pub type Sizes { by_customer: Map<Text, Int>, by_scope: Map<(Text, Text?, Channel?), Int> }

pub fn Sizes.of_customer(self, customer: Text) -> Int { @by_customer.get(customer) else 0 }

// Counts just those for the contact's own purpose and channel.
pub fn Sizes.of_history(self, contact: Contact) -> Int {
  var size = 0
  for purpose in [some(contact.purpose), none] {
    for channel in [some(contact.channel), none] {
      size += @by_scope.get((contact.customer, purpose, channel)) else 0
    }
  }

  size
}

data Tally is sql.Row { customer: Text, purpose: Text?, channel: Channel?, count: Int }

// Counts what `load_whole` would load, which is many times quicker.
pub fn measure_whole(contacts: [Contact], known: Settled) -> Sizes {
  add_up(find_tallies(contacts, known, limit: none))
}

// Returns the same, or none if there's more than `room`. It reads just enough to tell.
pub fn measure_within(contacts: [Contact], known: Settled, room: Int) -> Sizes? {
  tallies = find_tallies(contacts, known, limit: room + 1)
  if tallies.map(tally => tally.count).sum() > room { return none }
  add_up(tallies)
}

fn find_tallies(contacts: [Contact], known: Settled, limit: Int?) -> List<Tally> {
  db.all<Tally>("""
    select customer, purpose, channel, count(*) from (
      select customer, purpose, channel from {grants_for(contacts, known)}
      union all
      select customer, purpose, channel from {withdrawals_for(contacts, known)}
      limit {limit}) as found
    group by customer, purpose, channel
    """)
}

fn add_up(tallies: [Tally]) -> Sizes {
  var sizes = Sizes { by_customer: Map(), by_scope: Map() }
  for Tally { customer, purpose, channel, count } in tallies {
    sizes.by_customer[customer] = sizes.of_customer(customer) + count
    sizes.by_scope[(customer, purpose, channel)] = count
  }

  sizes
}

fn grants_for(contacts: [Contact], known: Settled) -> sql.Rows<access.Grants> {
  (customers, purposes, channels) = columns(contacts)
  access.grants().where("""
    recorded_at <= {known.at} and (customer, purpose, channel) in (
      select * from unnest({customers}::text[], {purposes}::text[], {channels}::text[]))
    """)
}

// Postgres can't use the customers' index for the `exists` alone, and would read the whole table.
fn withdrawals_for(contacts: [Contact], known: Settled) -> sql.Rows<access.Withdrawals> {
  (customers, purposes, channels) = columns(contacts)
  access.withdrawals().where("""
    recorded_at <= {known.at} and customer = any({customers}::text[]) and exists (
      select 1 from unnest({customers}::text[], {purposes}::text[], {channels}::text[])
        as contact (customer, purpose, channel)
      where withdrawal.customer = contact.customer
        and (withdrawal.purpose is null or withdrawal.purpose = contact.purpose)
        and (withdrawal.channel is null or withdrawal.channel = contact.channel))
    """)
}

fn columns(contacts: [Contact]) -> (List<Text>, List<Text>, List<Channel>) {
  (
    contacts.map(contact => contact.customer),
    contacts.map(contact => contact.purpose),
    contacts.map(contact => contact.channel),
  )
}

data Strike is sql.Row { entry_id: Int, corrected_at: Moment }

fn strikes(kind: Kind, contacts: [Contact], known: Settled) -> sql.Rows<Strike> {
  customers = contacts.map(contact => contact.customer)
  """
    select entry_id, recorded_at as corrected_at from {access.strikes()}
    where kind = {kind} and customer = any({customers}::text[]) and recorded_at <= {known.at}
    """
}
