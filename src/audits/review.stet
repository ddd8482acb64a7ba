// Works out the findings for a page of messages within a request's memory and time, whose limits
// are in capacity.stet. An ordinary page is reviewed at once. One with long histories is measured,
// and then as much of it as there's time for is reviewed in batches.
import server/http
import /src/capacity
import /src/consent { Channel, Contact }
import /src/facts { Sizes }
import /src/ledger { Settled }
import ./findings { Findings, Message }

// Returns none unless the histories are short enough that the page is sure to have the memory and
// the time. Measuring them first would slow down every ordinary page.
pub fn at_once(request: http.Request, messages: [Message], known: Settled) -> Findings? {
  repeats = messages.group_by(message => message.customer).values().map(own => own.size).max()
  room = min(capacity.max_held, capacity.max_reviewed / (repeats else 1))
  loaded = try facts.load_within(contacts_of(messages), known, room)
  request.compute(() => findings.group_messages(messages, loaded, known.at))
}

// Returns the sizes of the histories, and how many of the messages, from the first, a page has time
// for. That's never none, so pages always advance.
pub fn measure_page(messages: [Message], known: Settled) -> (Sizes, Size) {
  claim if succeeds { min(messages.size, 1) <= result.1 <= messages.size }

  contacts = contacts_of(messages)
  (sizes, measured) = capacity.shrink_to_fit(
    contacts.size,
    within_limit: count => facts.measure_within(contacts[..count], known, capacity.max_loaded),
    without_limit: count => facts.measure_whole(contacts[..count], known),
  )
  count = count_to_review(messages[..measured], sizes)
  (sizes, count)
}

fn count_to_review(messages: [Message], sizes: Sizes) -> Size {
  claim min(messages.size, 1) <= result <= messages.size

  var reviewed = 0
  for index, message in messages {
    reviewed += sizes.of_customer(message.customer)

    // A history that may not fit in memory shouldn't take the earlier messages down with it.
    part = part_for(message, sizes)
    is_at_risk = part.size > capacity.max_history and part != part_for(messages[0], sizes)
    if reviewed > capacity.max_reviewed or is_at_risk { return max(index, 1) }
  }

  messages.size
}

// Facts that are loaded together: all that a page needs of one customer's, or if those are too
// many, just those for one purpose and channel.
data Part { customer: Text, only: (Text, Channel)?, size: Int }

fn part_for(message: Message, sizes: Sizes) -> Part {
  customer = message.customer
  size = sizes.of_customer(customer)
  if size <= capacity.max_history { return Part { customer, only: none, size } }
  Part {
    customer,
    only: (message.purpose, message.channel),
    size: sizes.of_history(message.contact()),
  }
}

// Each part is loaded once, however many messages need it, and whatever comes between them.
pub fn in_batches(
  request: http.Request,
  messages: [Message],
  sizes: Sizes,
  known: Settled,
) -> Findings {
  var found = Findings {}
  var rest = messages.list()
  while not rest.is_empty() {
    (batch, later) = next_batch(rest, sizes)
    loaded = facts.load_whole(contacts_of(batch), known)
    grouped = request.compute(() => findings.group_messages(batch, loaded, known.at))
    found = findings.merge(found, grouped)
    rest = later
  }

  found
}

// Returns the messages for as many parts as fit in memory together, and then the others.
fn next_batch(messages: [Message], sizes: Sizes) -> (List<Message>, List<Message>) {
  claim result.0.size >= min(messages.size, 1)
  claim result.0.size + result.1.size == messages.size
  claim every message: Message {
    messages.has(message) == (result.0.has(message) or result.1.has(message))
  }

  var batch = List<Message>()
  var later = List<Message>()
  var parts = Set<Part>()
  var size = 0
  for message in messages {
    part = part_for(message, sizes)
    if parts.has(part) {
      batch.push(message)
    } else if batch.is_empty() or size + part.size <= capacity.max_held {
      batch.push(message)
      parts.add(part)
      size += part.size
    } else {
      later.push(message)
    }
  }

  (batch, later)
}

fn contacts_of(messages: [Message]) -> List<Contact> { messages.map(message => message.contact()) }
