// Which start of the office the sender works with, and how it goes on from a welcome.

part of sender

// Takes in what isn't an acknowledgment from its partner.
fn Sender.receive_other(edit self, bytes: [u8]) {
  if frame.decode(bytes, @key) is some(heard) and welcome_in(heard) is some(welcome) {
    if welcome.sender == @start and welcome.office == @partner { return }
    if @takes(welcome) {
      @carry_on(welcome)
      return
    }

    if @is_outranked(welcome) { @catch_up(welcome.sender) }
  }

  count_one(edit @counts.rejected)
}

// Whether a welcome is meant for it, is from a new start of its office, and shows that the office
// has what it should.
internal fn Sender.takes(self, welcome: Welcome) -> Bool {
  welcome.sender == @start
    and (@office_origin is none or @office_origin == welcome.office.origin)
    and (@partner is not some(partner) or welcome.office.replaces(partner))
    and @outbox.agrees_with(welcome.progress)
}

// Whether the office works with another start of this sender, which this one can't replace. That
// takes a start from a record that wasn't the latest.
internal fn Sender.is_outranked(self, welcome: Welcome) -> Bool {
  @partner is none
    and welcome.sender.origin == @start.origin
    and welcome.sender.number != @start.number
    and not @start.replaces(welcome.sender)
}

// Makes its next hello one that the office will take. Without this, a backup that was tried and
// refused would shut out the true record too.
fn Sender.catch_up(edit self, other: Start) {
  proved require @partner is none and other.generation >= @start.generation

  @start.generation = other.generation.checked_add(1) else return
  @must_save = true
}

// Goes on from what a new start of the office has, whatever the earlier ones acknowledged.
fn Sender.carry_on(edit self, welcome: Welcome) {
  proved require @takes(welcome)

  needed = welcome.progress.needed

  // The first welcome ends any doubt about earlier starts of the sender. The office has dropped
  // what it held early of theirs, and takes no more.
  @sent_earlier = if @partner is none { needed } else { @first_stoppable() }
  @meet(welcome.office)
  @flight = Flight(@settings.window, needed)
  @gate = ReuseGate(@settings, needed)
  confirm_before(needed, edit @outbox, edit @must_save)
}

fn Sender.meet(edit self, office: Start) {
  proved require is_same_or_later(@partner, office)
  proved require @office_origin is none or @office_origin == office.origin

  // A later start has to know this office from a stranger, which would return its messages again.
  if @office_origin is none { @must_save = true }
  @office_origin = office.origin
  @partner = office
  @is_calling = false
}

// Whether it has no record behind it and has met nobody, so that its hello needs no welcome.
internal fn Sender.is_new(self) -> Bool { @start.is_first() and @office_origin is none }
