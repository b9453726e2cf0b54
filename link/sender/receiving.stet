// What the sender does with the frames that it hears.

part of sender

// Takes in anything that the radio heard.
pub fn Sender.receive(edit self, bytes: [u8], now: Duration) {
  require now >= @now
  claim never panics except [later, count_one]
  claim terminates

  spec welcome = as_welcome(bytes, old @settings)

  claim @now == now and @outbox.has_last_messages_of(old @outbox)
  claim @outbox.added == old @outbox.added and @outbox.stream == old @outbox.stream
  claim if welcome is none {
    @start == old @start
      and @flight.sent() == (old @flight).sent()
      and @gate.protects_all_of(old @gate, now)
  }

  // If an acknowledgment's number is clear, and it isn't out of date, the window moves up to it and
  // just the frames that it names stop waiting. If it's out of date, the window is left alone.
  claim every needed: Index {
    if is_ack(bytes, @settings, needed)
        and is_between(bytes, @settings, @start, @partner)
        and is_ack_clear(@settings, old @flight.oldest, @flight.sent(), needed)
        and names_only_before(bytes, @settings, needed, @flight.sent()) {
      if needed < old @flight.oldest {
        identical(@flight, old @flight)
      } else {
        @flight.oldest == needed and every index: Index {
          @flight.is_waiting(index)
            == ((old @flight).is_waiting(index) and not names(bytes, @settings, needed, index))
        }
      }
    }
  }

  // Noise and the echo of a piece or a hello are only counted.
  claim if is_noise(bytes, @settings) or is_from_sender(bytes, @settings) {
    identical(self, Sender { ..old self, now, counts: @counts })
  }

  // A welcome that it takes gives it its partner, and it goes on from what that one has.
  claim if welcome is some(heard) and (old self).takes(heard) {
    @partner == heard.office
      and @start == old @start
      and @flight.oldest == heard.progress.needed
      and @flight.size() == 0
  }

  // Only the first that it takes can make a frame stoppable again.
  claim @sent_earlier
    == if welcome is some(heard) and (old self).takes(heard) {
      if old @partner is none { heard.progress.needed } else { (old self).first_stoppable() }
    } else {
      old @sent_earlier
    }

  // Any other welcome is only counted, unless it shows that this start's record wasn't the latest.
  claim if welcome is some(heard) and not (old self).takes(heard) {
    identical(self, Sender {
      ..old self,
      now,
      counts: @counts,
      start: @start,
      must_save: @must_save,
    }) and (@start == old @start or (old self).is_outranked(heard))
  }

  // It asks for a save on first meeting its office, on catching up or on confirming a message, and
  // at no other time.
  claim @must_save
    == (old @must_save
      or @office_origin != old @office_origin
      or @start != old @start
      or @confirmed() > (old self).confirmed())

  // The first acknowledgment that's meant for a new sender gives it its partner, and nothing else
  // but a welcome does.
  claim if welcome is none and @partner != old @partner {
    (old self).is_new() and @partner is some(partner) and partner.is_first()
  }

  claim every receiver: StartNumber {
    if (old self).is_new() and welcome is none {
      (@partner == Start.first(receiver))
        == (is_between(bytes, @settings, @start, Start.first(receiver))
          and any needed: Index { is_ack(bytes, @settings, needed) })
    }
  }

  // What's from another start of the receiver, or for another start of its own, is only counted.
  claim if welcome is none and not is_between(bytes, @settings, @start, @partner) {
    identical(self, Sender { ..old self, now, counts: @counts })
  }

  // The wait starts again if a piece is newly acknowledged, and not otherwise.
  claim @is_calling == (old @is_calling and @partner is none)
  claim @waiting_since
    == if welcome is not none or @flight.waits_for_all_of(old @flight) {
      old @waiting_since
    } else {
      now
    }

  @now = now
  ack = @read_ack(bytes) else {
    @receive_other(bytes)
    return
  }

  // This answers the hello, if nothing has yet. That isn't measured, since a piece may take longer.
  if @partner is none { @meet(Start.first(ack.starts.receiver)) }

  // One that doesn't fit was passed by a newer one, which said all that it does.
  count = distance(@flight.oldest, ack.number, @settings.number_count)
  if not @flight.fits(count, ack.body) { return }

  in_flight = @flight.size()
  @flight.acknowledge(count, ack.body, edit @news)
  @schedule.note_news(@news, in_flight, now)
  if not @news.is_empty() { @waiting_since = now }
  confirm_before(@flight.oldest, edit @outbox, edit @must_save)
  @gate.update(@flight.oldest, now)
}

// Confirms the messages that end before a frame. The caller can't delete them while the saved
// record needs them, so that takes a new one.
fn confirm_before(frame: Index, edit outbox: Outbox, edit must_save: Bool) {
  before = outbox.confirmed
  outbox.release(frame)
  if outbox.confirmed > before { must_save = true }
}

fn Sender.read_ack(self, bytes: [u8]) -> Frame? {
  from bytes

  ack = try frame.decode(bytes, @key)
  is_for_it =
    @start.number == ack.starts.sender and (@is_new() or @partner?.number == ack.starts.receiver)
  if is_for_it and ack.kind is :ack and ack.number < @settings.number_count { ack } else { none }
}
