// Which summaries get a share of their connection's pool, and which wait for one.
//
// For most calls, an empty pool only makes their pieces smaller. But a large summary reads a whole
// line of chunks for each piece, so it reserves its share first, and may queue for that behind the
// others in its lane.
part of session

// Works out what share a call needs for its next results, and has it queue for that, unless it
// already has one that can be made that size.
fn Session.ask_for_share(edit self, id: CallId) {
  proved require @streams.has(id) and @streams[id].call.tally is none
  claim @keeps_calls(old self) and @waits_only_if_crowded() and @keeps_order(old self, id)

  stream = @streams[id]
  needed = if stream.lane() is none { 0 } else { stream.call.next_tally_bytes() }
  wanted = min(needed - min_room, @pool.size / 2)
  share: Share = match stream.share {
    :awaited(before) => :awaited(max(wanted, before))  // More credit doesn't cost it its place.

    // If it gave some back for its last pass, the next summary's chunks would push out its own.
    :reserved(bytes) if stream.lane() is some(:short) and wanted <= bytes => :reserved(bytes)
    _ if wanted <= 0 => :unneeded
    :reserved(_) if @reservable(id, wanted) is some(bytes) => :reserved(bytes)
    else => :awaited(wanted)
  }

  @set_share(id, share)
  spec lane = @streams[id].lane() else :short
  spec order = @pool.queue(lane)
  spec has_joined = share is :awaited(_) and not (old self).is_waiting(id)
  prove if has_joined { @is_in(lane, id) and order.last() == id }
  @admit()

  // Summaries are admitted from the front, so one that has just joined is the last to be.
  prove @pool.queue(lane).is_empty() or @pool.queue(lane).last() == order.last()
  prove if has_joined and not @pool.queue(lane).is_empty() {
    @pool.queue(lane).has(id) and @is_waiting(id)
  }
}

// What the other calls leave of the pool.
fn Session.left_for(self, id: CallId) -> Int {
  proved require @streams.has(id)

  @pool.free() + @streams[id].borrowed()
}

// How much this summary may reserve now, or none if it has to wait. It has to leave as much again,
// or a quarter of the pool, for calls that don't wait. But those could keep the pool low forever,
// so if no other summary in its lane has a share, it takes what there is. A short one takes half of
// that beside a wide one, or the two would leave nothing for slices.
fn Session.reservable(self, id: CallId, wanted: PoolSize) -> PoolSize? {
  proved require @streams.has(id)
  claim if result is some(bytes) {
    bytes <= @left_for(id)
  } else {
    2 * wanted > @left_for(id) and any other, stream in @streams {
      @has_share(other) and stream.lane() == @streams[id].lane()
    }
  }

  left = @left_for(id)
  if wanted <= @streams[id].borrowed() or wanted + min(wanted, @pool.size / 4) <= left {
    return wanted
  }

  if @has_other_share(@streams[id].lane(), id) { return none }
  min(wanted, if @has_other_share(:wide, id) { left / 2 } else { left })
}

// Whether any call in the lane has a share, apart from this one.
fn Session.has_other_share(self, lane: Lane?, id: CallId) -> Bool {
  @streams.any(
    (other, stream) => other != id and stream.share is :reserved(_) and stream.lane() == lane
  )
}

// Gives shares to the waiting summaries. The wide ones go first, since their passes cost the most.
fn Session.admit(edit self) {
  claim @keeps_calls(old self) and @waits_only_if_crowded() and @only_moves_up(old self)
  claim every id: CallId {
    @has_share(id) == (old self).has_share(id) or (old self).is_waiting(id)
  }

  @admit_from(:wide)
  @admit_from(:short)
}

// Goes through one queue in order, until a summary doesn't fit.
fn Session.admit_from(edit self, lane: Lane) {
  spec other = if lane is :short { Lane.wide } else { Lane.short }

  claim @keeps_calls(old self)
    and @is_empty_or_crowded(lane)
    and @follows(lane, (old @pool).queue(lane))
  claim @pool.queue(other) == (old @pool).queue(other) and @pool.lent >= old @pool.lent
  claim every id: CallId {
    @streams.get(id)?.share == (old @streams).get(id)?.share
      or ((old self).is_waiting(id) and @is_in(lane, id))
  }

  while @pool.queue(lane).first() is some(id) {
    invariant @keeps_calls(old self) and @follows(lane, (old @pool).queue(lane))
    invariant @pool.queue(other) == (old @pool).queue(other) and @pool.lent >= old @pool.lent
    invariant every each: CallId {
      @streams.get(each)?.share == (old @streams).get(each)?.share
        or ((old self).is_waiting(each) and @is_in(lane, each))
    }

    prove @is_waiting(id) and @is_in(lane, id)

    :awaited(wanted) = @streams[id].share else never
    @set_share(id, :reserved(@reservable(id, wanted) else return))
  }
}

fn Session.set_share(edit self, id: CallId, share: Share) {
  proved require @call(id) is some(call)
    and call.tally is none
    and (share is :unneeded or can_use_share(call))
  proved require share is not :reserved(bytes) or bytes <= @left_for(id)
  claim @keeps_calls(old self)
  claim every lane: Lane {
    before = (old @pool).queue(lane)
    if not @is_in(lane, id) or (share is :awaited(_)) == (old self).is_waiting(id) {
      @pool.queue(lane) == before
    } else if share is :awaited(_) {
      @pool.queue(lane) == before + [id]
    } else {
      before.first() != id or @pool.queue(lane) == before[1..]
    }
  }

  claim @left_for(id) == (old self).left_for(id)
  claim every other: CallId {
    @streams.get(other)?.share
      == if other == id { some(share) } else { (old @streams).get(other)?.share }
  }

  prove every lane: Lane {
    if @pool.queue(lane).first() == id {
      @pool.queue(lane).filter(other => other != id) == @pool.queue(lane)[1..]
    }
  }

  @pool.track(id, edit @streams[id], stream => { stream.share = share })
}

spec fn can_use_share(call: Call) -> Bool {
  call.plan.is_large_summary() and call.credit > 0 and not call.is_finished()
}

spec fn Session.is_in(self, lane: Lane, id: CallId) -> Bool { @streams.get(id)?.lane() == lane }

spec fn Session.is_waiting(self, id: CallId) -> Bool {
  @streams.get(id)?.share is some(:awaited(_))
}

spec fn Session.has_share(self, id: CallId) -> Bool {
  @streams.get(id)?.share is some(:reserved(_))
}

// Whether the lane's first waiting summary, if there is one, would take over half of what the
// others leave, and is behind one in the same lane that has a share.
spec fn Session.is_empty_or_crowded(self, lane: Lane) -> Bool {
  first = @pool.queue(lane).first() else return true
  @streams.get(first)?.share is some(:awaited(wanted))
    and 2 * wanted > @left_for(first)
    and any id, _ in @streams { @has_share(id) and @is_in(lane, id) }
}

pub spec fn Session.waits_only_if_crowded(self) -> Bool {
  @is_empty_or_crowded(:short) and @is_empty_or_crowded(:wide)
}

// Whether the lane's queue is `order`, less some from its front.
spec fn Session.follows(self, lane: Lane, order: [CallId]) -> Bool {
  queue = @pool.queue(lane)
  queue.size <= order.size and queue == order[order.size - queue.size..]
}

// Whether the queues kept their order, and were joined by nobody.
spec fn Session.only_moves_up(self, before: Session) -> Bool {
  @follows(:short, before.pool.queue(:short)) and @follows(:wide, before.pool.queue(:wide))
}

// The same, but this call may have joined one.
spec fn Session.keeps_order(self, before: Session, id: CallId) -> Bool {
  every lane: Lane {
    @follows(lane, before.pool.queue(lane)) or @follows(lane, before.pool.queue(lane) + [id])
  }
}

// The same, but this call has left.
spec fn Session.moves_up_without(self, before: Session, id: CallId) -> Bool {
  every lane: Lane {
    @follows(lane, before.pool.queue(lane).filter(other => other != id))
  }
}

// Whatever the other calls hold, one that has credit can go on once its own pieces have been sent,
// unless it's a large summary in a queue.
pub proof fn only_large_summaries_wait(session: Session, id: CallId, stream: Stream) {
  require session.streams.get(id) == stream
  require stream.call.credit > 0, not stream.call.is_finished(), stream.call.pieces.is_empty()
  claim stream.call.is_ready(session.pool.room_for(stream))
    or (stream.call.plan.is_large_summary() and session.is_waiting(id))
}

// A waiting summary has no running results, and is ready for no chunk. It's behind a summary in
// its own lane that has credit and isn't waiting, so that one can go on.
pub proof fn waiting_is_harmless(session: Session, id: CallId, stream: Stream) {
  require session.waits_only_if_crowded(), session.streams.get(id) == stream, session.is_waiting(id)
  claim stream.call.tally is none and not stream.call.is_ready(session.pool.room_for(stream))
  claim any _, ahead in session.streams {
    ahead.share is :reserved(_) and can_use_share(ahead.call) and ahead.lane() == stream.lane()
  }
}
