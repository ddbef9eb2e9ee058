// Chooses the next chunk to read.
//
// A call may need billions of chunks, so they can't all be compared. Instead each ready call
// nominates the first one that it lacks, and the nominees are scored against every ready call. That
// includes calls that would only have come to that chunk later, so a newcomer joins a scan that's
// under way, and goes back afterward for what it missed.
//
// This only proposes. A call decides for itself whether to use a chunk, so no choice here can lose
// or repeat a result.
import ./call { Call }
import ./chunk { ChunkId }
import ./read_ahead { Horizon }

// Scoring takes a pass over the ready calls, so only this many nominees are scored.
const max_finalists = 16

// A call that could use a chunk now.
pub data Ready { call: read Call, horizon: Horizon, waiting_since: Int }

pub type Priority = most_wanted | longest_waiting

// Popular chunks could keep a lone call waiting forever, so every fourth read goes by waiting time.
pub fn priority_of(read_number: Size) -> Priority {
  if read_number % 4 == 3 { :longest_waiting } else { :most_wanted }
}

data Support { votes: Size, waiting_since: Int }
data Nominee { chunk: ChunkId, votes: Size, waiting_since: Int }

// Whether the call can't go on until its next chunk is chosen.
spec fn Ready.is_stuck(self, is_on_hand: fn(ChunkId) -> Bool) -> Bool {
  @call.next_chunk() is some(next) and not is_on_hand(next)
}

spec fn Ready.may_nominate(self, chunk: ChunkId, is_on_hand: fn(ChunkId) -> Bool) -> Bool {
  @call.needs(chunk)
    and not is_on_hand(chunk)
    and (not @is_stuck(is_on_hand) or @call.next_chunk() == chunk)
}

// `is_on_hand` says whether a chunk is in the cache or is being read.
pub fn choose(ready: [Ready], priority: Priority, is_on_hand: fn(ChunkId) -> Bool) -> ChunkId? {
  // No reader is left idle while a call is stuck.
  claim if result is none {
    every each in ready { not each.is_stuck(is_on_hand) }
  }

  // A read is for a ready call. When it goes by waiting time, no stuck call has waited longer.
  claim if result is some(chunk) {
    any each in ready {
      each.may_nominate(chunk, is_on_hand)
        and (priority is :most_wanted or every other in ready {
          not other.is_stuck(is_on_hand) or each.waiting_since <= other.waiting_since
        })
    }
  }

  var nominees = nominate(ready, is_on_hand)
  match priority {
    :longest_waiting => nominees.min_by(nominee => nominee.waiting_since)?.chunk
    :most_wanted => {
      nominees.sort_by(nominee => (-nominee.votes, nominee.waiting_since))
      most_wanted(nominees.first_items(max_finalists).map(nominee => nominee.chunk), ready)
    }
  }
}

fn nominate(ready: [Ready], is_on_hand: fn(ChunkId) -> Bool) -> List<Nominee> {
  claim every nominee in result {
    any each in ready {
      each.may_nominate(nominee.chunk, is_on_hand) and each.waiting_since == nominee.waiting_since
    }
  }

  claim every each in ready {
    if each.is_stuck(is_on_hand) {
      any nominee in result { nominee.waiting_since <= each.waiting_since }
    }
  }

  var nominees = Map<ChunkId, Support>()
  nominees.reserve(ready.size)
  for i, each in ready {
    invariant every _, nominee in nominees { nominee.votes <= i }
    invariant every chunk, nominee in nominees {
      any voter in ready {
        voter.may_nominate(chunk, is_on_hand) and voter.waiting_since == nominee.waiting_since
      }
    }

    invariant every voter in ready[..i] {
      if voter.is_stuck(is_on_hand) and voter.call.next_chunk() is some(next) {
        nominees.get(next) is some(nominee) and nominee.waiting_since <= voter.waiting_since
      }
    }

    chunk = first_lacking(each, is_on_hand) else continue
    edit nominee =
      nominees.get_or_insert(chunk, Support { votes: 0, waiting_since: each.waiting_since })
    nominee.votes += 1
    nominee.waiting_since = min(nominee.waiting_since, each.waiting_since)
  }

  nominees.map((chunk, Support { votes, waiting_since }) => Nominee { chunk, votes, waiting_since })
}

fn first_lacking(ready: Ready, is_on_hand: fn(ChunkId) -> Bool) -> ChunkId? {
  claim if result is some(chunk) {
    ready.may_nominate(chunk, is_on_hand)
  } else {
    not ready.is_stuck(is_on_hand)
  }

  next = try ready.call.next_chunk()
  if not is_on_hand(next) { return next }
  ready.horizon.chunks_for(ready.call).first_where(chunk => not is_on_hand(chunk))
}

// The first of the chunks that would serve the most calls.
fn most_wanted(chunks: [ChunkId], ready: [Ready]) -> ChunkId? {
  claim (result is none) == chunks.is_empty()
  claim if result is some(best) {
    chunks.has(best)
      and every chunk in chunks { calls_served(chunk, ready) <= calls_served(best, ready) }
  }

  scores = chunks.map(chunk => calls_served(chunk, ready))
  chunks[try scores.find_max_by(score => score)]
}

fn calls_served(chunk: ChunkId, ready: [Ready]) -> Int {
  ready.count(each => each.call.spot_for(chunk) is not none)
}
