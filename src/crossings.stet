// Finds the crossed marks that a stack of ballots wouldn't reveal.
//
// Running the stack again for each pair of candidates would take too long. But all that a crossed
// mark does to its contest depends on how many marks the rivals have there. So this keeps a few
// bits of each ballot for each candidate, and a pair's totals are counts of the bits they share.
import ./bit_list { BitList }
import ./deck { Ballot, Deck, Position, fits }
import ./mistakes { exposes, has_mark, is_possible, misread_marks, misread_votes }
import ./report { limit_of, valid_votes }

// Two positions in different contests, in the order of the ballot paper.
pub data Pair { first: Position, second: Position }

// Whether a machine that crosses the pair's marks prints the right totals, and those two differ.
pub spec fn is_hidden(deck: Deck, ballots: [Frozen<Ballot>], pair: Pair) -> Bool {
  is_possible(deck, :crossed(pair.first, pair.second))
    and valid_votes(deck, ballots, pair.first) != valid_votes(deck, ballots, pair.second)
    and not exposes(deck, ballots, :crossed(pair.first, pair.second))
}

// One candidate's bits. Each list has an item for each ballot.
type Column {
  position: Position,
  is_marked: BitList = BitList.new(),
  // The candidate's rivals have left a vote unused, so a mark here would count.
  has_room: BitList = BitList.new(),
  // They've used just all the votes, so a mark here would cost them theirs.
  is_full: BitList = BitList.new(),
}

spec fn rival_marks(ballot: Ballot, at: Position) -> Int {
  (ballot.marks.get(at.contest) else []).count(mark => mark) - Int(has_mark(ballot, at))
}

spec fn Column.describes(self, deck: Deck, ballots: [Frozen<Ballot>]) -> Bool {
  limit = limit_of(deck, @position.contest)
  deck.has_position(@position)
    and @is_marked.size == ballots.size
    and @has_room.size == ballots.size
    and @is_full.size == ballots.size
    and every index, ballot in ballots {
      ballot.marks.get(@position.contest)?.get(@position.candidate) == @is_marked.has(index)
        and @has_room.has(index) == (rival_marks(ballot.value, @position) < limit)
        and @is_full.has(index) == (rival_marks(ballot.value, @position) == limit)
    }
}

// The columns of a stack of ballots, which can grow. Only proofs keep the stack itself.
pub type Crossings {
  pub readonly deck: ProofOnly<Deck>,
  pub readonly ballots: ProofOnly<List<Frozen<Ballot>>>,
  columns: List<Column>,
}
  claim every column in @columns { column.describes(@deck, @ballots) }
  claim every at: Position {
    if @deck.has_position(at) {
      any column in @columns { column.position == at }
    }
  }

// Starts with the deck's own ballots.
pub fn Crossings.new(deck: Deck) -> Crossings {
  claim identical(result.deck, deck) and result.ballots == deck.ballots

  var crossings = Crossings {
    deck: proof_only(deck),
    ballots: proof_only([]),
    columns: deck.positions().map(position => Column { position }),
  }

  crossings.add_ballots(deck, deck.ballots)
  crossings
}

pub fn Crossings.add_ballots(edit self, deck: Deck, ballots: [Frozen<Ballot>]) {
  proved require identical(deck, @deck)
  claim identical(@deck, deck) and @ballots == old @ballots + ballots

  // A long proposal has long runs of ballots that are alike.
  var start = 0
  while start < ballots.size {
    decreases ballots.size - start

    rest = ballots[start..]
    size = rest.find_where(ballot => ballot != rest[0]) else rest.size
    @add_run(deck, rest[..size])
    start += size
  }
}

fn Crossings.add_run(edit self, deck: Deck, run: [Frozen<Ballot>]) {
  proved require identical(deck, @deck)
  proved require not run.is_empty() and every other in run { other == run[0] }
  claim identical(@deck, deck) and @ballots == old @ballots + run

  ballot = run[0]
  mark_counts = ballot.marks.map(marks => marks.count(mark => mark))
  for edit column in @columns {
    contest = column.position.contest
    is_marked = ballot.value.is_marked(column.position)
    rivals = mark_counts[contest] - Int(is_marked)
    column.is_marked.grow_by(run.size, is_marked)
    column.has_room.grow_by(run.size, rivals < deck.contests[contest].vote_for)
    column.is_full.grow_by(run.size, rivals == deck.contests[contest].vote_for)
  }

  @ballots = proof_only(@ballots + run)
}

// Returns each pair once, in the order of the ballot paper.
pub fn Crossings.hidden(self) -> List<Pair> {
  claim every pair: Pair { result.has(pair) == is_hidden(@deck, @ballots, pair) }

  totals = @columns.map(column => @votes_in_place(column, column))
  var pairs = List<Pair>()
  for i, a in @columns {
    invariant every pair in pairs { is_hidden(@deck, @ballots, pair) }
    invariant every first in @columns[..i], second in @columns {
      if is_hidden(@deck, @ballots, pair_of(first, second)) { pairs.has(pair_of(first, second)) }
    }

    for j, b in @columns {
      invariant every second in @columns[..j] {
        if is_hidden(@deck, @ballots, pair_of(a, second)) { pairs.has(pair_of(a, second)) }
      }

      if @hides(a, totals[i], b, totals[j]) { pairs.push(pair_of(a, b)) }
    }
  }

  pairs
}

fn pair_of(a: Column, b: Column) -> Pair { Pair { first: a.position, second: b.position } }

fn Crossings.hides(self, a: Column, a_total: Int, b: Column, b_total: Int) -> Bool {
  proved require a.describes(@deck, @ballots) and b.describes(@deck, @ballots)
  proved require a_total == misread_votes(@deck, @ballots, a.position, a.position, a.position)
  proved require b_total == misread_votes(@deck, @ballots, b.position, b.position, b.position)
  claim result == is_hidden(@deck, @ballots, pair_of(a, b))

  proof own_mark_is_read_right(@deck, @ballots, a.position)
  proof own_mark_is_read_right(@deck, @ballots, b.position)
  a.position.contest < b.position.contest
    and a_total != b_total
    and @votes_in_place(a, b) == a_total
    and @votes_in_place(b, a) == b_total
    and @spares_rivals(a, b)
    and @spares_rivals(b, a)
}

// Returns the total of `place`, if the mark of `source` is read there.
fn Crossings.votes_in_place(self, place: Column, source: Column) -> Int {
  proved require place.describes(@deck, @ballots) and source.describes(@deck, @ballots)
  claim result == misread_votes(@deck, @ballots, place.position, source.position, place.position)

  proof count_in_place(@deck, @ballots, place, source, @ballots.size)
  source.is_marked.count_both(place.has_room)
}

// Whether each rival of `place` gains as many votes as they lose, if the mark of `source` is read
// there.
fn Crossings.spares_rivals(self, place: Column, source: Column) -> Bool {
  proved require place.describes(@deck, @ballots) and source.describes(@deck, @ballots)
  claim result == every at: Position {
    if @deck.has_position(at) and are_rivals(at, place.position) {
      misread_votes(@deck, @ballots, place.position, source.position, at)
        == valid_votes(@deck, @ballots, at)
    }
  }

  gained = place.is_full.both(place.is_marked)
  lost = place.is_full.both(source.is_marked)
  prove every rival in @columns {
    if are_rivals(rival.position, place.position) {
      (rival.is_marked.count_both(gained) == rival.is_marked.count_both(lost))
        == (misread_votes(@deck, @ballots, place.position, source.position, rival.position)
          == valid_votes(@deck, @ballots, rival.position))
    }
  } by {
    count_rival(@deck, @ballots, place, source, rival, gained, lost, @ballots.size)
  }

  gained == lost or @columns.all(rival => {
    not are_rivals(rival.position, place.position)
      or rival.is_marked.count_both(gained) == rival.is_marked.count_both(lost)
  })
}

fn are_rivals(a: Position, b: Position) -> Bool { a.contest == b.contest and a != b }

proof fn own_mark_is_read_right(deck: Deck, ballots: [Frozen<Ballot>], at: Position) {
  claim misread_votes(deck, ballots, at, at, at) == valid_votes(deck, ballots, at)
}

// This lemma and the next tie the counts of bits to the model, a ballot at a time.
proof fn count_in_place(
  deck: Deck,
  ballots: [Frozen<Ballot>],
  place: Column,
  source: Column,
  end: Int,
) {
  require place.describes(deck, ballots) and source.describes(deck, ballots)
  require 0 <= end <= ballots.size
  claim misread_votes(deck, ballots[..end], place.position, source.position, place.position)
    == source.is_marked.both_before(place.has_room, end)

  if end > 0 { count_in_place(deck, ballots, place, source, end - 1) }
}

proof fn count_rival(
  deck: Deck,
  ballots: [Frozen<Ballot>],
  place: Column,
  source: Column,
  rival: Column,
  gained: BitList,
  lost: BitList,
  end: Int,
) {
  require place.describes(deck, ballots) and source.describes(deck, ballots)
  require rival.describes(deck, ballots) and are_rivals(rival.position, place.position)
  require 0 <= end <= ballots.size
  require every index in 0..ballots.size {
    gained.has(index) == (place.is_full.has(index) and place.is_marked.has(index))
      and lost.has(index) == (place.is_full.has(index) and source.is_marked.has(index))
  }

  claim misread_votes(deck, ballots[..end], place.position, source.position, rival.position)
    == valid_votes(deck, ballots[..end], rival.position)
      + rival.is_marked.both_before(gained, end)
      - rival.is_marked.both_before(lost, end)

  if end > 0 {
    count_rival(deck, ballots, place, source, rival, gained, lost, end - 1)
  }
}
