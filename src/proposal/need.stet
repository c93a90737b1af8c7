// What the proposed ballots of one style have to add in one contest.
import ../blind_spots
import ../deck { Ballot, Deck, Position, VoteLimit }
import ../mistakes { Mistake, is_possible, is_tested }
import ../report { limit_of, valid_votes }

pub type Need {
  pub readonly is_on_style: Bool,
  pub readonly vote_for: VoteLimit,
  // Whether the style lacks a ballot that uses every vote, and one with just one mark too many.
  pub readonly needs_full: Bool,
  pub readonly needs_excess: Bool,
  // Each candidate's count on this style before any extra votes, and after them. A choice that uses
  // every vote marks the first candidates, and is counted in both.
  pub readonly start: List<Int>,
  pub readonly counts: List<Int>,
}
  claim @counts.size == @start.size
  claim every candidate, count in @counts { 0 <= @start[candidate] <= count }
  claim @is_on_style or @counts == @start

pub spec fn Need.count(self, candidate: Int) -> Int { @counts.get(candidate) else 0 }

// The candidate's votes on the proposed ballots.
pub spec fn Need.added_votes(self, candidate: Int) -> Int {
  @count(candidate) - (@start.get(candidate) else 0) + Int(@needs_full and candidate < @vote_for)
}

// Whether it starts from what `own`, which are the style's ballots, do in the contest.
pub spec fn Need.is_for(
  self,
  deck: Deck,
  own: [Frozen<Ballot>],
  style: Int,
  contest: Size,
) -> Bool {
  @is_on_style == mistakes.is_on_style(deck, style, contest)
    and @vote_for == limit_of(deck, contest)
    and @needs_full == (@is_on_style and lacks_test(deck, own, :allowing_fewer(contest)))
    and @needs_excess == (@is_on_style and lacks_test(deck, own, :allowing_more(contest)))
    and deck.contests.get(contest)?.candidates.size == @start.size
    and every candidate, count in @start {
      count
        == valid_votes(deck, own, Position { contest, candidate })
          + Int(@needs_full and candidate < @vote_for)
    }
}

pub spec fn lacks_test(deck: Deck, ballots: [Frozen<Ballot>], mistake: Mistake) -> Bool {
  is_possible(deck, mistake) and not is_tested(deck, ballots, mistake)
}

// Whether everyone has a count of their own above 0.
pub spec fn Need.is_apart(self) -> Bool {
  every a, count in @counts {
    count > 0 and every b, other in @counts { a == b or count != other }
  }
}

// Whether only the counts have changed, and they're still apart if they were.
pub spec fn Need.follows(self, earlier: Need) -> Bool {
  @is_on_style == earlier.is_on_style
    and @vote_for == earlier.vote_for
    and @needs_full == earlier.needs_full
    and @needs_excess == earlier.needs_excess
    and @start == earlier.start
    and (@is_apart() or not earlier.is_apart())
}

// Starts with no extra votes. `own` has just the ballots of this style.
pub fn Need.new(own: Deck, style: Size, contest: Size) -> Need {
  claim result.is_for(own, own.ballots, style, contest)

  is_on = own.styles[style].has_contest[contest]
  vote_for = own.contests[contest].vote_for
  needs_full = is_on and blind_spots.hides_low_limit(own, contest)
  needs_excess = is_on and blind_spots.hides_high_limit(own, contest)
  start = List.filled_by(own.contests[contest].candidates.size, candidate => {
    report.expected_total(own, Position { contest, candidate })
      + Int(needs_full and candidate < vote_for)
  })

  Need { is_on_style: is_on, vote_for, needs_full, needs_excess, start, counts: start }
}

pub fn Need.extra_votes(self) -> List<Int> {
  List.filled_by(@counts.size, candidate => @counts[candidate] - @start[candidate])
}

// Whether the candidate can get this many more votes here, without drawing level with a rival.
pub fn Need.can_add(self, candidate: Size, votes: Int) -> Bool {
  claim result == @has_room(candidate, votes)

  @is_on_style and (votes == 0 or not @counts.has(@counts[candidate] + votes))
}

pub spec fn Need.has_room(self, candidate: Size, votes: Int) -> Bool {
  @is_on_style and (votes == 0 or every count in @counts { count != @count(candidate) + votes })
}

pub fn Need.add(edit self, candidate: Size, votes: Size) {
  proved require candidate < @counts.size and @has_room(candidate, votes)
  claim @follows(old self)
  claim @counts == (old @counts).with_item_at(candidate, (old @counts)[candidate] + votes)

  @counts[candidate] += votes
}

// Gives everyone a count of their own above 0, and keeps their order. Of two who are level, the one
// with the higher total on all styles goes ahead, so that their totals move apart too.
pub fn Need.set_apart(edit self, totals: [Int]) {
  proved require @is_on_style
  claim @follows(old self) and @is_apart()

  candidates = List.filled_by(@counts.size, candidate => candidate)
  order = candidates.sorted_by(candidate => (@counts[candidate], totals[candidate]))
  var highest = 0
  for done, candidate in order {
    invariant every a in order[..done] {
      0 < @counts[a] <= highest and every b in order[..done] { a == b or @counts[a] != @counts[b] }
    }

    highest = max(highest + 1, @counts[candidate])
    @counts[candidate] = highest
  }
}

// How many ballots it takes to cast the extra votes and test the limit.
pub fn Need.ballot_count(self) -> Int { fewest_choices(@extra_votes(), @vote_for) + @limit_tests() }

// How many times a contest has to be marked, to give its candidates these votes.
pub fn fewest_choices(votes: [Int], vote_for: Size) -> Int {
  max(votes.max() else 0, votes.sum().ceil_div(vote_for))
}

// How many more votes for the candidate would fit on this many ballots.
pub fn Need.spare_votes(self, candidate: Size, ballots: Int) -> Int {
  votes = @extra_votes()
  voting = ballots - @limit_tests()
  min(voting - votes[candidate], voting * min(@vote_for, votes.size) - votes.sum())
}

fn Need.limit_tests(self) -> Int { Int(@needs_full) + Int(@needs_excess) }
