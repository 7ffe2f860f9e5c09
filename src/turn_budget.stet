// Shares out the effort for a cohort in which not every pair fits. A repair adds those pairs to the
// timetable in turns, and the hard turns mustn't use up what the later ones need.
import ./budget { lend }
import ./days { Days }
import ./planner { Proposal }

// However hard the earlier turns were, each gets a whole repair's effort divided by this. That's
// enough for a pair that has room, and even a hundred such turns add less than another repair.
const least_shares_per_repair = 150

// Most turns take next to nothing, so an even split would starve the few hard ones. What's left is
// split as if there were at most this many turns to go.
const hard_turns_expected = 8

// The search gets one of this many parts of a turn's share, and the auction gets the rest. A turn
// that isn't soon decided has little room to spare, and the auction is better at those.
const parts_of_a_share = 4

// This many undecided turns that want the same days make a crowd.
const crowd_size = 3

pub type TurnBudget {
  left: Int,
  least_share: Int,
  hard_days: List<Days> = [],  // what each undecided turn could have used
}

pub fn TurnBudget.new(effort: Int, whole_repair: Int) -> TurnBudget {
  TurnBudget { left: effort, least_share: whole_repair / least_shares_per_repair }
}

// Calls `attempt` with the effort for the search and the turn's whole share. `days` are those that
// the turn's pairs could use, and `turns_left` includes this one.
pub fn TurnBudget.take_turn(
  edit self,
  days: Days,
  turns_left: Int,
  attempt: fn(Int, edit Int) -> Proposal,
) -> Proposal {
  proposal = if @is_in_crowd(days) {
    // It gets just the least, and that isn't counted, so what's left goes to pairs with other days.
    var share = @least_share
    attempt(@least_share, edit share)
  } else {
    allowance = max(@left / min(turns_left, hard_turns_expected), @least_share)
    search_effort = max(allowance / parts_of_a_share, @least_share)
    lend(edit @left, allowance, share => attempt(search_effort, edit share))
  }

  if proposal is :undecided { @hard_days.push(days) }
  proposal
}

// Whether the search has given up on a crowd of turns that each had all of these days to use. It
// would most likely give up on this one too.
fn TurnBudget.is_in_crowd(self, days: Days) -> Bool {
  @hard_days.count(hard => days.difference(hard).is_empty()) >= crowd_size
}
