// Each account has one role, which is saved as its rank (`user.role`). Whoever joins is waiting
// until an organizer lets them in. An export that takes `Staff` refuses all but the organizers.
import server/members

pub type Role = waiting | walker | organizer

// The gap is for roles that are added later, since a saved rank can't change its meaning.
pub table Role.rank(self) -> Int {
  :waiting   => 0
  :walker    => 1
  :organizer => 5
}

// The other claims compare ranks, and a new account's is 0.
claim 0 == Role.waiting.rank() < Role.walker.rank() < Role.organizer.rank()

pub fn with_rank(rank: Int) -> Role {
  Role.all.filter(role => role.rank() <= rank).max_by(role => role.rank()) else :waiting
}

// Whether they've been let in or invited, even if they're now disabled.
pub fn is_in_society(member: members.Member) -> Bool {
  member.invited or member.role >= Role.walker.rank()
}
