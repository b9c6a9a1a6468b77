// Each account has one role, which is saved as its rank (`user.role`). An export that takes `Staff`
// in place of `User` refuses anyone whose rank is below an editor's.

pub type Role = member | editor | admin

// The gap is for roles that you add later, since a saved rank can't change its meaning.
pub table Role.rank(self) -> Int {
  :member => 0
  :editor => 1
  :admin  => 5
}

// Every claim about editors goes by these ranks, and someone who has just joined has rank 0.
pub proof fn ranks_are_in_order() {
  claim Role.member.rank() == 0 and 0 < Role.editor.rank() < Role.admin.rank()
}

pub fn with_rank(rank: Int) -> Role {
  Role.all.filter(role => role.rank() <= rank).max_by(role => role.rank()) else :member
}
