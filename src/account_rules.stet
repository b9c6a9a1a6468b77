// What has to be true of the rows about accounts. `State.rules` applies these to every save. A rule
// isn't told which accounts have changed, so each looks at all of its rows.
import server/members { Members }
import ./state { State }

pub fn hidden_ones_are_disabled(db: State, accounts: Members) -> Bool {
  db.hidden_members.all().keys().all(id => accounts.get(id)?.disabled == true)
}

pub fn senders_keep_their_standing(db: State, accounts: Members) -> Bool {
  db.invitations.all().values().all(sender => {
    account = accounts.get(sender.id) else return false
    not account.disabled and account.role >= sender.rank
  })
}
