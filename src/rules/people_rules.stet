// The rules about names and invitations.
import server/saved_state { Tx }
import ../naming
import ../roles
import ../state { State }

pub fn check_change(before: State, after: State, edit tx: Tx) {
  is_supervisor = roles.is_supervisor(tx.role)

  // ## Proved

  only_own_name =
    after.names.all_changes(before.names, (member_id, _, _) => member_id == tx.user_id)
  kept_own_name =
    tx.keeps_rule("only a supervisor can set someone else's name", only_own_name or is_supervisor)
  proved require kept_own_name

  // ## Checked, but not proved

  is_distinct = after.names.all_changes(before.names, (member_id, _, new_name) => {
    name = new_name else return true
    naming.is_visible(name) and not naming.is_anothers(after, member_id, name)
  })

  tx.guard_rule("a new name can be seen, and is nobody else's", is_distinct)

  is_own_invitation = after.inviters.all_changes(before.inviters, (_, _, inviter) => {
    is_supervisor and (inviter is none or inviter == tx.user_id)
  })

  tx.guard_rule("an invitation names the supervisor who sent it", is_own_invitation)
}
