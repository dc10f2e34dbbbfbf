// Starts this build on the accounts of release e2e2ccc, which didn't save who sent an invitation.
import tasks
import server/members
import server/password_reset
import server/rules
import server/saved_state
import server/scenarios { Checkpoint }
import server/store
import ../account_mail
import ../main { play_from }
import ../roles { Role }
import ../state { UserName, store_options }
import ./accounts { mailed_code }

type State { names: store.Table<Text, UserName> = store.Table() }

State is store.Tables

State is saved_state.Stored {
  keeps_members = true
  keeps_jobs = true

  fn rules(_before: State, _after: State, edit _tx: saved_state.Tx) {}
}

pub type Status = invited | joined | disabled

pub data EarlyAccount { name: UserName, role: Role, status: Status }

// Saves the accounts as that release did, and mails the invitations.
fn run_early_release(accounts: [EarlyAccount]) {
  database = saved_state.Database<State>.new()
  with saved_state.Store = database.open(store_options) {
    password = members.hash_password("a-password", database)
    database.change(rules.no_caller(), (edit db, edit tx) => {
      allowed = members.allowed_by_app()
      for account in accounts {
        email: Text = "{account.name}@example.com"
        id: Text = if account.status is :invited {
          password_reset.invite(edit tx, email, allowed, database).id
        } else {
          added = members.add_account(edit tx, email, password, database)
          members.confirm_address(edit tx, added.id, email, allowed, database)
          added.id
        }

        members.set_role(edit tx, id, account.role.rank(), allowed, database)
        if account.status is :disabled { members.disable(edit tx, id, allowed, database) }
        db.names.put(id, account.name)
      }
    })

    _ = tasks.within(1s, () => account_mail.send_links(database))
  }
}

fn upgraded(accounts: [EarlyAccount]) -> u8 {
  if Env.get("RESTARTED") is none {
    run_early_release(accounts) catch e { panic("the early release failed: {e}") }
  }

  main.main()
}

// Plays a scene that begins just after the upgrade.
pub fn play_after_early_release(accounts: [EarlyAccount], scene: fn()) {
  play_from(() => upgraded(accounts), scene)
}

// The code that the early release mailed. Ask before they're sent another.
pub fn early_code(name: Str) -> Text { mailed_code(name, Checkpoint {}) }
