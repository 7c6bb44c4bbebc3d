// Adding the operator, logging in and out, changing a password and leaving. companies.stet has
// joining.
import json { Json }
import server/account
import server/http { Anyone, NoLimit, Request, Response, SignedIn }
import server/members
import server/saved_state { Draft }
import server/verbs { Verbs }
import ./state { database, operator_role, State }

pub fn add_routes(edit router: http.Router<Text>) {
  router.write("POST /logout", log_out)

  // These hash a password, so they get a longer time limit.
  router.with(members.slow, group => {
    group.write("POST /login", log_in)
    group.write("PUT /me/password", change_password)
    group.write("DELETE /me", leave)
  })

  members.on_removed(edit router, database, State.remove_member)
}

// If OPERATOR_NAME is new, its account becomes the only operator, in the change that adds it.
pub fn add_operator_from_env() {
  members.add_admin_from_env_with(
    "OPERATOR_NAME",
    "OPERATOR_PASSWORD",
    database,
    operator_role,
    (Draft { state, tx }, added) => {
      for member in tx.members.list().items {
        if member.role == operator_role and member.id != added.id {
          // Whoever starts the server outranks every operator.
          members.remove_account(edit tx, member.id, members.allowed_by_app(), database)
        }
      }

      // This ends the earlier invitations. A thief could make more than one change can delete.
      state.operator_id = added.id
    },
  )
}

// server/members limits how often this is called.
fn log_in(_: Anyone<NoLimit>, request: Request) -> Response {
  members.log_in_by_name(request, database)
}

fn log_out(caller: SignedIn<Text>, request: Request) -> Response {
  members.log_out(request, caller, database)
}

data Passwords is Json { password: account.Password, new_password: account.Password }

// This ends every session, and the library adds a new token to the reply.
fn change_password(caller: SignedIn<Text>, request: Request, sent: Passwords) -> Response {
  members.new_password(request, caller, sent.password, sent.new_password, database, (_, member) => {
    member.to_response()
  })
}

// Ten minutes after logging in, a member has to send their password to do this.
fn leave(caller: SignedIn<Text>, request: Request) -> Response {
  password = account.password_if_sent(request)
  members.delete_account(request, caller, password, database, password_grace: 600s)
}
