// Who takes part. A member is one company with one account. Only the operator's invitation makes
// one, because the thresholds would protect nobody if a buyer could sign up as several companies.
import codec
import error
import json { Json }
import sha256
import unicode
import server/account
import server/http { Anyone, Created, NoLimit, Reply, Request, Response, Staff }
import server/members
import server/saved_state { Draft }
import server/verbs { Verbs }
import ./state { Company, CompanyName, database, Invitation, State }

const invitation_lifetime = 336h  // two weeks

pub fn add_routes(edit router: http.Router<Text>) {
  router.write("POST /invitations", invite)
  router.with(members.slow, group => group.write("POST /join", join))
  router.read("GET /companies", list)
  router.write("DELETE /companies/:id", remove)
}

data NewInvitation is Json { company: CompanyName }
data InvitationReply is Json { company: Text, code: Text, expires_at: Moment }

// Inviting a company again replaces its earlier code.
fn invite(caller: Staff<Text>, request: Request, new: NewInvitation) -> Response {
  database.write(request, caller, (state, tx) => {
    name_key = unicode.name_key(new.company)
    if state.companies.count_by(it => it.name, name_key) > 0 {
      fail error.conflict("that company is already a member", code: "already_member")
    }

    code = codec.hex(Random.bytes(32))
    expires_at = tx.now + invitation_lifetime
    invitation = Invitation {
      company: new.company,
      code_hash: sha256.sha256(code),
      expires_at,
      operator_id: state.operator_id,
    }

    state.invitations.put(name_key, invitation)
    tx.mark_response_secret()
    Created(InvitationReply { company: new.company, code, expires_at }).respond()
  })
}

// Returns the invitation and its key.
fn find_invitation(state: State, code: Str, now: Moment) -> (Text, Invitation) {
  if state.invitations.find(it => it.code_hash, sha256.sha256(code)) is some((key, invitation))
      and now < invitation.expires_at
      and invitation.operator_id == state.operator_id {
    return (key, invitation)
  }

  fail error.forbidden("that invitation is wrong, used or expired", code: "bad_invitation")
}

data Join is Json { name: Text, password: account.Password, invitation: Text }
data CompanyReply is Json { id: Text, company: Text }

// server/members limits sign-ups, and a code is too long to guess.
fn join(_: Anyone<NoLimit>, request: Request, form: Join) -> Response {
  // Check this first too, or the sign-up's 409 would tell anyone which names are taken.
  _ = find_invitation(database.state(), form.invitation, Clock.now())
  login = members.Login(form.name, form.password)
  members.sign_up_and_log_in(request, login, database, (Draft { state, tx }, _) => {
    (key, invitation) = find_invitation(state, form.invitation, tx.now)
    state.invitations.remove(key)
    state.companies.insert(tx.user_id, Company { name: invitation.company })
    Created(CompanyReply { id: tx.user_id, company: invitation.company }).respond()
  })
}

data CompaniesReply is Json { companies: List<CompanyReply> }

fn list(_: Staff<Text>, request: Request) -> CompaniesReply {
  database.read(request, state => {
    rows = state.companies.all().to_list()
    CompaniesReply { companies: rows.map(((id, row)) => CompanyReply { id, company: row.name }) }
  })
}

// `State.remove_member` then deletes the company's rows.
fn remove(caller: Staff<Text>, request: Request, id: Str) -> Response {
  database.write(request, caller, (state, tx) => {
    if not state.companies.has(id) { fail error.not_found() }
    members.remove_account(edit tx, id, members.as_staff(caller), database)
    http.empty(204)
  })
}
