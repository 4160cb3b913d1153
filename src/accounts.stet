// Signing up and logging in. Anyone may join, and an account sees nothing private until the tester
// opens a preview for it. Accounts aren't deleted, since findings and replies name them.
import error
import json { Json }
import settings
import server/account { Password }
import server/http { Anyone, NoLimit, Request, Response, SignedIn }
import server/members
import server/rules
import server/verbs { Verbs }
import ./room
import ./state { database, tester_role }

// The tester comes from the settings, or a stranger could take over a new server by joining. Naming
// another shuts out whoever it was before, and naming nobody changes nothing.
pub fn appoint_tester() {
  members.add_admin_from_env("TESTER_NAME", "TESTER_PASSWORD", database, tester_role)
  name = settings.text("TESTER_NAME") else return
  tester = database.members().by_name(name)
    else fail settings.invalid("TESTER_NAME", "its account couldn't be made")
  if tester.role < tester_role {
    fail settings.invalid("TESTER_NAME", "a vendor has that name")
  }

  // An earlier tester keeps her role, since the library would never give it back if she returned.
  testers = database.members().list().items.filter(member => member.role >= tester_role)
  database.change(rules.no_caller(), (_, tx) => {
    for member in testers {
      if member.id == tester.id {
        members.enable(edit tx, member.id, members.allowed_by_app(), database)
      } else {
        members.disable(edit tx, member.id, members.allowed_by_app(), database)
      }
    }
  })
}

pub fn add_routes(edit router: http.Router<Text>) {
  router.write("POST /logout", log_out)

  // These hash a password, so they get a longer time limit.
  router.with(members.slow, group => {
    group.write("POST /join", join)
    group.write("POST /login", log_in)
    group.write("POST /password", change_password)
  })
}

// server/members limits the rate of these two itself.
fn join(_: Anyone<NoLimit>, request: Request) -> Response {
  members.sign_up_by_name(request, database)
}

fn log_in(_: Anyone<NoLimit>, request: Request) -> Response {
  // A name that can't be read gets the same refusal as it does from /join.
  name = account.text_in(request, "name") catch _ {
    fail error.with_field(error.bad_request(code: "bad_name"), "name")
  }

  room.log_in(request, members.Login(name, account.password_in(request)))
}

fn log_out(caller: SignedIn<Text>, request: Request) -> Response {
  members.log_out(request, caller, database)
}

data PasswordChange is Json { old_password: Password, new_password: Password }

// This ends the account's sessions, so it's how to shut out someone who could see its previews. The
// response has a new token.
fn change_password(caller: SignedIn<Text>, request: Request, change: PasswordChange) -> Response {
  PasswordChange { old_password, new_password } = change
  members.new_password(request, caller, old_password, new_password, database, (_, member) => {
    member.to_response()
  })
}
