// Operators, and how they sign up and log in.
import json { Json }
import server/account
import server/http { Anyone, Created, NoLimit, Reply, Request, Response, SignedIn }
import server/members
import server/saved_state
import server/store
import server/verbs { Verbs }
import ./state { State, database }

pub type CallSign = Text
  where 3 <= it.size <= 16 and it.bytes.all(byte => byte.is_letter() or byte.is_digit()),
    "must be 3 to 16 letters and digits"

pub data Operator { call_sign: Text }  // It's kept in upper case.

pub data OperatorIndexes { call_sign: store.Index<Text> }

pub OperatorIndexes is store.Indexes<Text, Operator> {
  fn add_keys(edit self, _id: Text, operator: Operator) {
    @call_sign.add_unique(operator.call_sign)
  }
}

pub fn call_sign_of(state: State, id: Str) -> Text {
  state.operators.get(id)?.call_sign else panic("every member is an operator, and stays one")
}

// Returns the id of the operator who has this call sign, in either case.
pub fn named(state: State, call_sign: Str) -> Text? {
  (id, _) = try state.operators.find(it => it.call_sign, call_sign.upper_ascii())
  id
}

pub fn add_routes(edit router: http.Router<Text>) {
  router.write("POST /logout", log_out)

  // These hash a password, so they get a longer time limit. server/members limits their rate.
  router.with(members.slow, group => {
    group.write("POST /join", join)
    group.write("POST /login", log_in)
  })
}

data Credentials is Json { call_sign: CallSign, password: account.Password }

// The library adds the session's token to this.
data Session is Json { call_sign: Text }

fn join(_: Anyone<NoLimit>, request: Request, credentials: Credentials) -> Response {
  call_sign = credentials.call_sign.upper_ascii()
  login = members.Login(call_sign, credentials.password)
  members.sign_up_and_log_in(
    request,
    login,
    database,
    (saved_state.Draft { state, .. }, member) => {
      state.operators.insert(member.id, Operator { call_sign })
      Created(Session { call_sign }).respond()
    },
  )
}

fn log_in(_: Anyone<NoLimit>, request: Request, credentials: Credentials) -> Response {
  login = members.Login(credentials.call_sign, credentials.password)
  members.log_in(request, login, database, (_, member) => {
    http.json_of(200, Session { call_sign: member.name })
  })
}

fn log_out(caller: SignedIn<Text>, request: Request) -> Response {
  members.log_out(request, caller, database)
}
