// Who may do what. Any token may read, and each kind of write belongs to one role.
import error
import settings
import server/auth
import server/config
import server/http { SignedIn }
import server/verbs

// No role includes another, so these are only ever compared for equality.
const page_server_role = 1
const developer_role = 2
pub const editor_role = 3

pub type Tokens { editors: config.Tokens, developers: config.Tokens, page_servers: config.Tokens }

pub fn tokens_from_env() -> Tokens {
  editors = config.tokens_from_env("EDITOR_TOKENS")
  developers = config.tokens_from_env("DEVELOPER_TOKENS")
  page_servers = config.tokens_from_env("PAGE_SERVER_TOKENS")
  if developers.overlaps(editors) {
    fail settings.invalid("DEVELOPER_TOKENS", "has a token of another role")
  }

  if page_servers.overlaps(editors) or page_servers.overlaps(developers) {
    fail settings.invalid("PAGE_SERVER_TOKENS", "has a token of another role")
  }

  Tokens { editors, developers, page_servers }
}

pub fn Tokens.sign_in(self, request: http.SignInRequest) -> auth.SignIn<Text> {
  if auth.verify_token(request.bearer(), @page_servers) is some(proof) {
    return auth.by_proof(proof, page_server_role)
  }

  if auth.verify_token(request.bearer(), @developers) is some(proof) {
    return auth.by_proof(proof, developer_role)
  }

  auth.by_proof(auth.verify_token(request.bearer(), @editors), editor_role)
}

pub check Editor { pub caller: SignedIn<Text> }

pub Editor is verbs.Caller<Text> {
  checks = ["editor"]
  fn admit(take by: SignedIn<Text>, _given: (), edit _tx: verbs.NoDatabase) -> Editor {
    if by.role != editor_role { fail error.forbidden("only an editor may do this") }
    Editor { caller: by }
  }
}

pub check Developer { pub caller: SignedIn<Text> }

pub Developer is verbs.Caller<Text> {
  checks = ["developer"]
  fn admit(take by: SignedIn<Text>, _given: (), edit _tx: verbs.NoDatabase) -> Developer {
    if by.role != developer_role { fail error.forbidden("only a developer may do this") }
    Developer { caller: by }
  }
}

pub check PageServer { pub caller: SignedIn<Text> }

pub PageServer is verbs.Caller<Text> {
  checks = ["page server"]
  fn admit(take by: SignedIn<Text>, _given: (), edit _tx: verbs.NoDatabase) -> PageServer {
    if by.role != page_server_role { fail error.forbidden("only a page server may do this") }
    PageServer { caller: by }
  }
}
