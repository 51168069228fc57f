// Who may do what. Every test of a caller's standing or identity is here.
import error

pub fn check_author(member: Str, author: Str) {
  if member != author {
    fail error.forbidden("only its author may do that", code: "not_author")
  }
}
