// The error for a request whose body is well formed, but breaks one of the catalog's rules.
import error

pub fn invalid(field: Str, take reason: error.Sentence, code: error.Sentence) -> error.Error {
  error.with_field(error.bad_request(reason, code), field)
}
