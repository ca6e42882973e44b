// Why a request was rejected. It changes nothing, apart from a release's refused time.

// A request that can't be read ends the connection, since there's no telling where the next one
// begins. So does a name that isn't taken, since later batches would use the wrong numbers. The
// client gets "ERR", the case's code and the message.
pub table Rejection  | ends_connection: Bool | message: Str {
  bad_request        | true                  | "no such command, or the wrong number of arguments"
  bad_number         | true                  | "a number is malformed or out of range"
  bad_measure        | true                  | "a measure is own or total"
  bad_release        | true                  | "a release is 1 to 128 visible ASCII characters"
  bad_name           | true                  | "a name is 1 to 4096 bytes of printable UTF-8, and not reserved"
  bad_id             | true                  | "this connection hasn't named that function"
  bad_stack          | true                  | "a stack has 1 to 1024 functions"
  too_large          | true                  | "the request is too large"
  too_many_names     | true                  | "this connection's table of names is full"
  no_room_for_names  | true                  | "the server is short of memory"
  busy               | true                  | "the server has no room for this connection"
  no_release         | false                 | "there is no such release"
  no_function        | false                 | "that function is in none of the release's samples"
  not_metered        | false                 | "each release needs metered batches with requests and samples"
  too_many_functions | false                 | "the release has no room for another function"
  too_many_releases  | false                 | "there is no room for another release"
  too_much_time      | false                 | "the release can't count any more time"
  out_of_memory      | false                 | "the server is short of memory"
}

// Clients get one code for any want of memory. It takes two cases here, since refusing names ends
// the connection and refusing a batch doesn't.
fn Rejection.code(self) -> Str {
  if self is :no_room_for_names { "out_of_memory" } else { @name }
}

pub fn Rejection.reply(self) -> Text { "ERR {@code()} {@message}\n" }
