// The saved types allow a name that's only invisible characters, since older rows may have one. So
// each mutation that takes a name checks it here.
import calls
import ../share/names

// `up_to` is the limit in the name's type, whose message for a blank this repeats. A name that's
// being edited may stay as it `was`.
pub fn check_not_blank(name: Str, up_to: Int, was: Str? = none, field: Str = "name") {
  if names.is_blank(name) and was != name {
    fail calls.invalid("Enter a name of up to {up_to} characters.", field: field)
  }
}
