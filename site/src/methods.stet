// The methods of setting the rents, as the page describes them.
import ../../share/terms { Details, Method }

pub table promise_of(method: Method) -> Str {
  :equal_gain => "Everyone gets the same off their own figure, to within a cent, though you may prefer another room at its rent."
  :no_envy    => "By your own figures, no other room at its rent beats yours by more than a cent."
}

pub fn method_name(details: Details) -> Text {
  if details.is_rounded {
    "{details.method.label} with rounded rents"
  } else {
    details.method.label
  }
}

// What rounding mustn't make anyone do.
pub table harm_under(method: Method) -> Str {
  :equal_gain => "pay more than they said"
  :no_envy    => "pay more than they said, or prefer another room"
}

pub fn rounding_promise(method: Method) -> Text {
  "Each rent then goes up or down to a whole amount, unless that would make someone {harm_under(method)}."
}

pub view MethodLine(details: Details) {
  <p class="method">
    "The method is " <strong>{method_name(details)}</strong> ". {promise_of(details.method)}"
    if details.is_rounded { " {rounding_promise(details.method)}" }
  </p>
}
