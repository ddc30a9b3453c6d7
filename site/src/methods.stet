// The methods of setting the rents, as the page describes them.
import ../../share/terms { Method }

pub table promise_of(method: Method) -> Str {
  :equal_gain => "Everyone gets the same off their own figure, to within a cent, though you may prefer another room at its rent."
  :no_envy    => "By your own figures, no other room at its rent beats yours by more than a cent."
}

pub view MethodLine(method: Method) {
  <p class="method">"The method is " <strong>{method.label}</strong> ". {promise_of(method)}"</p>
}
