import ./rules/blueprint { outlet, shunt }

test "a mechanism's description names the bays that its lever and its exit really use" {
  mechanism = each(Mechanism.left_paddle, :right_paddle, :left_trapdoor, :right_trapdoor)
  way = shunt(mechanism, false) else panic("each of these moves a loaf")
  (first, then) = (outlet(mechanism, false, false), outlet(mechanism, false, true))
  exit = if first == then {
    "takes from the {first.name}"
  } else {
    "empties the {first.name}, then the {then.name}"
  }

  expect explain_mechanism(mechanism)
    .ends_with("from the {way.from.name} to the {way.to.name}. The exit {exit}.")
}

test contrast {
  :jammed, :swung              => "the oven jammed. Your model would let it swing."
  :swung, :jammed              => "the oven let the lever swing. Your model would jam."
  :loaded(2), :refused(2)      => "the oven took C. Your model would refuse it."
  :nothing_came, :pulled(0, 1) => "the oven gave nothing. Your model would give A."
  :pulled(1, 3), :nothing_came => "the oven gave B. Your model would give nothing."
}
