// One experiment, with the values of its parameters. Only `set` can change those.
import bytes { Bytes }
import ./catalog { Kind, Parameter, Value }
import ./refusal { Refusal }

pub type Experiment {
  pub readonly kind: Kind,
  scans: Value,
  increments: Value,
  delay: Value,
  mixing: Value,
}

pub Experiment is Bytes, Equal

pub spec fn is_permitted(experiment: Experiment) -> Bool {
  every parameter: Parameter {
    catalog.permitted(experiment.kind, parameter).has(experiment.value(parameter))
  }
}

pub fn Experiment.new(kind: Kind) -> Experiment {
  claim result.kind == kind and is_permitted(result)

  Experiment {
    kind,
    scans: catalog.permitted(kind, :scans).standard,
    increments: catalog.permitted(kind, :increments).standard,
    delay: catalog.permitted(kind, :delay).standard,
    mixing: catalog.permitted(kind, :mixing).standard,
  }
}

pub fn Experiment.value(self, parameter: Parameter) -> Value {
  match parameter {
    :scans => @scans
    :increments => @increments
    :delay => @delay
    :mixing => @mixing
  }
}

pub fn Experiment.set(edit self, parameter: Parameter, value: Int) {
  claim @kind == old @kind
  claim if is_permitted(old self) { is_permitted(self) }
  claim if succeeds { @value(parameter) == value } else { self == old self }

  range = catalog.permitted(@kind, parameter)
  if range.is_fixed() { fail Refusal.parameter }
  if not range.has(value) { fail Refusal.value }
  match parameter {
    :scans => @scans = value
    :increments => @increments = value
    :delay => @delay = value
    :mixing => @mixing = value
  }
}

// A two-dimensional experiment repeats its scans for each increment.
pub fn Experiment.seconds(self) -> Int {
  scan_count = @kind.dummy_scans + @scans * @increments
  scan_ms = @delay + @mixing + @kind.acquisition_ms
  (scan_count * scan_ms).ceil_div(1_000)
}
