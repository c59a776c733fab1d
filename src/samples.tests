fn sample_of(solvent: Solvent, kinds: [Kind]) -> Sample {
  var sample = Sample("tube", solvent)
  for kind in kinds { sample.add(kind) }
  sample
}

fn Sample.kinds(self) -> List<Kind> { @experiments.map(experiment => experiment.kind) }

test "a preliminary scan is added once, before the first experiment that needs it" {
  expect sample_of(:cdcl3, [:cosy, :dept, :hmbc]).kinds() == [:proton, :cosy, :carbon, :dept, :hmbc]
  expect sample_of(:cdcl3, [:proton, :fluorine, :noesy]).kinds() == [:proton, :fluorine, :noesy]
  expect sample_of(:cdcl3, [:hsqc]).kinds() == [:proton, :hsqc]
}

// The claim on Sample takes the catalog's word for which experiments need a scan.
test "every kind of experiment gets the preliminary scan that it needs" {
  kind = each(Kind.all)
  expected: List<Kind> = match kind {
    :proton | :carbon | :fluorine | :phosphorus => [kind]
    :cosy | :noesy | :hsqc | :hmbc => [:proton, kind]
    :dept => [:carbon, kind]
  }

  expect sample_of(:cdcl3, [kind]).kinds() == expected
}

test "a preliminary scan can't be dropped while it's needed, even if another comes later" {
  var sample = sample_of(:cdcl3, [:proton, :proton, :cosy, :proton])
  sample.drop(1)
  expect sample.drop(1) fails :needed
  expect sample.drop(each(0, 4)) fails :number
  sample.drop(2)
  sample.drop(1)
  expect sample.kinds() == [:proton]
}

test "a preliminary scan counts toward the limit on experiments" {
  var sample = sample_of(:cdcl3, List.filled(31, Kind.proton))
  expect sample.add(:dept) fails :many
  sample.add(:cosy)
  expect sample.add(:proton) fails :many
  expect sample.experiments.size == 32
}

test "setup is a tube change, the solvent's lock, and one tuning for each nucleus" {
  expect sample_of(:cdcl3, [:proton, :cosy]).setup_seconds() == 120 + 60 + 90
  expect sample_of(:cdcl3, [:fluorine]).setup_seconds() == 120 + 60 + 90
  expect sample_of(:dmso, [:carbon, :hsqc]).setup_seconds() == 120 + 120 + 2 * 90
  expect sample_of(:d2o, [:dept, :fluorine, :phosphorus]).setup_seconds() == 120 + 180 + 4 * 90
}

test "a run's length is rounded up to a whole minute" {
  var sample = sample_of(:cdcl3, [:proton])
  expect sample.minutes() == 6  // exactly 270 s and 90 s
  sample.set(1, :scans, 17)
  expect sample.minutes() == 7
}
