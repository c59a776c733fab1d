// A tube, and the experiments to run on it, in order. They run back to back, as one run.
import bytes { Bytes }
import ./catalog { Kind, Nucleus, Parameter, Solvent }
import ./experiments { Experiment }
import ./refusal { Refusal }
import ./shifts { Choice }

const max_experiments = 32

pub type Label = Text where 1 <= it.size <= 40 and it.bytes.all(c => c is '!'..='~')

// `choice` is here because a draft has no Run yet. It's what DRAFT and STATUS show and COPY copies,
// but the Run's copy of it decides when the run goes. `State.confirm` claims that the two agree,
// and `runs_stay_as_confirmed` that neither changes afterward.
pub type Sample {
  pub readonly label: Label,
  pub readonly solvent: Solvent,
  pub readonly experiments: List<Experiment> = [],
  pub readonly choice: Choice = :day,
}
  // **Preliminary scans.** An experiment that needs a preliminary scan always follows that scan.
  // allow(slow-guard): there are at most `max_experiments`.
  claim every i in 0..@experiments.size {
    if catalog.preliminary_scan(@experiments[i].kind) is some(scan) {
      any j in 0..i { @experiments[j].kind == scan }
    }
  }

pub Sample is Bytes, Equal

pub fn Sample.new(label: Label, solvent: Solvent) -> Sample { Sample { label, solvent } }

// The same experiments and choice, for another tube.
pub fn Sample.for_tube(self, label: Label, solvent: Solvent) -> Sample {
  Sample { ..self, label, solvent }
}

pub fn Sample.choose(edit self, choice: Choice) { @choice = choice }

// ## Choosing experiments

// Adds an experiment at the end. Its preliminary scan is added first, unless it's there already.
pub fn Sample.add(edit self, kind: Kind) {
  claim if succeeds { @experiments.last()?.kind == kind } else { self == old self }
  claim if old @experiments.size <= max_experiments - 2 { succeeds }

  missing_scan = @missing_scan(kind)
  added = if missing_scan is none { 1 } else { 2 }
  if @experiments.size + added > max_experiments { fail Refusal.many }
  if missing_scan is some(scan) { @experiments.push(Experiment(scan)) }
  @experiments.push(Experiment(kind))
}

fn Sample.missing_scan(self, kind: Kind) -> Kind? {
  scan = try catalog.preliminary_scan(kind)
  if @experiments.any(experiment => experiment.kind == scan) { none } else { scan }
}

// Experiments are numbered from 1.
fn Sample.index_of(self, number: Int) -> Size {
  if not 1 <= number <= @experiments.size { fail Refusal.number }
  number - 1
}

pub fn Sample.set(edit self, number: Int, parameter: Parameter, value: Int) {
  index = @index_of(number)
  var experiment = @experiments[index]
  experiment.set(parameter, value)
  @experiments[index] = experiment
}

pub fn Sample.drop(edit self, number: Int) {
  var rest = copy @experiments
  _ = rest.remove(@index_of(number))
  if not has_preliminary_scans(rest) { fail Refusal.needed }
  @experiments = rest
}

fn has_preliminary_scans(experiments: [Experiment]) -> Bool {
  for i, experiment in experiments {
    scan = catalog.preliminary_scan(experiment.kind) else continue
    if not experiments[..i].any(earlier => earlier.kind == scan) { return false }
  }

  true
}

// ## Lengths

// The time to change the tube, lock on its solvent and tune the probe.
pub fn Sample.setup_seconds(self) -> Int {
  nuclei = Nucleus.all.count(nucleus => {
    @experiments.any(experiment => catalog.needs_tuning(experiment.kind, nucleus))
  })

  catalog.tube_change_seconds + @solvent.lock_seconds + nuclei * catalog.tuning_seconds
}

// How long the run holds the instrument.
pub fn Sample.minutes(self) -> Int {
  // **Setup counts.** There's time for the setup and every experiment, and under a minute more.
  spec needed = @setup_seconds() + @experiments.sum(experiment => experiment.seconds())
  claim needed <= 60 * result < needed + 60

  (@setup_seconds() + @experiments.sum(experiment => experiment.seconds())).ceil_div(60)
}
