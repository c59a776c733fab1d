// What the instrument offers: its solvents, its kinds of experiment and their parameters.

pub const tube_change_seconds = 120
pub const tuning_seconds = 90  // For each nucleus that a run uses.

// The instrument locks on the solvent's signal and shims the magnet, which takes longer in some.
pub table Solvent | title: Str              | lock_seconds: Int {
  cdcl3           | "chloroform-d"          | 60
  acetone         | "acetone-d6"            | 60
  benzene         | "benzene-d6"            | 60
  methanol        | "methanol-d4"           | 90
  dmso            | "dimethyl sulfoxide-d6" | 120
  d2o             | "heavy water"           | 180
}

pub type Nucleus = h1 | c13 | f19 | p31

// Dummy scans come first and aren't recorded. They bring the sample to a steady state.
pub table Kind | title: Str     | acquisition_ms: Int | dummy_scans: Int {
  proton       | "1H spectrum"  | 4_000               | 2
  carbon       | "13C spectrum" | 1_400               | 4
  fluorine     | "19F spectrum" | 700                 | 4
  phosphorus   | "31P spectrum" | 500                 | 4
  dept         | "13C DEPT-135" | 1_400               | 8
  cosy         | "1H-1H COSY"   | 200                 | 16
  noesy        | "1H-1H NOESY"  | 250                 | 16
  hsqc         | "1H-13C HSQC"  | 100                 | 16
  hmbc         | "1H-13C HMBC"  | 250                 | 16
}

// Carbon and phosphorus are observed with the protons decoupled, so both channels are tuned.
pub table needs_tuning(kind: Kind, nucleus: Nucleus) -> Bool {
  :fluorine                          | :f19 => true
  :fluorine                          | _    => false
  _                                  | :h1  => true
  :carbon or :dept or :hsqc or :hmbc | :c13 => true
  :phosphorus                        | :p31 => true
  _                                  | _    => false
}

// The scan from which an experiment takes its spectral width.
pub table preliminary_scan(kind: Kind) -> Kind? {
  :cosy or :noesy or :hsqc or :hmbc => :proton
  :dept                             => :carbon
  :proton or :carbon or :fluorine or :phosphorus => none
}

// The delay before each scan and the mixing time are in milliseconds.
pub type Parameter = scans | increments | delay | mixing

pub type Value = Int where 0 <= it <= 100_000

// A value has to be a multiple of `step`. For scans, that's the length of the phase cycle.
pub data Range { standard: Value, least: Value, most: Value, step: Value = 1 } where step >= 1

fn fixed(value: Value) -> Range { Range { standard: value, least: value, most: value } }

pub fn Range.is_fixed(self) -> Bool { @least == @most }

pub fn Range.has(self, value: Int) -> Bool { @least <= value <= @most and value % @step == 0 }

// A kind that decouples has a longer least delay, which keeps the probe from overheating.
pub table permitted(kind: Kind, parameter: Parameter) -> Range {
  :proton or :fluorine            | :scans      => Range { standard: 16, least: 1, most: 4_096 }
  :phosphorus                     | :scans      => Range { standard: 32, least: 4, most: 16_384, step: 4 }
  :carbon                         | :scans      => Range { standard: 256, least: 8, most: 32_768, step: 8 }
  :dept                           | :scans      => Range { standard: 128, least: 8, most: 16_384, step: 8 }
  :cosy                           | :scans      => Range { standard: 1, least: 1, most: 64 }
  :hsqc                           | :scans      => Range { standard: 2, least: 2, most: 128, step: 2 }
  :noesy or :hmbc                 | :scans      => Range { standard: 8, least: 4, most: 128, step: 4 }
  :cosy or :hsqc                  | :increments => Range { standard: 128, least: 64, most: 1_024, step: 16 }
  :noesy or :hmbc                 | :increments => Range { standard: 256, least: 64, most: 1_024, step: 16 }
  _                               | :increments => fixed(1)
  :proton or :fluorine            | :delay      => Range { standard: 1_000, least: 100, most: 60_000 }
  :carbon or :dept or :phosphorus | :delay      => Range { standard: 2_000, least: 1_000, most: 60_000 }
  :hsqc                           | :delay      => Range { standard: 1_500, least: 1_000, most: 10_000 }
  :cosy or :noesy or :hmbc        | :delay      => Range { standard: 1_500, least: 500, most: 10_000 }
  :noesy                          | :mixing     => Range { standard: 500, least: 50, most: 1_500 }
  _                               | :mixing     => fixed(0)
}
