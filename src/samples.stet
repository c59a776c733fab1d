// A tube, and what's to be done with it.
import ./catalog { Solvent }

pub type Label = Text where 1 <= it.size <= 40 and it.bytes.all(c => c is '!'..='~')

pub data Sample { label: Label, solvent: Solvent }
