// What the instrument offers.

// The instrument locks on the solvent's signal and shims the magnet, which takes longer in some.
pub table Solvent | title: Str              | lock_seconds: Int {
  cdcl3           | "chloroform-d"          | 60
  acetone         | "acetone-d6"            | 60
  benzene         | "benzene-d6"            | 60
  methanol        | "methanol-d4"           | 90
  dmso            | "dimethyl sulfoxide-d6" | 120
  d2o             | "heavy water"           | 180
}
