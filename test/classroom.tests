// The flasks and dyes that several files of tests use. Each flask is 25 mL, against 0.1 M base.

import /src/dyes { Dye }
import /src/model { Flask, Reagent, free_acid, salt }

pub const water = Flask { acids: [] }
pub const hydrochloric = free_acid(0.1, [-7.0])
pub const vinegar = free_acid(0.1, [4.76])
pub const weak_vinegar = free_acid(0.01, [4.76])
pub const boric = free_acid(0.1, [9.24])
pub const phosphoric = free_acid(0.1, [2.15, 7.2, 12.35])
pub const citric = free_acid(0.1, [3.13, 4.76, 6.4])

pub const lye = Flask { ..water, strong_base: 0.1 }
pub const soda = salt(0.05, [6.35, 10.33], removed: 2.0)
pub const ammonia = salt(0.1, [9.25], removed: 1.0)
pub const glycine = salt(0.1, [2.34, 9.6], removed: 1.0)
pub const trisodium_phosphate = salt(0.1, [2.15, 7.2, 12.35], removed: 3.0)

pub fn beside_hcl(reagent: Reagent) -> Flask { Flask { acids: hydrochloric.acids + [reagent] } }

// Returns lye that has taken up carbon dioxide, against acid.
pub fn lye_with_soda(concentration: F64) -> Flask {
  Flask { ..lye, acids: [Reagent(concentration, [6.35, 10.33], removed: 2.0)] }.with_acid()
}

pub fn dye_from(low_ph: F64, high_ph: F64) -> Dye { Dye { low_ph, high_ph } }

pub const methyl_orange = dye_from(3.1, 4.4)
pub const bromocresol_green = dye_from(3.8, 5.4)
pub const methyl_red = dye_from(4.4, 6.2)
pub const bromothymol_blue = dye_from(6.0, 7.6)
pub const phenolphthalein = dye_from(8.2, 10.0)
pub const thymolphthalein = dye_from(9.3, 10.5)

pub const full_shelf = [
  methyl_orange,
  bromocresol_green,
  methyl_red,
  bromothymol_blue,
  phenolphthalein,
  thymolphthalein,
]
