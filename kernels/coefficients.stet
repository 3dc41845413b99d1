// Written by scripts/fit_polynomials.py. Each list is a polynomial P, from its constant term up,
// and is marked with its formula's worst relative error before any rounding.

// e^r - 1 = r + r^2 P(r), for |r| up to ln(2) / 2.

pub const exp_rough = [  // 4.6e-04
  0.503682951254751, 0.1670058928831635,
]

pub const exp_fair = [  // 2.1e-05
  0.5000165339620373, 0.16749644788391, 0.04161000308832416,
]

pub const exp_single = [  // 1.3e-08
  0.49999998154029657, 0.16666543621150662, 0.04166719986805104, 0.00836652056401894,
  0.0013882520889308234,
]

pub const exp_fine = [  // 5.2e-12
  0.5000000000104979, 0.16666666753923856, 0.04166666595456943, 0.008333289124936668,
  0.0013888985125644635, 0.00019904858255355814, 2.4796382768931203e-5,
]

pub const exp_double = [  // 1.8e-17
  0.5000000000000006, 0.16666666666666588, 0.04166666666657676, 0.00833333333338955,
  0.0013888888931564876, 0.00019841269719010583, 2.480150527379044e-5, 2.7557407538458544e-6,
  2.762603789083227e-7, 2.5053776513545063e-8,
]
