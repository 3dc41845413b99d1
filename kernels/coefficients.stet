// Written by scripts/fit_polynomials.py. Each list is a polynomial P, from its constant term up,
// and is marked with its formula's worst relative error before any rounding.

// e^r - 1 = r + r^2 P(r), for |r| up to ln(2) / 2.

pub const exp_rough = [  // 4.6e-04
  0.503682951254751, 0.1670058928831635,
]

pub const exp_fair = [  // 2.1e-05
  0.5000165339620373, 0.16749644788391, 0.04161000308832416,
]

pub const exp_single = [  // 1.3e-08
  0.49999998154029657, 0.16666543621150662, 0.04166719986805104, 0.00836652056401894,
  0.0013882520889308234,
]

pub const exp_fine = [  // 5.2e-12
  0.5000000000104979, 0.16666666753923856, 0.04166666595456943, 0.008333289124936668,
  0.0013888985125644635, 0.00019904858255355814, 2.4796382768931203e-5,
]

pub const exp_double = [  // 1.8e-17
  0.5000000000000006, 0.16666666666666588, 0.04166666666657676, 0.00833333333338955,
  0.0013888888931564876, 0.00019841269719010583, 2.480150527379044e-5, 2.7557407538458544e-6,
  2.762603789083227e-7, 2.5053776513545063e-8,
]

// ln(1 + f) = f + f^2 P(f), for 1 + f from sqrt(1/2) to sqrt(2).

pub const ln_rough = [  // 4.6e-04
  -0.5018380405754301, 0.35079178981515524, -0.2251179565201395,
]

pub const ln_fair = [  // 8.4e-06
  -0.4999174059822038, 0.3327403128801276, -0.25387967430489716, 0.21928104820864477,
  -0.14216052821003822,
]

pub const ln_single = [  // 3.0e-08
  -0.4999999160647733, 0.33333950220903413, -0.25001755251950647, 0.1996207215806454,
  -0.16570508129815387, 0.14917973305215765, -0.1430752226308448, 0.08734844746158246,
]

// ln(1 + f) = 2s + s^3 P(s^2) for the same f, where s = f / (2 + f).

pub const atanh_fine = [  // 4.8e-12
  0.6666666564545657, 0.4000033519080789, 0.28537308546024415, 0.23582151244879782,
]

pub const atanh_double = [  // 1.2e-18
  0.6666666666666734, 0.3999999999941468, 0.28571428742387023, 0.2222219857324219,
  0.18183564323283322, 0.15314050621264627, 0.14795949037775538,
]

// ln(1 + f) = s + s^3 / 12 + s^5 P(s^2) for the same f, where s = f / (1 + f/2).

pub const long_ln_single = [  // 8.4e-12
  0.01250004755512828, 0.0022302448172629987, 0.0004573940552312791,
]

pub const long_ln_double = [  // 1.1e-20
  0.012500000000000705, 0.0022321428570390668, 0.00043402778359035745, 8.877824402556844e-5,
  1.8782662191129598e-5, 4.045663235781789e-6, 1.0067913375635084e-6,
]
