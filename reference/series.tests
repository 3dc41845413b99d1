// Whether an answer is (high + low) * 2^exponent, to 27 digits. The tests' values are from mpmath.
fn is_close(answer: Exact, high: F64, low: F64, exponent: Int = 0) -> Bool {
  :scaled(value, twos) = answer else return false
  value.scaled(twos - exponent).minus(Wide { high, low }).high.abs() <= 1e-27 * high.abs()
}

// std's functions are within one unit in the last place, and follow C for special values.
fn agrees(answer: Exact, from_std: F64) -> Bool { answer.error_of(from_std) <= 2.0 * F64.epsilon() }

const odd_numbers = [
  0.0,
  -0.0,
  1.0,
  -1.0,
  0.5,
  -0.5,
  2.0,
  -2.0,
  3.0,
  -3.0,
  5e-324,
  -5e-324,
  709.78,
  709.79,
  -745.0,
  -746.0,
  9007199254740991.0,
  -9007199254740992.0,
  F64.max_value(),
  F64.min_value(),
  F64.infinity(),
  -F64.infinity(),
  F64.nan(),
]

test "exponentials are right to 27 digits" {
  expect is_close(exp(1.0), 2.718281828459045, 1.4456468917292502e-16)
  expect is_close(exp(-0.3465), 0.7071588192872713, 2.7398169635918757e-17)
  expect is_close(exp(709.9), 0.5622211090755436, -4.01568591822068e-18, 1025)
  expect is_close(exp(-745.5), 0.6929614576131152, 1.6180720776039164e-18, -1075)
  expect is_close(exp2(0.5), 1.4142135623730951, -9.667293313452913e-17)
  expect is_close(exp2(-1070.25), 0.8408964152537145, 4.099505010290748e-17, -1070)
  expect is_close(expm1(1e-10), 1.00000000005e-10, 3.3900133221217734e-27)
  expect is_close(expm1(-0.499), -0.3928625062612104, 2.1205772221646064e-17)
  expect is_close(expm1(0.5), 0.6487212707001282, -4.731568479435833e-17)
  expect is_close(expm1(-30.0), -0.9999999999999064, -1.557128749895031e-17)
}

test "logarithms are right to 27 digits" {
  expect is_close(ln(2.0), 0.6931471805599453, 2.3190468138462996e-17)
  expect is_close(ln(0.9999999999999999), -1.1102230246251565e-16, -6.162975822039155e-33)
  expect is_close(ln(1.399), 0.3357576956833441, 1.2394681370409001e-17)
  expect is_close(ln(5e-324), -744.4400719213812, -4.422444340918698e-14)
  expect is_close(log2(10.0), 3.321928094887362, 1.661617516973592e-16)
  expect is_close(log10(1.7e308), 308.2304489213783, -2.3287221985143776e-14)
  expect is_close(log1p(1e-10), 9.999999999500001e-11, -3.389513322121794e-27)
  expect is_close(log1p(-0.499), -0.6911491778972723, 8.314397120646507e-18)
  expect is_close(log1p(0.7), 0.5306282510621704, -5.076541175216476e-18)
}

fn expect_agreement_with_std(x: F64) {
  expect agrees(exp(x), x.exp())
  expect agrees(exp2(x), x.exp2())
  expect agrees(expm1(x), x.expm1())
  expect agrees(ln(x), x.ln())
  expect agrees(log2(x), x.log2())
  expect agrees(log10(x), x.log10())
  expect agrees(log1p(x), x.log1p())
  expect agrees(tanh(x), x.tanh())
  expect x < -700.0 or agrees(logistic(x), 1.0 / (1.0 + (-x).exp()))
}

test "the series agree with std on odd numbers" {
  for x in odd_numbers { expect_agreement_with_std(x) }
}

test "the series agree with std on any number" (bits: u64, small: i16) {
  expect_agreement_with_std(F64.from_bits(bits))
  expect_agreement_with_std(F64(small) / 40.0)
}

test "powers are right to 27 digits" {
  expect is_close(power(3.0, 0.5), 1.7320508075688772, 1.0035084221806903e-16)
  expect is_close(power(1.41, 2050.0), 0.5645148271177863, 1.4254145413900655e-17, 1017)
  expect is_close(power(1.0000000000000002, -3e18), 0.9808122177190542, 5.395060653002802e-17, -961)
  expect is_close(power(-1e-300, 1.0), -0.6696928794914171, 0.0, -996)
}

test "powers agree with std on every pair of odd numbers" {
  for x in odd_numbers {
    for y in odd_numbers { expect agrees(power(x, y), x.pow(y)) }
  }
}

test "logistic and tanh are right to 27 digits" {
  expect is_close(logistic(0.7), 0.668187772168166, 4.6882662817831034e-17)
  expect is_close(logistic(-3.0), 0.04742587317756678, -1.793305391834216e-19)
  expect is_close(logistic(-740.0), 0.6623518673749368, 7.069012233962438e-18, -1067)
  expect is_close(tanh(0.1), 0.09966799462495582, 3.542433877641546e-18)
  expect is_close(tanh(-5.0), -0.9999092042625951, -2.298523750966507e-17)
  expect is_close(tanh(3e-308), 0.6741349255733685, 0.0, -1021)
}

test "steps are right to 27 digits" {
  expect is_close(smoothstep(0.3, 0.1, 0.7), 0.25925925925925924, 1.439177994884462e-17)
  expect is_close(smoothstep(1e-200, 0.0, 3.0), 0.7812193258931329, -9.881057213873064e-18, -1330)
  expect is_close(smoothstep(1.5e-323, 0.0, 3.5e-323), 0.3935860058309038, -1.666952937848267e-17)
  expect is_close(smootherstep(0.3, 1.0, -0.1), 0.7432862881944229, 1.1840717777862409e-17)
  expect is_close(
    smootherstep(1e308, -1.7e308, 1.6e308),
    0.9550949699163619,
    1.0318373825011696e-17,
  )
}

test "the answers for a row are right to 27 digits" {
  expect is_close(softmax([1000.0, 1001.0, 999.0])[0], 0.24472847105479764, 1.0846793435836087e-17)
  expect is_close(
    log_softmax([1000.0, 1001.0, 999.0])[0],
    -1.4076059644443804,
    4.864592958780506e-17,
  )
  expect is_close(log_sum_exp([1000.0, 1001.0, 999.0]), 1001.4076059644444, -4.82323251983196e-14)
  expect is_close(softmax([0.0, -40.0, -800.0])[0], 1.0, -4.248354255291589e-18)
  expect is_close(
    log_softmax([0.0, -40.0, -800.0])[0],
    -4.248354255291589e-18,
    -1.1535045108723066e-34,
  )
  expect is_close(log_sum_exp([0.0, -40.0, -800.0]), 4.248354255291589e-18, 1.1535045108723066e-34)
  expect is_close(softmax([0.1, -700.3])[1], 0.7251711127020171, -1.2841220644981126e-17, -1010)
  expect is_close(log_softmax([0.1, -700.3])[1], -700.4, 2.273181642920008e-14)
  expect is_close(log_sum_exp([0.1, -700.3]), 0.1, 6.609138834709863e-305)
  expect is_close(softmax([-730.0, 0.0, -731.0])[1], 1.0, -1.2620487e-317)
  expect is_close(
    log_softmax([-730.0, 0.0, -731.0])[1],
    -0.609019882866998,
    -2.8324519994956963e-17,
    -1052,
  )
  expect is_close(softmax([2.5, 2.5, 2.5, -1.0])[1], 0.3300115053464258, 7.286587505652281e-18)
  expect is_close(log_softmax([2.5, 2.5, 2.5, -1.0])[1], -1.1086277604432313, -1.73837191936919e-17)
  expect is_close(log_sum_exp([2.5, 2.5, 2.5, -1.0]), 3.6086277604432313, 1.73837191936919e-17)
  expect is_close(log_softmax([1e308, -1e308])[1], -0.5562684646268004, 0.0, 1025)
}

test "so are those at a temperature, however large or small" {
  row = [2.0, 0.0, -1.0]
  expect is_close(softmax(row, 0.75)[1], 0.06387526139195167, 3.534557961430689e-18)
  expect is_close(log_softmax(row, 0.75)[1], -2.750823138224737, 1.0371291394052936e-16)
  expect is_close(log_sum_exp(row, 0.75), 2.750823138224737, -1.0371291394052936e-16)
  expect is_close(softmax([0.1, -70.3], 0.1)[1], 0.6340599747284692, -1.049912385333677e-17, -1015)

  huge = [1.7e308, -1.7e308]
  expect is_close(softmax(huge, 1.3e308)[1], 0.06815483191708722, -5.504766400741472e-19)
  expect is_close(log_softmax(huge, 1.3e308)[1], -2.685973222148459, -6.906490689087406e-17)
  expect is_close(log_sum_exp(huge, 1.3e308), 1.3782809144561514, 5.817127873783838e-18)

  tiny = [1.5e-323, -5e-324]
  expect is_close(softmax(tiny, 1.5e-323)[1], 0.20860852732604493, 1.0870663483909768e-17)
  expect is_close(log_softmax(tiny, 1.5e-323)[1], -1.5672958584108816, -1.858243540447141e-17)
  expect is_close(log_sum_exp(tiny, 1.5e-323), 1.2339625250775483, -5.543243290387236e-17)
  expect is_close(log_sum_exp([0.0, 0.0], 5e-324), 0.6931471805599453, 2.3190468138462996e-17)
  expect is_close(
    log_sum_exp([1e300, 0.0], 3e-300),
    0.7432371043172025,
    7.030459343322895e-19,
    1992,
  )
}

test "so is a log-sum-exp that's near or below the smallest normal float" {
  expect is_close(log_sum_exp([0.0, -708.0]), 0.7432456659792498, 3.835388181678553e-17, -1021)
  expect is_close(log_sum_exp([-0.0, -750.0]), 0.9853576235212083, 4.7364335926308914e-17, -1082)
  expect is_close(
    log_sum_exp([1e-310, -2140.0], 3.0),
    0.5551861394780663,
    4.6660301363554917e-17,
    -1028,
  )
}

test "the answers for a row agree with std" (picks: List<i8>) {
  scores = picks.map(pick => F64(pick) / 8.0) + [0.0, 0.0]
  total = scores.map(score => score.exp()).sum()
  expect log_sum_exp(scores).error_of(total.ln()) < 1e-13
  for i, answer in softmax(scores) { expect answer.error_of(scores[i].exp() / total) < 1e-13 }
}

fn rounded_answers(scores: [F64]) -> Text {
  probabilities = softmax(scores).map(answer => answer.rounded())
  logs = log_softmax(scores).map(answer => answer.rounded())
  "{probabilities} {logs} {log_sum_exp(scores).rounded()}"
}

test "rows with infinities and NaN get their special answers" {
  endless = F64.infinity()
  expect rounded_answers([]) == "[] [] -Infinity"
  expect rounded_answers([-endless, 7.5]) == "[0, 1] [-Infinity, 0] 7.5"
  expect rounded_answers([-endless, -endless]) == "[NaN, NaN] [NaN, NaN] -Infinity"
  expect rounded_answers([endless, 5.0]) == "[1, 0] [0, -Infinity] Infinity"
  expect rounded_answers([endless, endless]) == "[NaN, NaN] [NaN, NaN] Infinity"
  expect rounded_answers([endless, F64.nan()]) == "[NaN, NaN] [NaN, NaN] NaN"
  expect rounded_answers([1e308, -1e308]) == "[1, 0] [0, -Infinity] 1e+308"
}
