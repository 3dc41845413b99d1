"""Fits the kernels' polynomials by Remez's method. It needs mpmath.

    python3 scripts/fit_polynomials.py > kernels/coefficients.stet
"""
import textwrap

from mpmath import atanh, cos, expm1, log, log1p, lu_solve, matrix, mp, pi, polyval, sqrt

mp.dps = 60
GRID = 2000


def remez(target, weight, low, high, terms):
    """Returns the coefficients with the least worst error times weight, and that error."""
    # The grid and the first points are off center, since 0 is a removable singularity, and
    # symmetric points can make the first system singular.
    grid = [low + (high - low) * (1 - cos(pi * (i + 0.3) / (GRID - 0.4))) / 2 for i in range(GRID)]
    values = [target(x) for x in grid]
    weights = [abs(weight(x)) for x in grid]
    points = [round(GRID * (i + 0.5) / (terms + 1)) + 7 for i in range(terms + 1)]
    for _ in range(20):
        rows = [[grid[i] ** k for k in range(terms)] + [(-1) ** n / weights[i]]
                for n, i in enumerate(points)]
        coefficients = list(lu_solve(matrix(rows), matrix([values[i] for i in points])))[:terms]
        errors = [(polyval(coefficients[::-1], x) - value) * w
                  for x, value, w in zip(grid, values, weights)]
        peaks = alternating_peaks(errors, terms + 1)
        if peaks == points:
            return coefficients, max(map(abs, errors))
        points = peaks
    raise RuntimeError("the fit didn't settle")


def alternating_peaks(errors, count):
    peaks = [0]
    for i, error in enumerate(errors):
        if (error > 0) != (errors[peaks[-1]] > 0):
            peaks.append(i)
        elif abs(error) > abs(errors[peaks[-1]]):
            peaks[-1] = i
    while len(peaks) > count:
        peaks.pop(0 if abs(errors[peaks[0]]) < abs(errors[peaks[-1]]) else -1)
    return peaks


def family(name, formula, target, weight, low, high, **terms_by_level):
    print(f"\n// {formula}")
    for level, terms in terms_by_level.items():
        coefficients, error = remez(target, weight, low, high, terms)
        numbers = " ".join(f"{float(c)!r},".replace("e-0", "e-") for c in coefficients)
        print(f"\npub const {name}_{level} = [  // {float(error):.1e}")
        print(textwrap.fill(numbers, 100, initial_indent="  ", subsequent_indent="  ",
                            break_on_hyphens=False))
        print("]")


print("// Written by scripts/fit_polynomials.py. Each list is a polynomial P, from its constant term up,")
print("// and is marked with its formula's worst relative error before any rounding.")

half_ln2 = log(2) / 2 * 1.0001  # Rounding can take a reduced input just past ln(2) / 2.
family("exp", "e^r - 1 = r + r^2 P(r), for |r| up to ln(2) / 2.",
       lambda r: (expm1(r) - r) / r**2, lambda r: r**2 / expm1(r), -half_ln2, half_ln2,
       rough=2, fair=3, single=5, fine=7, double=10)

family("ln", "ln(1 + f) = f + f^2 P(f), for 1 + f from sqrt(1/2) to sqrt(2).",
       lambda f: (log1p(f) - f) / f**2, lambda f: f**2 / log1p(f), sqrt(0.5) - 1, sqrt(2) - 1,
       rough=3, fair=5, single=8)

largest_s = 3 - 2 * sqrt(2)
family("atanh", "ln(1 + f) = 2s + s^3 P(s^2) for the same f, where s = f / (2 + f).",
       lambda z: (2 * atanh(sqrt(z)) / sqrt(z) - 2) / z, lambda z: z / 2, 0, largest_s**2,
       fine=4, double=7)

family("long_ln", "ln(1 + f) = s + s^3 / 12 + s^5 P(s^2) for the same f, where s = f / (1 + f/2).",
       lambda z: (2 * atanh(sqrt(z) / 2) / sqrt(z) - 1 - z / 12) / z**2, lambda z: z**2,
       0, (2 * largest_s)**2, single=3, double=7)
