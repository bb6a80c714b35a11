"""A second, slow version of the estimate, which gives the figures that the tests expect.

It balances the chain by bisection and adds the waves as complex numbers, so it shares the page's
assumptions but none of its code. The rig and the field are those in site/src/rules/samples.tests.

    python3 reference/model.py HOLE ANGLE...
"""
import cmath
import math
import statistics
import sys

HEIGHT, DEPTH, SPREAD, LEVEL, HOOK = 0.4, 0.6, 10, 120, 10j


def hang(hole, hinges, tilt):
    """Returns each cabinet's face and direction, and the torque about the hook."""
    ahead = cmath.rect(1, tilt)
    corner = HOOK + ahead * complex((hole - 1) * 0.1, -0.12)
    torque = (corner + ahead * complex(-0.3, 0.06)).real
    cabinets = []
    for angle in [0, *hinges]:
        ahead *= cmath.rect(1, -math.radians(angle))
        cabinets.append((corner - 0.5j * HEIGHT * ahead, ahead))
        torque += (corner - ahead * complex(DEPTH, HEIGHT) / 2).real
        corner -= 1j * HEIGHT * ahead
    return cabinets, torque


def balance(hole, hinges):
    low, high = -1.5, 1.5
    while high - low > 1e-12:
        middle = (low + high) / 2
        low, high = (low, middle) if hang(hole, hinges, middle)[1] > 0 else (middle, high)
    return low


def level(cabinets, ear):
    center = (cabinets[0][0] + cabinets[-1][0]) / 2
    powers = []
    for hertz in (500 * 2 ** (third / 3) for third in range(13)):
        beam = math.hypot(math.radians(SPREAD / 2), 0.6 * 343 / hertz / HEIGHT)
        total = 0
        for face, ahead in cabinets:
            distance, angle = cmath.polar((ear - face) / ahead)
            share = max(0.5 ** ((angle / beam) ** 2), 0.05)
            total += cmath.rect(share / distance, math.tau * hertz * distance / 343)
        loss = (3.7 + 1.15 * (hertz / 1000) ** 2) * abs(ear - center) / 1000
        powers.append(abs(total) ** 2 / 10 ** (loss / 10))
    return LEVEL + 10 * math.log10(statistics.mean(powers))


def main(hole, *hinges):
    tilt = balance(hole, hinges)
    cabinets, _ = hang(hole, hinges, tilt)
    distances = [10 + 40 * i / 60 for i in range(61)]
    levels = [level(cabinets, complex(x, 1.7 + max(0, x - 30) / 5)) for x in distances]
    print(f"tilt {math.degrees(tilt):.3f}, fence {level(cabinets, 100 + 3.7j):.3f}")
    print(f"average {statistics.mean(levels):.3f}, unevenness {statistics.pstdev(levels):.3f}")
    print("from 10 m to 50 m:", *(f"{each:.3f}" for each in levels[::15]))
    for face, ahead in cabinets:
        print(f"face {face:.3f}, aim {math.degrees(cmath.phase(ahead)):.3f}")


main(*map(float, sys.argv[1:]))
