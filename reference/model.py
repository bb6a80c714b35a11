"""A second, slow version of the estimate, which gives the figures that the tests expect.

It balances the chain by bisection and adds the waves as complex numbers, so it shares the page's
assumptions but none of its code. The rig and the field are those in site/src/rules/samples.tests.

    python3 reference/model.py HOLE ANGLE...          # plain_plan, whose cabinets are all alike
    python3 reference/model.py TYPES HOLE ANGLE...    # mixed_plan, with a letter for each cabinet
"""
import cmath
import collections
import math
import statistics
import sys

Model = collections.namedtuple("Model", "height depth weight spread level")

PLAIN = Model(0.4, 0.6, 50, 10, 120)
MIXED = {
    "a": Model(0.5, 0.7, 80, 6, 122),
    "b": Model(0.35, 0.5, 45, 14, 118),
    "c": Model(0.2, 0.3, 15, 40, 111),
}
FRAME_WEIGHT, HOOK = 50, 10j


def hang(models, hole, hinges, tilt):
    """Returns each cabinet's model, face and direction, and the torque about the hook."""
    ahead = cmath.rect(1, tilt)
    corner = HOOK + ahead * complex((hole - 1) * 0.1, -0.12)
    torque = FRAME_WEIGHT * (corner + ahead * complex(-0.3, 0.06)).real
    cabinets = []
    for model, angle in zip(models, [0, *hinges], strict=True):
        ahead *= cmath.rect(1, -math.radians(angle))
        cabinets.append((model, corner - 0.5j * model.height * ahead, ahead))
        torque += model.weight * (corner - ahead * complex(model.depth, model.height) / 2).real
        corner -= 1j * model.height * ahead
    return cabinets, torque


def balance(models, hole, hinges):
    low, high = -1.5, 1.5
    while high - low > 1e-12:
        middle = (low + high) / 2
        low, high = (low, middle) if hang(models, hole, hinges, middle)[1] > 0 else (middle, high)
    return low


def level(cabinets, ear):
    center = (cabinets[0][1] + cabinets[-1][1]) / 2
    powers = []
    for hertz in (500 * 2 ** (third / 3) for third in range(13)):
        total = 0
        for model, face, ahead in cabinets:
            beam = math.hypot(math.radians(model.spread / 2), 0.6 * 343 / hertz / model.height)
            distance, angle = cmath.polar((ear - face) / ahead)
            share = max(0.5 ** ((angle / beam) ** 2), 0.05)
            pressure = 10 ** (model.level / 20) * share / distance
            total += cmath.rect(pressure, math.tau * hertz * distance / 343)
        loss = (3.7 + 1.15 * (hertz / 1000) ** 2) * abs(ear - center) / 1000
        powers.append(abs(total) ** 2 / 10 ** (loss / 10))
    return 10 * math.log10(statistics.mean(powers))


def main(words):
    types = words.pop(0) if words[0].isalpha() else ""
    models = [MIXED[letter] for letter in types] or [PLAIN] * len(words)
    hole, *hinges = map(float, words)
    tilt = balance(models, hole, hinges)
    cabinets, _ = hang(models, hole, hinges, tilt)
    distances = [10 + 40 * i / 60 for i in range(61)]
    levels = [level(cabinets, complex(x, 1.7 + max(0, x - 30) / 5)) for x in distances]
    print(f"tilt {math.degrees(tilt):.3f}, fence {level(cabinets, 100 + 3.7j):.3f}")
    print(f"average {statistics.mean(levels):.3f}, unevenness {statistics.pstdev(levels):.3f}")
    print("from 10 m to 50 m:", *(f"{each:.3f}" for each in levels[::15]))
    for _, face, ahead in cabinets:
        print(f"face {face:.3f}, aim {math.degrees(cmath.phase(ahead)):.3f}")
    corners = [
        face + ahead * complex(back, side * model.height / 2)
        for model, face, ahead in cabinets
        for back in (0, -model.depth)
        for side in (-1, 1)
    ]
    print(f"lowest corner {min(corner.imag for corner in corners):.3f}")


main(sys.argv[1:])
