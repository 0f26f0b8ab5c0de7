"""Makes up a survey extract, as WKT on standard output: canton.py PARCELS [SEED [SHUFFLED]]

Each village is a grid of plots at some angle, in Swiss coordinates. Plots have uneven widths, so
they meet the next row at T junctions. Some boundaries wander, most plots have a house, and a few
have an enclave or miss their neighbor by a millimeter. Rings start anywhere and run either way.
With a SHUFFLED of 1, each village's polygons come in a random order.
"""
import math
import random
import sys


def village(rng, east, north, side):
    """Yields the polygons of side * side plots, each as a list of rings."""
    def frame(x0, y0, angle):
        cos, sin = math.cos(angle), math.sin(angle)
        return lambda u, v: (round(x0 + u * cos - v * sin), round(y0 + u * sin + v * cos))

    def wander(a, b):
        count = rng.choice((0, 0, 0, 0, 0, 1, 2, 9))
        return [
            (a[0] + (b[0] - a[0]) * i // (count + 1) + rng.randint(-400, 400),
             a[1] + (b[1] - a[1]) * i // (count + 1) + rng.randint(-400, 400))
            for i in range(1, count + 1)
        ]

    def house(u, v):
        w, d = rng.randint(6000, 12000), rng.randint(6000, 14000)
        a, b = rng.randint(2000, w - 2000), rng.randint(2000, d - 2000)
        corners = rng.choice((
            [(0, 0), (w, 0), (w, d), (0, d)],
            [(0, 0), (w, 0), (w, d), (0, d)],
            [(0, 0), (w, 0), (w, b), (a, b), (a, d), (0, d)],
            [(0, 0), (w, 0), (w, d), (a + 900, d), (a + 900, b), (a, b), (a, d), (0, d)],
        ))
        on_plot = frame(*place(u, v), angle + rng.uniform(-0.1, 0.1))
        return [on_plot(*corner) for corner in corners]

    angle = rng.uniform(0, math.tau)
    place = frame(east, north, angle)
    fences = [[i * 25000 + rng.randint(-4000, 4000) for i in range(side + 1)] for _ in range(side)]
    levels = [i * 35000 + rng.randint(-5000, 5000) for i in range(side + 1)]

    # The line between two rows has the fence posts of both.
    lines = []
    for row, v in enumerate(levels):
        points, posts = [], {}
        for u in sorted(set(sum(fences[max(row - 1, 0):row + 1], []))):
            if points and row % 2:
                points += wander(points[-1], place(u, v))
            posts[u] = len(points)
            points.append(place(u, v))
        lines.append((points, posts))

    houses = []
    for row, us in enumerate(fences):
        (low, low_at), (high, high_at) = lines[row], lines[row + 1]
        sides = [wander(low[low_at[u]], high[high_at[u]]) for u in us]
        for i, (left, right) in enumerate(zip(us, us[1:])):
            outline = (low[low_at[left]:low_at[right] + 1] + sides[i + 1]
                       + high[high_at[left]:high_at[right] + 1][::-1] + sides[i][::-1])
            if rng.random() < 0.01:
                outline[0] = (outline[0][0] + 1, outline[0][1])
            building, kind = house(left + 3000, levels[row] + 5000), rng.random()
            yield [outline, building] if kind < 0.02 else [outline]
            if kind < 0.7:
                houses.append([building])
    yield from houses


def polygons(parcels, seed=1, shuffled=False):
    rng = random.Random(seed)
    side = min(40, math.isqrt(parcels))
    for index in range(parcels // side**2):
        east, north = 2_670_000_000 + index % 16 * 3_000_000, 1_225_000_000 + index // 16 * 3_000_000
        members = village(rng, east, north, side)
        if shuffled:
            members = list(members)
            rng.shuffle(members)
        for rings in members:
            turned = []
            for ring in rings:
                start = rng.randrange(len(ring))
                turned.append((ring[start:] + ring[:start])[::rng.choice((1, 1, 1, -1))])
            yield turned


def edges(rings):
    """Yields each edge of the rings, as its two ends in the order that its ring has them."""
    return (edge for ring in rings for edge in zip(ring, ring[1:] + ring[:1]))


def wkt(rings):
    texts = (", ".join(f"{x} {y}" for x, y in ring + ring[:1]) for ring in rings)
    return "POLYGON ((" + "), (".join(texts) + "))\n" if rings else "POLYGON EMPTY\n"


def multi_wkt(parts):
    texts = (wkt(rings)[len("POLYGON "):-1] for rings in parts)
    return "MULTIPOLYGON (" + ", ".join(texts) + ")\n" if parts else "MULTIPOLYGON EMPTY\n"


if __name__ == "__main__":
    sys.stdout.writelines(map(wkt, polygons(*map(int, sys.argv[1:]))))
