"""A slow reader of packed files, written from FORMAT.md, which shares no code with the program.

It also prices every arc under each predictor, and fails if the file didn't use the cheapest.
"""
import heapq
import io
import zlib
from collections import defaultdict
from fractions import Fraction


def wrap(n):
    return (n + 2**63) % 2**64 - 2**63


def class_of(n):
    return 2 * (n // 2).bit_length() + n % 2


class Field:
    def __init__(self):
        self.weights, self.interval = [1] * 128, 1
        self.rebuild()

    def rebuild(self):
        while sum(self.weights) > 65536:
            self.weights = [(weight + 1) // 2 for weight in self.weights]
        self.lengths = [0] * 128
        trees = sorted((weight, c, [c]) for c, weight in enumerate(self.weights))
        for age in range(128, 255):
            a, b = heapq.heappop(trees), heapq.heappop(trees)
            for c in a[2] + b[2]:
                self.lengths[c] += 1
            heapq.heappush(trees, (a[0] + b[0], age, a[2] + b[2]))
        self.classes, word, previous = {}, 0, 0
        for length, c in sorted(zip(self.lengths, range(128))):
            word <<= length - previous
            self.classes[format(word, f"0{length}b")] = c
            word, previous = word + 1, length
        self.uses, self.interval = 0, min(2 * self.interval, 2048)

    def cost(self, n):
        return self.lengths[class_of(n)] + max(n.bit_length() - 2, 0)


def predict(predictor, path):
    """Returns the next point's two fields, and functions from its step to its numbers and back."""
    a, b, c = ([path[0]] * 2 + path[-3:])[-3:]
    before, last = [(wrap(q[0] - p[0]), wrap(q[1] - p[1])) for p, q in ((a, b), (b, c))]
    if last == (0, 0):
        return ["blind"] * 2, lambda x, y: (x, y), lambda x, y: (x, y)
    if predictor == 2 and before != (0, 0):
        return (["parallelogram_miss"] * 2, lambda x, y: (x + before[0], y + before[1]),
                lambda x, y: (x - before[0], y - before[1]))

    name, (dx, dy) = ("straight", last) if predictor == 0 else ("square", (-last[1], last[0]))
    fields = [name + "_run", name + "_miss"]
    if max(abs(dx), abs(dy)) > 2**30:
        dx, dy = 1, 0

    def rise(run):
        exact = run * (Fraction(dx, dy) if abs(dy) > abs(dx) else Fraction(dy, dx))
        return 0 if abs(run) > 2**30 else int(exact + Fraction(1 if exact > 0 else -1, 2))

    if abs(dy) > abs(dx):
        return fields, lambda x, y: (y, x - rise(y)), lambda run, miss: (miss + rise(run), run)
    return fields, lambda x, y: (x, y - rise(x)), lambda run, miss: (run, miss + rise(run))


class Reader:
    def __init__(self, stream):
        self.bits, self.at = "".join(f"{byte:08b}" for byte in stream), 0
        self.fields = defaultdict(Field)
        self.junctions, self.exits, self.arcs = [], defaultdict(list), []
        self.last_named, self.last_start = 0, (0, 0)

    def number(self, name):
        field = self.fields[name]
        length = next(n for n in range(1, 64) if self.bits[self.at:self.at + n] in field.classes)
        c = field.classes[self.bits[self.at:self.at + length]]
        start, self.at = self.at + length, self.at + length + max(c // 2 - 1, 0)
        field.weights[c] += 16
        field.uses += 1
        return c if c < 2 else int(f"1{self.bits[start:self.at]}{c % 2}", 2)

    def signed(self, name):
        n = self.number(name)
        return -(n + 1) // 2 if n % 2 else n // 2

    def junction(self, field):
        name = self.number(field)
        if name == 0:
            return None
        if name % 2:
            self.last_named = len(self.junctions) - 1 - name // 2
        else:
            self.last_named += name // 4 if name % 4 else -(name // 4)
        return self.last_named

    def add_junction(self, point):
        self.junctions.append(point)
        return len(self.junctions) - 1

    def cost(self, predictor, path, count):
        bits = self.fields["predictor"].cost(predictor)
        for at in range(len(path) - count, len(path)):
            fields, numbers_of, _ = predict(predictor, path[max(at - 3, 0):at])
            step = (wrap(b - a) for a, b in zip(path[at - 1], path[at]))
            for field, n in zip(fields, map(wrap, numbers_of(*step))):
                bits += self.fields[field].cost(2 * n if n >= 0 else -2 * n - 1)
        return bits

    def points(self, path, count):
        start = self.at
        predictor = self.number("predictor")
        for _ in range(count):
            fields, _, step_of = predict(predictor, path)
            step = step_of(*map(self.signed, fields))
            path.append(tuple(wrap(a + b) for a, b in zip(path[-1], step)))
        assert self.at - start == min(self.cost(other, path, count) for other in range(3))

    def walk(self):
        here = start = self.junction("start")
        if start is None:
            point = tuple(wrap(n + self.signed("jump")) for n in self.last_start)
            here = start = self.add_junction(point)
        self.last_start = self.junctions[start]
        path = [self.last_start]
        for legs_left in range(self.number("leg_count"), -1, -1):
            for field in self.fields.values():
                if field.uses >= field.interval:
                    field.rebuild()
            n, is_known = divmod(self.number("move"), 2)
            if is_known:
                here, arc = self.exits[here][-1 - n]
                path += arc[1:]
                continue
            end, first = self.junction("ending") if legs_left else start, len(path) - 1
            if n or end is None:
                self.points(path, n + (end is None))
            if end is None:
                end = self.add_junction(path[-1])
            else:
                path.append(self.junctions[end])
            arc = path[first:]
            self.arcs.append(arc)
            self.exits[here].append((end, arc))
            self.exits[end].append((here, arc[::-1]))
            here = end
        assert here == start
        offset = self.number("start_offset")
        return path[offset:-1] + path[:offset]


def read(file):
    """Returns the polygons in a file, and the arcs that it spells out."""
    return read_stream(body_of(file, version=1))


def body_of(file, version):
    assert file[:5] == b"PARC" + bytes([version])
    assert zlib.crc32(file[:-4]).to_bytes(4, "little") == file[-4:]
    return file[5:-4]


def read_stream(stream):
    reader = Reader(stream)
    polygons = [[reader.walk() for _ in range(reader.number("ring_count"))]
                for _ in range(reader.number("parcel_count"))]
    assert reader.bits[reader.at:] in ["0" * n for n in range(8)]
    return polygons, reader.arcs


def read_flags(labels):
    count = int.from_bytes(labels.read(8), "little")
    bits = int.from_bytes(labels.read((count + 7) // 8), "little")
    return [bits >> at & 1 for at in range(count)]


def read_change(labels, number):
    [code] = labels.read(1)
    if code < 100:
        return f"{number[:-2]}{code:02}"
    if code < 164:
        kept, (character, *after) = number[:code - 100], number[code - 100:]
        return kept + chr(ord(character) + 1) + "".join(after).lstrip("9").rjust(len(after), "0")
    return number[:code - 164] + labels.read(labels.read(1)[0]).decode()


def read_labeled(file):
    """Returns each parcel of a version 2 file: its number or "", its keyword, and what follows."""
    body = io.BytesIO(body_of(file, version=2))
    labels = io.BytesIO(body.read(int.from_bytes(body.read(8), "little")))
    is_multi, ends_part, [is_numbered] = read_flags(labels), read_flags(labels), labels.read(1)
    parcels, number = [], ""
    for rings in read_stream(body.read())[0]:
        if is_numbered:
            number = read_change(labels, number)
        parts = [[]]
        for ring in rings:
            parts[-1].append(ring)
            if ends_part.pop(0):
                parts.append([])
        parcels.append((number, "MULTIPOLYGON", parts[:-1]) if is_multi.pop(0)
                       else (number, "POLYGON", rings))
    assert not (is_multi or ends_part or labels.read())
    return parcels
