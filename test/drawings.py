"""Designs to send to the built server, up to the largest that it takes."""
MAX_CREASES = 5000
SIDE = 1_000_000


def line(fold, x1, y1, x2, y2):
    return {"from": {"x": x1, "y": y1}, "to": {"x": x2, "y": y2}, "fold": fold}


def design(creases, side=SIDE):
    return {"title": "鶴" * 200, "sheet": {"width": side, "height": side}, "creases": creases}


WATERBOMB = design(
    [line("valley", 0, 0, 100, 100), line("valley", 100, 0, 0, 100), line("mountain", 0, 50, 100, 50)], 100
)


def lattice(cells):
    """Rows, columns and diagonals, which cross in threes. Every vertex passes, so all are checked."""
    step = SIDE // cells
    side = step * cells
    creases = [line("valley", 0, 0, side, side)]
    for at in range(step, side, step):
        creases += [line("mountain", at, 0, at, side), line("mountain", 0, at, side, at)]
        creases += [line("valley", at, 0, side, side - at), line("valley", 0, at, side - at, side)]
    return design(creases, side)


def fan():
    """Every crease passes through the middle, so each meets every other at one vertex."""
    folds = ["mountain", "valley"]
    return design([line(folds[i % 2], i * 199, 0, SIDE - i * 199, SIDE) for i in range(MAX_CREASES - 1)])


def pleats(count):
    return design([line("valley", 0, y + 1, SIDE, y + 1) for y in range(count)])


def tangle():
    """Every crease crosses every other, nearly always at a vertex of their own."""
    return design([line("valley", 0, i * 199, SIDE, SIDE - i * i // 26 - i) for i in range(MAX_CREASES)])
