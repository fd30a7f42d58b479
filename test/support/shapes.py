# Measures the shapes in an SVG. It knows nothing of what they stand for.
import re
from collections import namedtuple

Box = namedtuple("Box", "left right top bottom")
SVG = "{http://www.w3.org/2000/svg}"


def of_class(parent, name):
    return [child for child in parent if name in child.get("class", "").split()]


def lines_of(element):
    return [line.text for line in element.iter(SVG + "text")]


def numbers(path):
    return [int(number) for number in re.findall(r"-?\d+", path.get("d"))]


def moved(box, x, y):
    return Box(box.left + x, box.right + x, box.top + y, box.bottom + y)


def grown(box, reach):
    return Box(box.left - reach, box.right + reach, box.top - reach, box.bottom + reach)


# The box around a shape and its stroke. For text, that's only where its line starts.
def box_of(shape):
    reach = int(shape.get("stroke-width", 0)) / 2
    if shape.tag == SVG + "text":
        y, size = int(shape.get("y")), int(shape.get("font-size"))
        xs, ys = [int(shape.get("x"))], [y - size, y + size / 4]
    elif shape.tag == SVG + "rect":
        x, y, width, height = (int(shape.get(key, 0)) for key in ("x", "y", "width", "height"))
        xs, ys = [x, x + width], [y, y + height]
    elif shape.get("class") == "ends":
        xs, ys = numbers(shape)[0::3] + numbers(shape)[2::3], numbers(shape)[1::3]
    else:  # A curve stays between its control points.
        xs, ys = numbers(shape)[0::2], numbers(shape)[1::2]
    return grown(Box(min(xs), max(xs), min(ys), max(ys)), reach)


# Yields the box of each shape in a group, measured from the picture's corner.
def placed_boxes(element, x=0, y=0, measure=box_of):
    if element.get("transform"):
        move = re.fullmatch(r"translate\((-?\d+) (-?\d+)\)", element.get("transform"))
        x, y = x + int(move[1]), y + int(move[2])
    if element.tag == SVG + "g":
        for child in element:
            yield from placed_boxes(child, x, y, measure)
    else:
        yield moved(measure(element), x, y)


def is_inside(inner, outer):
    across = outer.left <= inner.left and inner.right <= outer.right
    return across and outer.top <= inner.top and inner.bottom <= outer.bottom


# Returns the four control points of each of a path's curves.
def curves_of(path):
    assert re.fullmatch(r"M\S+ \S+( C\S+( \S+){5})+", path.get("d"))
    points = list(zip(numbers(path)[0::2], numbers(path)[1::2]))
    return [points[at : at + 4] for at in range(0, len(points) - 1, 3)]


def point_on(curve, t):
    (x0, y0), (x1, y1), (x2, y2), (x3, y3) = curve
    w0, w1, w2, w3 = (1 - t) ** 3, 3 * t * (1 - t) ** 2, 3 * t * t * (1 - t), t**3
    return w0 * x0 + w1 * x1 + w2 * x2 + w3 * x3, w0 * y0 + w1 * y1 + w2 * y2 + w3 * y3


# How far down a path is where it reaches x. Its curves go from left to right.
def height_at(curves, x):
    curve = next(curve for curve in curves if curve[0][0] <= x <= curve[3][0])
    low, high = 0, 1
    for _ in range(24):
        t = (low + high) / 2
        reached, y = point_on(curve, t)
        low, high = (t, high) if reached < x else (low, t)
    return y
