"""Systems in which every other body hides a target from the central one, and the nearest are buried."""
import random

from support.systems import add_body, add_system, new_body, new_orbit

HALF = 498


def globe(name, radius, distance, degrees=0):
    """Its period is one second, so the crowd is the same at every whole second."""
    return lambda sun: new_body(name, "planet", radius, new_orbit(sun, distance, 1, round(degrees % 360, 6)))


def pairs():
    """Each small body is just inside a large one of its own."""
    for i in range(HALF):
        degrees = (i - HALF // 2) / 500
        yield globe(f"Buried {i}", 10**8, 10**9, degrees)
        yield globe(f"Outer {i}", 11 * 10**8 + 1, 2 * 10**9, degrees)


def decoys():
    """The small bodies share an outer one, and as many others are larger but bury nothing."""
    yield globe("Outer", 2 * 10**8, 10**9)
    for i in range(HALF):
        yield globe(f"Buried {i}", 10**6, 9 * 10**8 + i)
        yield globe(f"Decoy {i}", 10**9, 10**10 + i)


def nest():
    """Each body is inside the last, and has a nearer edge."""
    yield globe("Outer", 10**9, 2 * 10**9)
    for i in range(1, 2 * HALF):
        yield globe(f"Buried {i}", 10**9 - i * 10**6, 2 * 10**9 - i * (10**6 - 1))


def clusters():
    """Each of a few outer bodies buries many, which are larger than the next outer one."""
    for i in range(30):
        radius = 10**9 - i * 10**6
        distance = round((3 * 10**18 + radius**2) ** 0.5)  # Their edges are all as far.
        degrees = i / 10
        yield globe(f"Outer {i}", radius, distance, degrees)
        for j in range(1, 33):
            yield globe(f"Buried {i} {j}", radius - j * 1000, distance - j * 999, degrees)


def jumble():
    """Like the decoys, but whether one is larger than a buried body can't be guessed."""
    sizes = random.Random(1)
    yield globe("Outer", 2 * 10**8, 10**9)
    for i in range(HALF):
        yield globe(f"Buried {i}", sizes.randrange(10**6, 10**8), 9 * 10**8 + i)
        yield globe(f"Decoy {i}", sizes.randrange(10**6, 10**8), 10**10 + i * 10**6)


CROWDS = [decoys, nest, pairs, clusters, jumble]


def add_crowd(crowd):
    """Returns the system, and the ids of an unburied body in front and the target."""
    system = add_system(crowd.__name__)
    hiders = list(crowd())
    random.Random(1).shuffle(hiders)  # So that they take longer to sort.
    bodies = [globe("Shield", 10, 100), globe("Target", 1, 10**11), *hiders]
    shield, target, *_ = [add_body(system, body(system.sun)) for body in bodies]
    return system, shield, target
