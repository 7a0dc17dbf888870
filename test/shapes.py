"""Made-up cases of several shapes. A shape lists the activities at each of a case's timestamps."""
import random, time
from harness import Client

MARKS = ["receive opens", "ask asks", "answer answers", "decide closes"]

# With these, the marks fill the quota of activities. The names are as long as they can be.
TOPICS = [f"{n:t>100}" for n in range(498)]
TOPIC_MARKS = [f"{role}-{n} {role} {topic}" for n, topic in enumerate(TOPICS) for role in ["asks", "answers"]]


def usual_case(rng):
    """Ten events, each with a timestamp of its own."""
    checks = rng.sample(["income", "medical", "residence"], 3)
    extra = rng.choice([["ask", "answer"], ["review", "assess"], ["review", f"rare-{rng.randrange(200)}"]])
    return [[step] for step in ["receive", "sort", *checks, "assess", *extra, "sign", "decide"]]


def wandering_case(rng):
    """Ten events, on a route that no other case takes."""
    return [["receive"], *([f"step-{rng.randrange(30)}"] for _ in range(8)), ["decide"]]


def tangled_case(rng):
    """The most events and ties that a case may have, on a route that no other case takes."""
    ties = [[f"step-{n}" for n in rng.sample(range(996), 50)] for _ in range(20)]
    return [["receive"], *ties[:-1], ties[-1][:48], ["decide"]]


def noted_case(rng):
    """Ten events, of which two are notes that come at any point or tie with a step."""
    stages = [[step] for step in ["receive", "sort", *rng.sample(["income", "medical"], 2), "ask", "answer", "sign", "decide"]]
    rng.choice(stages).append("call")
    stages.insert(rng.randrange(len(stages) + 1), ["note"])
    return stages


def asking_case(rng):
    """Ten events, in which four of the many topics are asked for and answered in any order."""
    topics = rng.sample(range(len(TOPICS)), 4)
    steps = [f"{role}-{n}" for role in ["asks", "answers"] for n in rng.sample(topics, len(topics))]
    return [["receive"], *([step] for step in steps), ["decide"]]


def demanding_case(rng):
    """The most events that a case may have, with every topic out at once."""
    topics = range(len(TOPICS))
    steps = [f"{role}-{n}" for role in ["asks", "answers"] for n in rng.sample(topics, len(topics))]
    return [["receive"], ["ask"], *([step] for step in steps), ["answer"], ["decide"]]


def doubtful_case(rng):
    """The most events and ties that a case may have, nearly all of them requests and answers."""
    return [[f"{role}-{n}" for role in ["asks", "answers"] for n in rng.sample(range(len(TOPICS)), 25)]
            for _ in range(20)]


def event_lines(shape, case):
    rng = random.Random(case)
    second = 1_600_000_000 + case
    lines = []
    stages = shape(rng)
    longest_gap = min(1_000_000, 100_000_000 // len(stages))  # so that a long case ends in the past
    for stage in stages:
        second += rng.randrange(1, longest_gap)
        at = time.strftime("%Y-%m-%dT%H:%M:%SZ", time.gmtime(second))
        lines += [f"EVENT {case} {step} office-{rng.randrange(40)} {at}" for step in stage]
    rng.shuffle(lines)
    return lines


def send_cases(shape, cases):
    client, lines = Client("system"), []
    for case in cases:
        lines += event_lines(shape, case)
        if len(lines) >= 1_000:
            client.store(lines)
            lines = []
    client.store(lines)
