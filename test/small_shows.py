#!/usr/bin/env python3
"""Runs $PROGRAM on many small shows, and checks every printed figure by trying every plan.

The proofs stop before the sheet's text is written, and begin after the chart is read, so this covers
both ends. It uses exact fractions, and shares nothing with the program or its C module.
"""
import itertools
import math
import os
import random
import re
import subprocess
from collections import Counter, namedtuple
from fractions import Fraction

import paths

# Lengths are in thousandths. A plan is a tuple with each player's place in the list of spots.
Spot = namedtuple("Spot", "section at pin via")
March = namedtuple("March", "sections limits clearance starts spots counts limit")
MAX_LENGTH = 100_000_000

# A picture's `lines` are its spots, halfway points and limit, in the order that the chart has them.
Picture = namedtuple("Picture", "spots counts limit lines")
Show = namedtuple("Show", "sections limits clearance starts pictures")

# What a sheet shows: the march as charted and with its bends, and the plan as matched and after its exchanges.
Outcome = namedtuple("Outcome", "number charted bent matched plan exchanges")


# What the program should print


def length(thousandths):
    return f"{thousandths / 1000:.3f}"


def place(point):
    return "({}, {})".format(*(length(n).rstrip("0").rstrip(".") for n in point))


def path(march, plan, player):
    spot = march.spots[plan[player]]
    return paths.doubled_path(march.starts[player], spot.via, spot.at)


def squared_span(march, plan, player):
    return paths.squared_span(path(march, plan, player))


def stride(march, plan, player):
    return paths.stride(path(march, plan, player), march.counts)


def limit_for(march, section):
    return march.limits[section] if march.limit is None else min(march.limit, march.limits[section])


def is_over(march, plan, player):
    return stride(march, plan, player) > limit_for(march, march.sections[player])


def near_collisions(march, plan):
    return list(paths.near_collisions([path(march, plan, i) for i in range(len(plan))], march.clearance))


def every_plan(march):
    def may_take(player, spot):
        return spot.section == march.sections[player] and spot.pin in (None, player)

    orders = itertools.permutations(range(len(march.spots)))
    return [plan for plan in orders if all(may_take(i, march.spots[at]) for i, at in enumerate(plan))]


def by_old_rule(march):
    plan = {spot.pin: at for at, spot in enumerate(march.spots) if spot.pin is not None}
    for player, start in enumerate(march.starts):
        if player not in plan:
            ours = [at for at, spot in enumerate(march.spots) if spot.section == march.sections[player]]
            free = [at for at in ours if at not in plan.values()]
            plan[player] = min(free, key=lambda at: paths.squared_distance(start, march.spots[at].at))
    return tuple(plan[player] for player in range(len(plan)))


def best_matchings(march, plans):
    """Those with the shortest longest move for each section's unpinned players, and the least total."""
    for section in march.limits:
        def moves(plan):
            free = [i for i, at in enumerate(plan) if march.spots[at].pin is None]
            return [squared_span(march, plan, i) for i in free if march.sections[i] == section]

        def cost(plan):
            return max(moves(plan), default=0), sum(moves(plan))

        least = min(map(cost, plans))
        plans = [plan for plan in plans if cost(plan) == least]
    return plans


def figures(march, plan):
    """One column of the comparison, by the label of each row."""
    players = range(len(plan))
    column = {"Longest stride": length(max(stride(march, plan, i) for i in players))}
    for section in march.sections:
        longest = max(stride(march, plan, i) for i in players if march.sections[i] == section)
        column[f"{section} (limit {length(limit_for(march, section))})"] = length(longest)
    column["Players over their limit"] = str(sum(is_over(march, plan, i) for i in players))
    column["Near collisions"] = str(len(near_collisions(march, plan)))
    return column


def player_row(charted, march, matched, plan, player):
    spot, section = march.spots[plan[player]], march.sections[player]
    notes = ["pinned"] * (spot.pin is not None) + ["exchanged"] * (plan[player] != matched[player])
    if spot.via:
        notes.append(f"{'via' if charted.spots[plan[player]].via else 'bent via'} {place(spot.via)}")
    notes += [f"OVER THE LIMIT of {length(limit_for(march, section))}"] * is_over(march, plan, player)
    row = [f"P{player}", section, place(march.starts[player]), place(spot.at)]
    return row + [length(stride(march, plan, player))] + [", ".join(notes)] * bool(notes)


def smallest_gap(march, plan, players):
    """Of the near collisions that any of these players is in, or the clearance if there are none."""
    gaps = (gap for a, b, gap, _ in near_collisions(march, plan) if a in players or b in players)
    return min(gaps, default=march.clearance)


def allowed_exchanges(march, plans, plan):
    """Yields each plan that's one exchange away, if it achieves something and brings nobody closer."""
    for pair in itertools.combinations(range(len(plan)), 2):
        traded = dict(zip(pair, reversed(pair)))
        after = tuple(plan[traded.get(i, i)] for i in range(len(plan)))
        if after not in plans or any(is_over(march, after, i) for i in pair):
            continue
        old_gap, new_gap = (smallest_gap(march, each, pair) for each in (plan, after))
        old_count, new_count = (len(near_collisions(march, each)) for each in (plan, after))
        old_move, new_move = (max(squared_span(march, each, i) for i in pair) for each in (plan, after))
        if new_gap >= old_gap and (new_count < old_count or (new_move < old_move and new_gap == march.clearance)):
            yield after


def reachable(march, plans, start, exchanges):
    """The plans that exactly this many allowed exchanges can lead to."""
    reached = {start}
    for _ in range(exchanges):
        reached = {after for plan in reached for after in allowed_exchanges(march, plans, plan)}
    return reached


def with_via(march, plan, player, via):
    return march._replace(spots=[spot._replace(via=via) if at == plan[player] else spot for at, spot in enumerate(march.spots)])


def gaps_of(march, plan, player):
    return [gap for a, b, gap, _ in near_collisions(march, plan) if player in (a, b)]


def allowed_bends(march, plan, player):
    """Yields each allowed halfway point, after the figures that rank it."""
    start, halfway, end = path(march, plan, player)
    before = gaps_of(march, plan, player)
    if not before or march.spots[plan[player]].via or start == end:
        return
    step = math.ceil(march.clearance / 2)
    for via in itertools.product(*([n // 2 + i * step for i in range(-8, 9)] for n in halfway)):
        bent = with_via(march, plan, player, via)
        if max(map(abs, via)) <= MAX_LENGTH and not is_over(bent, plan, player):
            after = gaps_of(bent, plan, player)
            if len(after) < len(before) and all(gap >= min(before) for gap in after):
                yield len(after), squared_span(bent, plan, player), via


def with_bends(march, plan):
    """The march with the halfway points that --bend should find."""
    before = None
    while march != before:
        before = march
        for player in range(len(plan)):
            if best := min(allowed_bends(march, plan, player), default=None):
                march = with_via(march, plan, player, best[-1])
    return march


def tight_pictures(outcome, a, b):
    """The titles of the pictures in which the two stand too close."""
    march = outcome.charted
    places = {f"Set {outcome.number}": march.starts, f"Set {outcome.number + 1}": ends(outcome)}
    return [title for title, at in places.items() if paths.squared_distance(at[a], at[b]) < march.clearance**2]


def ends(outcome):
    return [outcome.charted.spots[at].at for at in outcome.plan]


def count_bends(outcome):
    return sum(before != after for before, after in zip(outcome.charted.spots, outcome.bent.spots))


def exit_code(outcomes):
    """0 if every march is safe, and otherwise 1."""
    columns = [figures(outcome.bent, outcome.plan) for outcome in outcomes]
    return int(any(column[row] != "0" for column in columns for row in ("Near collisions", "Players over their limit")))


# Checking what was printed


def cells(table):
    return [re.split("  +", line.strip()) for line in table.splitlines()]


def explain_moves(march, rows, matched_column, may_bend):
    """Returns each matching, final plan and bent march that would print these rows and that column."""
    plans = every_plan(march)
    return [
        (matched, plan, bent)
        for plan in plans if [place(march.spots[at].at) for at in plan] == [row[3] for row in rows]
        for bent in [with_bends(march, plan) if may_bend else march]
        for matched in best_matchings(march, plans)
        if rows == [player_row(march, bent, matched, plan, i) for i in range(len(plan))]
        and matched_column == figures(march, matched)
    ]


def check_comparison(outcome, heading, rows, may_bend):
    march, bends = outcome.charted, count_bends(outcome)
    columns = [figures(march, plan) for plan in (by_old_rule(march), outcome.matched, outcome.plan)]
    columns += [figures(outcome.bent, outcome.plan)] * may_bend
    assert heading[3:] == [f"After {bends} bend{'s' * (bends != 1)}"] * may_bend
    assert {label: rest for label, *rest in rows} == {label: [column[label] for column in columns] for label in columns[0]}


def check_exchanges(outcome, explanations):
    march, matched, plan, exchanges = outcome.charted, outcome.matched, outcome.plan, outcome.exchanges
    players, plans = range(len(plan)), every_plan(march)
    moved = [i for i in players if plan[i] != matched[i]]
    saved = len(near_collisions(march, matched)) - len(near_collisions(march, plan))
    assert len(moved) / 2 <= exchanges and (saved > 0 if exchanges else saved == 0)
    assert any(after in reachable(march, plans, before, exchanges) for before, after, _ in explanations)
    assert not any(is_over(march, plan, i) for i in moved)
    assert smallest_gap(march, plan, players) >= smallest_gap(march, matched, players)


def check_near_collisions(outcome, text):
    heading, *lines = text.splitlines()
    march = outcome.bent
    collisions, clearance = near_collisions(march, outcome.plan), length(march.clearance)
    assert heading == (f"Still passing closer than {clearance}:" if collisions else f"Nobody passes closer than {clearance}.")
    assert len(lines) == len(collisions)
    for line, (a, b, gap, when) in zip(lines, collisions):
        titles = tight_pictures(outcome, a, b)
        ending = f", standing too close in {' and '.join(titles)}" if titles else ""
        assert line.endswith(ending)
        words, printed = line.removesuffix(ending).rsplit(" ", 1)
        assert words == f"  P{a} and P{b}, {length(gap)} apart at count"
        assert abs(Fraction(printed) - when * march.counts) <= Fraction(1, 20)


def check_sheet(march, number, sheet, may_bend):
    """Returns the Outcome that it shows."""
    title, moves, comparison, trouble = sheet.split("\n\n")
    assert title == f"Set {number} -> Set {number + 1}, {march.counts:,} count{'s' * (march.counts > 1)}"

    # Matchings can tie and spots can coincide, so any explanation of the sheet will do.
    heading, *compared = cells(comparison)
    explanations = explain_moves(march, cells(moves)[1:], {row[0]: row[2] for row in compared}, may_bend)
    assert explanations
    matched, plan, bent = explanations[0]
    outcome = Outcome(number, march, bent, matched, plan, exchanges=int(heading[2].split()[1]))

    check_comparison(outcome, heading, compared, may_bend)
    check_exchanges(outcome, explanations)
    check_near_collisions(outcome, trouble)
    return outcome


def check_run(show, run, may_bend):
    """Returns each march's Outcome."""
    sheets, starts, outcomes = run.stdout.split("\n\n\n"), show.starts, []
    assert run.stderr == "" and len(sheets) == len(show.pictures)
    for number, (sheet, picture) in enumerate(zip(sheets, show.pictures)):
        march = March(show.sections, show.limits, show.clearance, starts, picture.spots, picture.counts, picture.limit)
        outcomes.append(check_sheet(march, number, sheet, may_bend))
        starts = ends(outcomes[-1])
    assert run.returncode == exit_code(outcomes)
    return outcomes


# Drawing a show, and writing its chart


def draw_lines(rng, spots, limit, is_last):
    """Returns a picture's lines, each as its first word, its lengths and the player that it names, if any."""
    lines = [(spot.section, spot.at, spot.pin) for spot in spots]
    for spot in spots:
        if spot.via:
            lines.insert(rng.randint(0, len(lines)), ("via", spot.via, spot.pin))
    if limit is not None:
        # It can only be a picture's last line if no march follows.
        lines.insert(rng.randint(0, len(lines) - (not is_last)), ("limit", [limit], None))
    return lines


def draw_show(rng, has_vias=False, has_limits=False):
    # A coarse grid makes ties and shared spots common. The widest reaches the largest coordinates.
    step, reach = rng.choice([(1, 3), (250, 4), (1, 4000), (MAX_LENGTH // 4, 4)])
    longest = step * reach

    def point():
        return step * rng.randint(-reach, reach), step * rng.randint(-reach, reach)

    def picture(is_last):
        spots = [Spot(section, point(), i if rng.random() < 0.2 else None, None) for i, section in enumerate(sections)]
        if has_vias:
            spots = [spot._replace(pin=i, via=point()) if rng.random() < 0.3 else spot for i, spot in enumerate(spots)]
        rng.shuffle(spots)
        counts = rng.choice([1, 2, 3, 8, 100_000])
        limit = rng.randint(0, longest) if has_limits and rng.random() < 0.7 else None
        return Picture(spots, counts, limit, draw_lines(rng, spots, limit, is_last))

    limits = {name: rng.choice([rng.randint(0, longest), longest]) for name in ("flute", "tuba", "unused")}
    sections = rng.choices(["flute", "tuba"], [2, 1], k=rng.randint(1, 6))
    clearance, starts, marches = rng.randint(0, longest // 2), [point() for _ in sections], rng.randint(1, 3)
    return Show(sections, limits, clearance, starts, [picture(number == marches - 1) for number in range(marches)])


def write_chart(show):
    def line(word, lengths, player=None):
        return " ".join([word, *map(length, lengths)] + [f"P{player}"] * (player is not None))

    lines = [line("clearance", [show.clearance]), *(line(f"section {name}", [n]) for name, n in show.limits.items())]
    lines += ["start Set 0", *(line(show.sections[i], at, i) for i, at in enumerate(show.starts))]
    for number, picture in enumerate(show.pictures, 1):
        lines += [f"march {picture.counts} to Set {number}", *(line(*each) for each in picture.lines)]
    return "\n".join(lines)


# Running the shows


def cases_in(outcome):
    """Counts the things that the shows have to include often enough for their checks to mean anything."""
    charted, bent, plan = outcome.charted, outcome.bent, outcome.plan
    vias = sum(spot.via is not None for spot in charted.spots)
    seen = Counter(exchanges=outcome.exchanges, bends=count_bends(outcome), vias=vias)
    for a, b, _, _ in near_collisions(bent, plan):
        seen[f"too close in {len(tight_pictures(outcome, a, b))}"] += 1
    if charted.limit is not None:
        for i in range(len(plan)):
            was_over = is_over(bent._replace(limit=None), plan, i)
            seen["newly over"] += is_over(bent, plan, i) and not was_over
            seen["only over their instrument's"] += was_over and stride(bent, plan, i) <= charted.limit
    return seen


def try_show(show, may_bend=False):
    """Runs the program on the show and checks it. Returns the cases that were seen."""
    chart = write_chart(show)
    run = subprocess.run([os.environ["PROGRAM"]] + ["--bend"] * may_bend, input=chart, text=True, capture_output=True, timeout=60)
    try:
        outcomes = check_run(show, run, may_bend)
    except AssertionError:
        print(chart, run.stdout, run.stderr, sep="\n\n")
        raise
    return sum(map(cases_in, outcomes), Counter([f"exit code {run.returncode}"]))


seen = Counter()
for seed in range(600):
    seen += try_show(draw_show(random.Random(seed)))
for seed in range(600, 900):
    seen += try_show(draw_show(random.Random(seed), has_vias=seed % 3 != 0), may_bend=seed % 3 != 1)
assert all(seen[case] >= 50 for case in ("exchanges", "vias", "bends", "exit code 0", "exit code 1")), seen
assert all(seen[f"too close in {count}"] >= 5 for count in (0, 1, 2)), seen

seen = Counter()
for seed in range(900, 1200):
    seen += try_show(draw_show(random.Random(seed), has_vias=seed % 3 == 0, has_limits=True), may_bend=seed % 2 == 0)
assert all(seen[case] >= 20 for case in ("exchanges", "bends", "newly over", "only over their instrument's", "exit code 0")), seen
