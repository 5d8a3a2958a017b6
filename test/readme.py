#!/usr/bin/env python3
# Runs each program in README.md as it's shown, and with the changes that its readers would make.

import fractions
import pathlib
import random
import re
import subprocess
import unittest

readme = pathlib.Path("README.md").read_text()


def examples_in(text):
    """Returns each program, with the output that's shown below it."""
    return re.findall(r"```stet\n(.*?)```\n```text\n(.*?)```", text, re.DOTALL)


def program_under(heading):
    section = readme.partition(f"# {heading}\n")[2].partition("\n## ")[0]
    assert len(examples_in(section)) == 1, f"README.md needs one program under {heading}"
    return examples_in(section)[0][0]


def changed(program, old, new):
    assert program.count(old) == 1, f"the program should have `{old}` once"
    return program.replace(old, new)


def drawn_feed(rng):
    """Returns a few trades in order, each as (second, value, quantity)."""
    seconds = sorted(rng.choices(range(10), k=rng.randint(1, 8)))
    return [(at, rng.randint(1, 99), rng.choice([0, 100, rng.randint(1, 450)])) for at in seconds]


def run(program):
    source = pathlib.Path("tmp/readme.stet")
    source.parent.mkdir(exist_ok=True)

    # In a subfolder, `import bars` sees just what a user would, without a slow `stet add`.
    source.write_text(program.replace("import local/bars", "import bars"))
    return subprocess.check_output(["stet", "run", source], text=True)


class AsShown(unittest.TestCase):
    def test_each_program_prints_what_is_shown_below_it(self):
        self.assertEqual(len(examples_in(readme)), readme.count("```stet"))
        for program, shown in examples_in(readme):
            self.assertEqual(run(program), shown)


class StoppingEarly(unittest.TestCase):
    def test_the_first_section_warns_of_unread_bars(self):
        first_section = readme.partition("\n## ")[0]
        self.assertTrue(re.search("once.*unread are lost", first_section), "it has no warning")

    def test_the_bar_whose_save_failed_is_saved_later_with_the_rest(self):
        printed = run(program_under("Stopping early"))
        self.assertIn("2 bars left", printed)
        saved = re.findall(r"saved quantity (\d+), average (\d+)", printed)
        self.assertEqual(saved, [("100", "10")] * 3 + [("100", "15")])

    def test_each_bar_is_saved_once_and_in_order_whichever_saves_fail(self):
        rng = random.Random(1)
        for _ in range(12):
            feed, failing = drawn_feed(rng), rng.sample(range(1, 15), rng.randint(1, 9))
            program = program_under("Stopping early")
            program = changed(program, "[(1, 10, 350), (2, 20, 50)]", str(feed))
            printed = run(changed(program, "[2, 3]", str(failing)))

            units = [value for _, value, quantity in feed for _ in range(quantity)]
            totals = [sum(units[end - 100 : end]) for end in range(100, len(units) + 1, 100)]
            expected = [("100", str(round(fractions.Fraction(total, 100)))) for total in totals]
            saved = re.findall(r"saved quantity (\d+), average (\d+)", printed)
            self.assertEqual(saved, expected, (feed, failing))
            self.assertIn(f"still open: {len(units) % 100}\n", printed)


def new_york(period, earlier_trades):
    """Returns the program with more trades before noon, as (hour, minute, quantity)."""
    program = changed(program_under("Trading hours"), "Periods(24h)", f"Periods({period})")
    noon = re.search(r"    trade = .*\n.*daily\.add\(trade\).*\n", program)[0]
    earlier = "".join(
        changed(changed(noon, "12, 0", f"{hour}, {minute}"), "day.day", str(quantity))
        .replace("trade", f"trade_{at}")
        for at, (hour, minute, quantity) in enumerate(earlier_trades)
    )
    return changed(program, noon, earlier + noon)


def total_of(pattern, printed):
    return sum(int(quantity) for quantity in re.findall(pattern, printed))


# Each of these runs one program with drawn trades. It returns the quantity that the program
# printed, and the quantity that it was given.


def vary_first_program(rng):
    feed = drawn_feed(rng)
    printed = run(changed(program_under("bars"), "[(1, 10, 60), (2, 20, 170)]", str(feed)))
    shown = 100 * printed.count("average") + total_of(r"(\d+) carried forward", printed)
    return shown, sum(quantity for _, _, quantity in feed)


def vary_stopping_early(rng):
    feed = drawn_feed(rng)
    program = program_under("Stopping early")
    printed = run(changed(program, "[(1, 10, 350), (2, 20, 50)]", str(feed)))
    shown = total_of(r"(?:quantity|still open:) (\d+)", printed)
    return shown, sum(quantity for _, _, quantity in feed)


def vary_target(rng):
    program = program_under("Changing the volume target")
    program = re.sub(r"quantity: \d+", lambda _: f"quantity: {rng.randint(0, 450)}", program)
    shown = total_of(r"(?:bar of|still open:) (\d+)", run(program))
    return shown, total_of(r"quantity: (\d+)", program)


def vary_minutes_and_hours(rng):
    minutes, last, step = rng.randint(1, 7), rng.randint(1, 20_000), rng.choice([1, 50, 2_500])
    program = program_under("Minutes and hours from one feed")
    program = changed(program, "Periods(1m)", f"Periods({minutes}m)")
    program = changed(program, "Periods(1h)", f"Periods({minutes * rng.randint(1, 20)}m)")
    printed = run(changed(program, "0..=7200", f"0..={last} by {step}"))
    return total_of(r"(?:quantity|still open:) (\d+)", printed), last // step + 1


def vary_new_york(rng):
    minutes = sorted(rng.sample(range(9 * 60 + 30, 12 * 60), rng.randint(1, 4)))
    trades = [(*divmod(minute, 60), rng.randint(1, 999)) for minute in minutes]
    printed = run(new_york(f"{rng.randint(1, 200)}m", trades))

    # The weekend's trades are refused, and the noon ones are of the day's date.
    given = sum(day + sum(quantity for _, _, quantity in trades) for day in [11, 12, 15, 16])
    return total_of(r"quantity (\d+)", printed), given


class OtherPeriodsAndTrades(unittest.TestCase):
    def test_each_program_accounts_for_all_that_it_is_given(self):
        varied = [
            vary_first_program,
            vary_stopping_early,
            vary_target,
            vary_minutes_and_hours,
            vary_new_york,
        ]
        self.assertEqual(len(varied), len(examples_in(readme)), "each program needs varying")
        for vary in varied:
            with self.subTest(vary.__name__):
                for seed in range(8):
                    self.assertEqual(*vary(random.Random(seed)), f"with the seed {seed}")

    def test_new_york_by_the_hour_prints_a_morning_trade(self):
        printed = run(new_york("1h", [(10, 0, 500)]))
        thursday = re.findall(r"Thu (\S+) to (\S+) .* quantity (\d+)", printed)
        self.assertEqual(thursday, [
            ("09:30", "10:30", "500"),
            ("10:30", "11:30", "0"),
            ("11:30", "12:30", "11"),
            ("12:30", "13:30", "0"),
            ("13:30", "14:30", "0"),
            ("14:30", "15:30", "0"),
            ("15:30", "16:00", "0"),
        ])


def retuned(windows, target, events):
    """Returns what's printed when trades are added, and targets are changed in README.md's way.

    Each event is ("add", second, quantity) or ("change", second, target).
    """
    time = "Moment.from_seconds({})".format
    hours = ", ".join(f"bars.Window {{ open: {time(a)}, close: {time(b)} }}" for a, b in windows)
    lines = [f"var builder = Builder(:volume({target}), bars.Schedule([{hours}]))"]
    for kind, second, amount in events:
        if kind == "add":
            trade = f"Observation {{ time: {time(second)}, value: 1, quantity: {amount} }}"
            lines.append(f"print(builder.add({trade}))")
        else:
            lines.append(f"change_target(edit builder, {amount}, {time(second)})")
        lines.append('Console.print("{builder.open?.quantity() else 0} open")')

    functions = program_under("Changing the volume target").partition("fn main()")[0]
    return run(functions + "fn main() {\n  " + "\n  ".join(lines) + "\n}\n").splitlines()


class ChangingTheTarget(unittest.TestCase):
    windows = [(0, 100), (200, 300)]

    def test_overnight_the_open_bar_is_partial(self):
        self.assertEqual(
            retuned(self.windows, 100, [("add", 5, 60), ("change", 150, 50), ("add", 210, 70)]),
            ["60 open", "a partial bar of 60", "0 open", "a full bar of 50", "20 open"],
        )

    def test_while_its_window_is_open_it_is_not(self):
        self.assertEqual(
            retuned(self.windows, 100, [("add", 5, 60), ("change", 50, 50), ("add", 60, 70)]),
            ["60 open", "a full bar of 60", "0 open", "a full bar of 50", "20 open"],
        )

    def test_a_bar_is_partial_just_when_a_close_came_before_its_target(self):
        rng = random.Random(1)
        windows = [(0, 10), (20, 30), (30, 35), (50, 60), (61, 80)]
        for _ in range(12):
            events, expected, target, held, close = [], [], 5, 0, None
            for second in sorted(rng.choices(range(90), k=60)):
                if held > 0 and close <= second:
                    expected.append(f"a partial bar of {held}")
                    held = 0

                close = next((end for start, end in windows if start <= second < end), None)
                if close is not None and rng.random() < 0.6:
                    events.append(("add", second, rng.randint(1, 9)))
                    full, held = divmod(held + events[-1][2], target)
                    expected += [f"a full bar of {target}"] * full
                else:
                    target = rng.randint(1, 9)
                    events.append(("change", second, target))
                    if held >= target:
                        expected.append(f"a full bar of {held}")
                        held = 0

                expected.append(f"{held} open")

            self.assertEqual(retuned(windows, 5, events), expected, events)


unittest.main()
