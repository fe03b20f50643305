"""Runs the built daemon on the fake sensor's samples. Its argument is the folder that has both."""
import contextlib
import fcntl
import itertools
import math
import os
import random
import resource
import select
import signal
import socket
import subprocess
import sys
import tempfile
import termios
import time
import tty
import unittest

BUILT = sys.argv.pop(1)
# Each gesture of layer 0, and then each of layer 1, with its events.
ROUND = [
    ("puff", ["press jump", "release jump"]), ("hard-puff", ["press fire", "release fire"]),
    ("held-puff", ["press run", "release run"]), ("double-puff", ["press reload", "release reload"]),
    ("sip", ["press crouch", "release crouch"]), ("hard-sip", []),
    ("puff", ["press run"]), ("hard-puff", ["press fire", "release fire"]),
    ("sip", ["press menu", "release menu"]), ("puff", ["release run"]), ("hard-sip", []),
]
PROMPTS = [
    "Rest, with the tube in your mouth.", "Give 3 soft puffs.", "Give 3 hard puffs.",
    "Give 3 soft sips.", "Give 3 hard sips.", "Ready.",
]
LOST = "The resting pressure may be lost, so we'll calibrate again."
UNSENT = "Couldn't send an event."
USUAL_PEAKS = (200, 520, -160, -420)
PERIOD_US = 10_000
FAKE_SENSOR_PERIOD_US = 5_000


# ---- Making its input ----

def samples(*gestures):
    return subprocess.check_output([f"{BUILT}/fake_sensor", *gestures], text=True)


def samples_until_mid_breath():
    """These stop 1 s into a held puff, of which the fake sensor has 0.5 s more, and then a pause of 0.7 s."""
    lines = samples("held-puff").splitlines(keepends=True)
    return "".join(lines[:-samples_in(0.5 + 0.7, FAKE_SENSOR_PERIOD_US)])


def samples_in(seconds, period_us=PERIOD_US):
    return round(seconds * (1_000_000 / period_us))


def stay(pressure, seconds, period_us=PERIOD_US):
    return [pressure] * samples_in(seconds, period_us)


def before(seconds, pressures):
    return pressures[:samples_in(seconds)]


def breath(rest, offset):
    return stay(rest + offset, 0.2) + stay(rest, 0.6)


def trembling(peak):
    """A breath of 0.3 s that dies away over 3 s, with a tremor of 20% at 8 Hz."""
    times = [i / 100 for i in range(samples_in(3))]
    return [round(2000 + peak * min(1, math.exp((0.3 - t) / 0.5)) * (1 + 0.2 * math.sin(16 * math.pi * t))) for t in times]


def rest_until(seconds, pressures):
    return pressures + stay(2000, seconds - len(pressures) / 100)


def calibration_breaths(rest, peaks=USUAL_PEAKS):
    return [each for peak in peaks for each in breath(rest, peak) * 3]


def calibration(rest, peaks=USUAL_PEAKS):
    return stay(rest, 2.5) + calibration_breaths(rest, peaks)


def timed(pressures, period_us=PERIOD_US):
    """Gives them a period apart, from time 0. A None is a sample that's lost."""
    return "".join(f"{i * period_us} {each}\n" for i, each in enumerate(pressures) if each is not None)


def with_lines(text, *extra):
    """Puts each (seconds, line) just before the sample that has that time."""
    for seconds, line in extra:
        at = text.index(f"\n{round(seconds * 1e6)} ")
        text = f"{text[:at]}\n{line}{text[at:]}"
    return text


READY_AT_13_S = calibration(2000) + stay(2000, 0.9)


def ways_to_lose_rest(draw, rest):
    """Each has the pressures that lead there from `rest`, and where the sensor then rests."""
    sign = draw.choice([1, -1])
    peak = 200 if sign > 0 else -160
    far, near = rest + sign * draw.randint(100, 3000), rest + sign * draw.randint(50, 79)
    quick_breaths = [rest + sign * (i // 20) + (peak if i % 60 < 20 else 0) for i in range(draw.randint(1100, 1500))]
    return {
        "a jump": ([], far),
        "a jump while unplugged": (stay(None, draw.uniform(0.1, 60)), draw.choice([far, near])),
        "a jump that completes a double": (stay(rest + peak, 0.1) + stay(rest, 0.1), far),
        "a small jump, and then a breath": (stay(near, draw.uniform(0, 60)) + stay(near + peak, 0.2), near),
        "drift during a hold": (stay(rest + peak, draw.uniform(0.1, 25)), near),
        "drift during quick breaths": (quick_breaths, rest + sign * (len(quick_breaths) // 20)),
        "a breath that crept up": ([rest - sign * (i // 50) for i in range(draw.randint(5500, 9000))], rest),
    }


# ---- Reading its events ----

def events(output):
    return [line.split(" ", 1)[1] for line in output.splitlines()]


def longest_press_ms(output):
    pressed_at, longest = {}, 0
    for at, action, button in map(str.split, output.splitlines()):
        ms = round(float(at) * 1000)
        if action == "press":
            pressed_at[button] = ms
        else:
            longest = max(longest, ms - pressed_at.pop(button))
    assert not pressed_at
    return longest


# ---- Running it ----

def as_file(text):
    """A pipe could run dry on a busy machine, which the daemon would rightly take as a lost sensor."""
    file = tempfile.TemporaryFile("w+")
    file.write(text)
    file.seek(0)
    return file


def run(text, **options):
    pipes = dict(stdout=subprocess.PIPE, stderr=subprocess.PIPE)
    with as_file(text) as file:
        return subprocess.run([f"{BUILT}/daemon"], stdin=file, text=True, **{"timeout": 120, **pipes, **options})


def send(daemon, text):
    daemon.stdin.write(text)
    daemon.stdin.flush()


@contextlib.contextmanager
def running(text="", **options):
    """Starts the daemon, sends it the text and leaves its input open. After a minute, it's killed and the test fails."""
    pipes = dict(stdin=subprocess.PIPE, stdout=subprocess.PIPE, stderr=subprocess.DEVNULL)
    daemon = subprocess.Popen([f"{BUILT}/daemon"], text=True, cwd=BUILT, **{**pipes, **options})

    def give_up(*_):
        daemon.kill()
        raise AssertionError("the daemon was still running after a minute")

    signal.signal(signal.SIGALRM, give_up)
    signal.alarm(60)
    try:
        with daemon:
            if text:
                send(daemon, text)
            yield daemon
    finally:
        signal.alarm(0)


def repeat_until(daemon, lines, expected, pause):
    """Sends the lines again and again, for up to 2 s, until the daemon has printed as much as expected."""
    sent, began = "", time.monotonic()
    while len(sent) < len(expected) and time.monotonic() - began < 2:
        os.write(daemon.stdin.fileno(), lines.encode())
        if select.select([daemon.stdout], [], [], pause)[0]:
            sent += os.read(daemon.stdout.fileno(), 4096).decode()
    return sent


# ---- Outputs that are slow, full or gone ----

def unread_bytes(pipe):
    return int.from_bytes(fcntl.ioctl(pipe, termios.FIONREAD, bytes(4)), sys.byteorder)


@contextlib.contextmanager
def outlet(kind, is_blocking):
    """Gives both ends of something that the daemon could be told to write to."""
    make = {"pipe": os.pipe, "terminal": os.openpty, "socket": lambda: [end.detach() for end in socket.socketpair()]}
    reading, writing = make[kind]()
    if kind == "terminal":
        tty.setraw(writing)
    os.set_blocking(writing, is_blocking)
    with open(reading, "rb", 0) as reader, open(writing, "wb", 0) as writer:
        yield reader, writer


OUTLETS = list(itertools.product(["pipe", "terminal", "socket"], [True, False]))


def stop_at_each_write(pipe):
    """Has this process sent SIGSTOP whenever the pipe's reading end gets more."""
    fcntl.fcntl(pipe, fcntl.F_SETOWN, os.getpid())
    fcntl.fcntl(pipe, fcntl.F_SETSIG, signal.SIGSTOP)
    fcntl.fcntl(pipe, fcntl.F_SETFL, os.O_ASYNC)


def limit_files_to(size):
    return lambda: resource.setrlimit(resource.RLIMIT_FSIZE, (size, size))


class CalibrationTest(unittest.TestCase):
    def test_a_failed_calibration_starts_again(self):
        silence = timed(stay(2000, 17.5, FAKE_SENSOR_PERIOD_US), FAKE_SENSOR_PERIOD_US)
        result = run(silence + samples("hard-sip", "sip"))
        self.assertEqual(result.stderr.splitlines(), [
            "Rest, with the tube in your mouth.", "Give 3 soft puffs.", "No puff came through.",
            "Rest, and we'll start again.", "Give 3 soft puffs.", "Give 3 hard puffs.",
            "Give 3 soft sips.", "Give 3 hard sips.", "Ready.", "Layer 1.",
        ])
        self.assertEqual(events(result.stdout), ["press menu", "release menu"])

    def test_the_breath_that_fails_a_calibration_doesnt_spoil_the_next(self):
        period = FAKE_SENSOR_PERIOD_US

        def puff(peak):
            tail = [2000 + round(peak * 0.92**i) for i in range(samples_in(0.4, period))]
            return stay(2000, 1, period) + stay(2000 + peak, 0.3, period) + tail

        pressures = stay(2000, 2, period) + puff(200) * 3 + puff(280) * 3
        pressures += [int(line.split()[1]) for line in samples("puff").splitlines()]
        result = run(timed(pressures, period))
        self.assertEqual(result.stderr.splitlines()[3:], [
            "The hard puffs were too like the soft ones.", "Rest, and we'll start again.",
            "Give 3 soft puffs.", "Give 3 hard puffs.", "Give 3 soft sips.", "Give 3 hard sips.", "Ready.",
        ])
        self.assertEqual(events(result.stdout), ["press jump", "release jump"])

    def test_it_asks_again_after_two_stray_bumps(self):
        bumps = stay(2000, 2.5) + breath(2000, 12) * 2 + breath(2000, 200)
        result = run(timed(bumps + calibration(2000) + breath(2000, 12) + breath(2000, 200)))
        self.assertEqual(result.stderr.splitlines(), PROMPTS[:2] + PROMPTS[1:])
        self.assertEqual(events(result.stdout), ["press jump", "release jump"])

    def test_each_trembling_breath_counts_once(self):
        given = stay(2000, 2.5) + [each for peak in (400, 1000, -320, -840) for each in trembling(peak) * 3]
        for breaths in range(13):
            self.assertEqual(run(timed(before(2.5 + 3 * breaths, given))).stderr.splitlines(), PROMPTS[:2 + breaths // 3])

        result = run(timed(rest_until(40, given) + breath(2000, 400) + breath(2000, -320)))
        self.assertEqual(result.stdout.splitlines(), [
            "40.400 press jump", "40.440 release jump", "40.920 press crouch", "41.000 release crouch",
        ])
        self.assertEqual(result.stderr.splitlines(), PROMPTS)

    def test_weak_sips_count_after_puffs_that_i_let_go_of_slowly(self):
        tail = list(range(2100, 2000, -1))
        given = stay(2000, 2.5) + (stay(2400, 0.2) + tail) * 3 + (stay(3000, 0.2) + tail) * 3 + stay(2000, 2)
        for sips, peak in enumerate([-80] * 3 + [-200] * 3, start=1):
            given += breath(2000, peak)
            self.assertEqual(run(timed(given)).stderr.splitlines(), PROMPTS[:4 + sips // 3])

        given = rest_until(17, given) + breath(2000, -80)
        self.assertEqual(run(timed(given)).stderr.splitlines(), PROMPTS)
        for hard_sip in [[1800], breath(2000, -200)]:
            result = run(timed(given + hard_sip))
            self.assertEqual(result.stdout.splitlines(), ["17.120 press crouch", "17.200 release crouch"])
            self.assertEqual(result.stderr.splitlines(), PROMPTS + ["Layer 1."])

    def test_a_spoiled_calibration_starts_again_even_if_samples_are_lost_now_and_then(self):
        whole = rest_until(2.5, stay(2000, 1) + stay(2200, 0.2)) + breath(2000, 200) * 20
        lossy = [None if i % samples_in(10) >= samples_in(9.9) else each for i, each in enumerate(whole)]
        failed = ["No puff came through.", "Rest, and we'll start again."]
        for given, fails_at in [(whole, 17), (lossy, 17.11)]:
            self.assertEqual(run(timed(before(fails_at, given))).stderr.splitlines(), PROMPTS[:2])
            self.assertEqual(run(timed(before(fails_at + 0.01, given))).stderr.splitlines(), PROMPTS[:2] + failed)

    def test_an_unplugged_sensor_fails_no_calibration(self):
        given = stay(2000, 2.5) + stay(None, 60) + stay(2000, 1) + calibration_breaths(2000)
        but_for_the_last_sip = given[:-len(breath(2000, -420))]
        self.assertEqual(run(timed(but_for_the_last_sip)).stderr.splitlines(), PROMPTS[:-1])
        self.assertEqual(run(timed(given)).stderr.splitlines(), PROMPTS)

    def test_the_rest_never_ends_if_samples_are_lost_every_2_s(self):
        lossy = (stay(2000, 2) + stay(None, 0.1)) * 30
        for given, said in [(lossy, PROMPTS[:1]), (stay(2000, 2.01), PROMPTS[:2])]:
            result = run(timed(given))
            self.assertEqual((result.stdout, result.stderr.splitlines()), ("", said))


class PlayTest(unittest.TestCase):
    def test_two_hours_of_drift_and_tiring(self):
        result = run(samples(*[gesture for gesture, _ in ROUND] * 650))
        expected = [event for _, its_events in ROUND for event in its_events] * 650
        self.assertEqual(result.stderr.splitlines(), PROMPTS + ["Layer 1.", "Layer 0."] * 650)
        self.assertEqual(result.returncode, 0)
        self.assertTrue(events(result.stdout) == expected, "a gesture was misread")
        self.assertGreater(float(result.stdout.splitlines()[-1].split()[0]), 7200)

    def test_the_slowest_drift_presses_nothing_though_my_breaths_are_weak(self):
        given = rest_until(125, calibration(2000, (10, 30, -10, -30))) + breath(2000, 10) + breath(2000, -10)
        drift = [max(0, (i - samples_in(13)) // samples_in(10)) for i in range(len(given))]
        for sign in [1, -1]:
            result = run(timed(each + sign * drift[i] + i % 3 - 1 for i, each in enumerate(given)))
            self.assertEqual(result.stdout.splitlines(), [
                "125.400 press jump", "125.440 release jump", "125.920 press crouch", "126.000 release crouch",
            ])
            self.assertEqual(result.stderr.splitlines(), PROMPTS)

    def test_a_rebound_is_a_breath(self):
        fire = ["13.000 press fire", "13.200 release fire"]
        for rebound, expected in [(1920, fire + ["13.230 press crouch", "13.270 release crouch"]), (1921, fire)]:
            result = run(timed(READY_AT_13_S + stay(2520, 0.2) + stay(rebound, 0.03) + stay(2000, 1)))
            self.assertEqual(result.stdout.splitlines(), expected)


class LayerTest(unittest.TestCase):
    def test_the_game_chooses_my_layer(self):
        text = timed(READY_AT_13_S + [each for peak in (200, -160, -420, -160) for each in breath(2000, peak)])
        result = run(with_lines(text, (5, "layer 1"), (12.5, "layer 1"), (12.5, "layer 1"), (13.5, "layer 7")))
        self.assertEqual(result.stdout.splitlines(), [
            "13.120 press run", "13.920 press menu", "14.000 release menu",
            "15.520 press crouch", "15.600 release crouch", "16.190 release run",
        ])
        said = PROMPTS + ["Layer 1.", "No layer 7.", "Layer 0."]
        self.assertEqual((result.stderr.splitlines(), result.returncode), (said, 0))

    def test_choices_are_ignored_during_each_calibration(self):
        text = timed(READY_AT_13_S + stay(1900, 30) + calibration(1900) + breath(1900, -160))
        plain, chosen = run(text), run(with_lines(text, *itertools.product([1, 5, 44, 50], ["layer 1", "layer 9"])))
        self.assertEqual((chosen.stdout, chosen.stderr, chosen.returncode), (plain.stdout, plain.stderr, 0))

    def test_calibrating_again_ends_my_latch_and_takes_me_to_layer_0(self):
        self.assertEqual(run(timed(READY_AT_13_S)).stderr.splitlines(), PROMPTS)
        self.assertEqual(run(timed(READY_AT_13_S + [1580])).stderr.splitlines(), PROMPTS + ["Layer 1."])

        latched = READY_AT_13_S + breath(2000, -420) + breath(2000, 200) + stay(2000, 45.4)
        result = run(timed(latched + breath(2000, 520) + stay(1900, 30) + calibration(1900) + breath(1900, -160)))
        self.assertEqual(result.stdout.splitlines(), [
            "13.920 press run", "60.000 press fire", "60.200 release fire", "60.920 press menu",
            "90.800 release run", "90.800 release menu", "103.020 press crouch", "103.100 release crouch",
        ])
        self.assertEqual(result.stderr.splitlines(), PROMPTS + ["Layer 1.", LOST] + PROMPTS)

    def test_too_tired_for_a_hard_sip_i_leave_layer_1_by_holding_a_breath(self):
        tired = calibration(2000, (80, 160, -70, -140))
        holding = READY_AT_13_S + breath(2000, -420) + breath(2000, -140) + stay(2110, 30.01)
        result = run(timed(holding + tired + breath(2000, -70)))
        self.assertEqual(result.stderr.splitlines(), PROMPTS + ["Layer 1.", LOST] + PROMPTS)
        self.assertEqual(events(result.stdout), [
            "press menu", "release menu", "press run", "release run", "press crouch", "release crouch",
        ])


class LostRestTest(unittest.TestCase):
    def test_i_get_out_of_a_button_that_a_jump_of_the_sensor_stuck(self):
        result = run(timed(READY_AT_13_S + stay(1900, 30) + calibration(1900) + stay(1740, 0.2) + stay(1900, 1)))
        self.assertEqual(result.stdout.splitlines(), [
            "13.120 press crouch", "43.000 release crouch", "55.220 press crouch", "55.300 release crouch",
        ])
        self.assertEqual((result.stderr.splitlines(), result.returncode), (PROMPTS + [LOST] + PROMPTS, 0))

    def test_a_small_jump_hides_my_soft_sips_until_i_hold_a_breath_to_calibrate_again(self):
        hidden = READY_AT_13_S + stay(2090, 1) + breath(2090, -160) * 50
        result = run(timed(hidden))
        self.assertEqual((result.stdout, result.stderr.splitlines()), ("", PROMPTS))

        result = run(timed(hidden + stay(2290, 30.01) + calibration(2090) + breath(2090, -160)))
        self.assertEqual(result.stdout.splitlines(), [
            "54.400 press run", "84.000 release run", "96.230 press crouch", "96.310 release crouch",
        ])
        self.assertEqual(result.stderr.splitlines(), PROMPTS + [LOST] + PROMPTS)

    def test_i_can_play_again_even_if_i_was_still_holding_when_asked_to_rest(self):
        holding = READY_AT_13_S + stay(2200, 35) + stay(2000, 12)
        result = run(timed(holding + calibration(2000) + stay(1840, 0.2) + stay(2000, 1)))
        self.assertEqual(result.stdout.splitlines(), [
            "13.400 press run", "43.000 release run", "72.220 press crouch", "72.300 release crouch",
        ])
        failed = PROMPTS[:2] + ["No puff came through.", "Rest, and we'll start again."]
        self.assertEqual(result.stderr.splitlines(), PROMPTS + [LOST] + failed + PROMPTS[1:])

    def test_however_and_however_often_rest_is_lost_i_only_have_to_wait_for_the_prompt(self):
        for seed in range(6):
            draw = random.Random(seed)
            pressures, rest = list(READY_AT_13_S), 2000
            for count, way in enumerate(draw.sample(list(ways_to_lose_rest(draw, rest)), 7), start=1):
                lead_in, rest = ways_to_lose_rest(draw, rest)[way]
                pressures += lead_in + stay(rest, 30.01)
                waited = run(timed(pressures))
                self.assertEqual(waited.stderr.count(PROMPTS[0]), count + 1, f"no prompt after {way}, seed {seed}")

                # The prompt to rest may have come at any time in that wait, so I wait for the next.
                for _ in range(3):
                    if not run(timed(pressures)).stderr.endswith(PROMPTS[1] + "\n"):
                        pressures += stay(rest, 1)
                pressures += calibration_breaths(rest) + breath(rest, 200) + breath(rest, -160)
                played = run(timed(pressures))
                self.assertLessEqual(longest_press_ms(played.stdout), 30_000)
                self.assertEqual(
                    events(played.stdout.removeprefix(waited.stdout)),
                    ["press jump", "release jump", "press crouch", "release crouch"],
                    f"after {way}, seed {seed}",
                )


class InputTest(unittest.TestCase):
    def test_the_end_of_input_or_a_bad_line_releases(self):
        for tail, code in [("", 0), ("oops\n", 1), ("5\n", 1), ("5 6", 1), ("9" * 30 + " 0\n", 1), ("0" * 99, 1)]:
            result = run(samples_until_mid_breath() + tail)
            self.assertEqual((events(result.stdout), result.returncode), (["press run", "release run"], code))

    def test_a_line_that_is_nearly_a_choice_ends_it(self):
        text = timed(READY_AT_13_S + stay(2200, 1))
        for line in ["layer", "layer ", "layer1", "layer  1", "layer\t1", "layer 01", "layer 12", "layer -1",
                     "layer x", "layer 1 ", "layer 1\r", "layer 1\0", " layer 1", "Layer 1"]:
            for seconds, expected in [(5, ""), (13.5, "13.400 press run\n13.490 release run\n")]:
                result = run(with_lines(text, (seconds, line)))
                self.assertEqual((result.stdout, result.returncode), (expected, 1), repr(line))
                self.assertEqual(result.stderr.splitlines()[-1], "Couldn't read a sample.")


class DeadlineTest(unittest.TestCase):
    def test_a_sensor_that_goes_silent_releases(self):
        # These fit in a pipe's buffer, so they're all written before the daemon has to wait.
        text = samples_until_mid_breath()
        self.assertLess(len(text), 65536)
        last_time = int(text.splitlines()[-1].split()[0]) / 1e6

        with running(text) as daemon:
            self.assertEqual(events(daemon.stdout.readline()), ["press run"])
            self.assertEqual(daemon.stdout.readline(), f"{last_time + 0.1:.3f} release run\n")
            daemon.stdin.close()
            self.assertEqual((daemon.stdout.read(), daemon.wait()), ("", 0))

    def test_stray_bytes_that_make_no_sample_dont_put_off_the_release(self):
        with running(samples_until_mid_breath()) as daemon:
            sent = os.read(daemon.stdout.fileno(), 100).decode()
            for _ in range(60):
                os.write(daemon.stdin.fileno(), b"0")
                if select.select([daemon.stdout], [], [], 0.04)[0]:
                    sent += os.read(daemon.stdout.fileno(), 100).decode()
                if "release" in sent:
                    break
            self.assertEqual(events(sent), ["press run", "release run"])

    def test_choices_dont_put_off_the_release_however_fast_they_come(self):
        expected = "13.400 press run\n13.590 release run\n"
        for lines, (copies, pause) in itertools.product(
            ["layer 0\n", "layer 7\n", "layer 1\nlayer 0\n"], [(1, 0.016), (4000, 0)],
        ):
            with self.subTest(lines=lines, copies=copies), running(timed(READY_AT_13_S + stay(2200, 0.5))) as daemon:
                self.assertEqual(repeat_until(daemon, lines * copies, expected, pause), expected)

    def test_once_the_release_is_due_a_sample_only_counts_if_one_more_read_finds_it(self):
        # A read takes 512 of these lines, and a file never keeps the daemon waiting.
        for copies, released in [(1, "14.000"), (500, "14.000"), (5000, "13.590")]:
            text = timed(READY_AT_13_S + stay(2200, 1) + [2000])
            text = with_lines(text, (13.5, "\n".join(["layer 1"] * copies)))

            # Each message stops the daemon, as a busy machine might. "Layer 1." does for longer than the signal timeout.
            with as_file(text) as file, outlet("pipe", True) as (reader, writer):
                with running(stdin=file, stderr=writer, preexec_fn=lambda: stop_at_each_write(reader)) as daemon:
                    for message in PROMPTS + ["Layer 1."]:
                        os.waitpid(daemon.pid, os.WUNTRACED)
                        time.sleep(0.3 if message == "Layer 1." else 0)
                        daemon.send_signal(signal.SIGCONT)
                    self.assertEqual(daemon.stdout.read(), f"13.400 press run\n{released} release run\n")
                self.assertEqual(reader.read(4096).decode().splitlines(), PROMPTS + ["Layer 1."])

    def test_a_tap_comes_up_when_the_sensors_clock_freezes(self):
        expected = "13.060 press crouch\n13.160 release crouch\n"
        with running() as daemon:
            began = time.monotonic()
            send(daemon, timed(READY_AT_13_S + stay(1840, 0.06) + [2000]))
            self.assertEqual(repeat_until(daemon, "13060000 2000\n", expected, 0.01), expected)
            self.assertGreaterEqual(time.monotonic() - began, 0.1)

    def test_no_button_outlasts_a_frozen_clock_whatever_is_down_and_however_the_samples_come(self):
        lead_ins = [
            ("crouch", stay(1840, 0.06) + [2000]),
            ("fire", [2520]),
            ("run", stay(2200, 0.5)),
            ("reload", stay(2200, 0.1) + stay(2000, 0.1) + [2200]),
            ("menu", breath(2000, -420) + stay(1840, 0.2)),
            ("run", breath(2000, -420) + breath(2000, 200)),
        ]
        for (button, lead_in), (copies, pause) in itertools.product(lead_ins, [(1, 0.07), (3, 0), (2000, 0)]):
            text = timed(READY_AT_13_S + lead_in)
            frozen, pressure = map(int, text.splitlines()[-1].split())
            expected = run(text).stdout.splitlines()[0] + f"\n{frozen / 1e6 + 0.1:.3f} release {button}\n"
            with self.subTest(button=button, copies=copies), running(text) as daemon:
                noisy = f"{frozen} {pressure - 1}\n{frozen} {pressure + 1}\n" * copies
                self.assertEqual(repeat_until(daemon, noisy, expected, pause), expected)

                # A button that's pressed while the clock is still frozen comes up too.
                while unread_bytes(daemon.stdin):
                    time.sleep(0.01)
                time.sleep(0.2)
                expected = f"{frozen / 1e6:.3f} press fire\n{frozen / 1e6 + 0.1:.3f} release fire\n"
                os.write(daemon.stdin.fileno(), f"{frozen} 2000\n{frozen} 2520\n".encode())
                self.assertEqual(repeat_until(daemon, f"{frozen} 2520\n" * copies, expected, pause), expected)

    def test_samples_that_share_a_time_cut_no_hold_short_even_if_the_controller_is_slow(self):
        text = "".join(line * 3 for line in timed(READY_AT_13_S + stay(2200, 1) + [2000]).splitlines(keepends=True))

        # The press has to wait for room in the controller's pipe, for longer than the signal timeout.
        reading, writing = os.pipe()
        os.write(writing, b"\n" * fcntl.fcntl(writing, fcntl.F_GETPIPE_SZ))

        with as_file(text) as file, running(stdin=file, stdout=writing), open(reading) as output:
            os.close(writing)
            time.sleep(0.3)
            self.assertEqual(output.read().lstrip(), "13.400 press run\n14.000 release run\n")


class SignalTest(unittest.TestCase):
    def test_each_signal_that_asks_it_to_stop_releases(self):
        text = samples_until_mid_breath()
        for number in [signal.SIGINT, signal.SIGTERM, signal.SIGHUP, signal.SIGQUIT]:
            with self.subTest(number.name), running(text, preexec_fn=lambda: signal.signal(number, signal.SIG_DFL)) as daemon:
                self.assertEqual(events(daemon.stdout.readline()), ["press run"])
                daemon.send_signal(number)
                self.assertEqual((events(daemon.stdout.read()), daemon.wait()), (["release run"], 0))

    def test_it_plays_on_through_a_hangup_under_nohup(self):
        text = samples_until_mid_breath()
        with running(text, preexec_fn=lambda: signal.signal(signal.SIGHUP, signal.SIG_IGN)) as daemon:
            self.assertEqual(events(daemon.stdout.readline()), ["press run"])
            daemon.send_signal(signal.SIGHUP)
            self.assertEqual(events(daemon.stdout.readline()), ["release run"])
            self.assertEqual(events(daemon.communicate("0 2000\n5000 2600\n")[0]), ["press fire", "release fire"])

    def test_sigttou_doesnt_suspend_it(self):
        # The system would discard the signal if the daemon's process group were an orphan, as ours may be.
        def in_its_own_group():
            os.setpgrp()
            signal.signal(signal.SIGTTOU, signal.SIG_DFL)

        with running(timed(READY_AT_13_S + stay(2520, 0.2)), preexec_fn=in_its_own_group) as daemon:
            self.assertEqual(daemon.stdout.readline(), "13.000 press fire\n")
            daemon.send_signal(signal.SIGTTOU)
            self.assertEqual(daemon.stdout.readline(), "13.290 release fire\n")
            daemon.stdin.close()
            self.assertEqual((daemon.stdout.read(), daemon.wait()), ("", 0))

    def test_a_release_that_waits_for_the_controller_outlasts_a_signal(self):
        text = samples("held-puff")
        press = run(text).stdout.splitlines(keepends=True)[0]

        # The controller's pipe has room for the press, and not for the release.
        reading, writing = os.pipe()
        capacity = fcntl.fcntl(writing, fcntl.F_GETPIPE_SZ)
        os.write(writing, b"\n" * (capacity - len(press)))

        with as_file(text) as file, running(stdin=file, stdout=writing) as daemon, open(reading) as output:
            os.close(writing)
            while unread_bytes(reading) < capacity:
                time.sleep(0.01)
            time.sleep(0.1)
            daemon.terminate()
            time.sleep(0.1)
            self.assertEqual((events(output.read().lstrip()), daemon.wait()), (["press run", "release run"], 0))


class ControllerTest(unittest.TestCase):
    def test_it_waits_for_a_stalled_controller_that_doesnt_block(self):
        text = timed(READY_AT_13_S + breath(2000, 520) * 2000)
        reading, writing = os.pipe()
        os.set_blocking(writing, False)

        with as_file(text) as file, running(stdin=file, stdout=writing) as daemon, open(reading) as output:
            while select.select([], [writing], [], 0)[1] and daemon.poll() is None:
                time.sleep(0.01)
            os.close(writing)
            time.sleep(0.3)
            sent = output.read()
            self.assertTrue(events(sent) == ["press fire", "release fire"] * 2000, "an event was lost")
            self.assertEqual((sent.splitlines()[-1], daemon.wait()), ("1612.400 release fire", 0))

    def test_whatever_a_slow_controller_is_it_gets_every_event_once_and_in_order(self):
        text = timed(READY_AT_13_S + [2520, 2000] * 5000)
        expected = run(text).stdout.encode()
        self.assertTrue(events(expected.decode()) == ["press fire", "release fire"] * 5000)

        draw = random.Random(0)
        for way in OUTLETS:
            with self.subTest(way), outlet(*way) as (reader, writer), as_file(text) as file:
                with running(stdin=file, stdout=writer) as daemon:
                    writer.close()
                    time.sleep(0.2)
                    sent = b""

                    # A terminal ends with an error.
                    with contextlib.suppress(OSError):
                        while more := reader.read(draw.randint(1, 8000)):
                            sent += more
                            time.sleep(draw.uniform(0, 0.003))
                self.assertTrue(sent == expected, "an event was lost, cut or repeated")
                self.assertEqual(daemon.returncode, 0)

    def test_it_fails_if_the_controller_is_full_or_gone(self):
        reading, writing = os.pipe()
        os.close(reading)
        for target in ["/dev/full", writing]:
            with self.subTest(target), open(target, "w") as controller:
                result = run(timed(READY_AT_13_S + breath(2000, 520) * 2000), stdout=controller)
                self.assertEqual((result.stderr.splitlines(), result.returncode), (PROMPTS + [UNSENT], 1))

    def test_wherever_the_controller_fails_so_does_the_daemon(self):
        text = timed(READY_AT_13_S + breath(2000, 520) + stay(2200, 0.5))
        expected = run(text).stdout
        for room in range(len(expected) + 1):
            with as_file("") as controller:
                result = run(text, stdout=controller, preexec_fn=limit_files_to(room))
                controller.seek(0)
                self.assertEqual(controller.read(), expected[:room])
            outcome = (PROMPTS, 0) if room == len(expected) else (PROMPTS + [UNSENT], 1)
            self.assertEqual((result.stderr.splitlines(), result.returncode), outcome)

    def test_a_controller_that_has_gone_is_only_noticed_at_the_next_event(self):
        for pressures, outcome in [(stay(2000, 1), (PROMPTS, 0)), ([2520], (PROMPTS + [UNSENT], 1))]:
            with outlet("pipe", True) as (reader, writer):
                reader.close()
                result = run(timed(READY_AT_13_S + pressures), stdout=writer)
            self.assertEqual((result.stderr.splitlines(), result.returncode), outcome)


class MessageTest(unittest.TestCase):
    def test_messages_that_nobody_reads_leave_no_button_down(self):
        text = timed(READY_AT_13_S + stay(2520, 0.2)) + "layer 7\n" * 6000
        expected = "13.000 press fire\n13.290 release fire\n"
        for is_gone in [False, True]:
            with self.subTest(is_gone=is_gone), running(stderr=subprocess.PIPE) as daemon:
                if is_gone:
                    daemon.stderr.close()
                send(daemon, text)
                began = time.monotonic()
                self.assertEqual(repeat_until(daemon, "", expected, 0.01), expected)
                self.assertLess(time.monotonic() - began, 1)
                daemon.terminate()
                self.assertEqual(daemon.wait(), 0)

    def test_whatever_becomes_of_its_messages_the_events_and_the_status_are_the_same(self):
        # Once the choices have filled any buffer, it goes on to say each other thing that it can.
        failures = stay(1900, 18) + calibration(1900, (200, 200))
        pressures = READY_AT_13_S + breath(2000, -420) + stay(1900, 30) + failures + calibration(1900) + [2420]
        text = with_lines(timed(pressures), (12.5, "\n".join(["layer 7"] * 20_000))) + "oops\n"
        heard = run(text)
        self.assertEqual(len(set(heard.stderr.splitlines())), len(PROMPTS) + 7)

        def expect_the_same(**options):
            result = run(text, timeout=10, **options)
            self.assertEqual((result.stdout, result.returncode), (heard.stdout, 1))

        for (kind, is_blocking), is_gone in itertools.product(OUTLETS, [False, True]):
            with self.subTest(kind, is_blocking=is_blocking, is_gone=is_gone), outlet(kind, is_blocking) as (reader, writer):
                if is_gone:
                    reader.close()
                expect_the_same(stderr=writer)
                self.assertEqual(os.get_blocking(writer.fileno()), is_blocking)
        with self.subTest("a full device"), open("/dev/full", "w") as log:
            expect_the_same(stderr=log)
        with self.subTest("a file at its limit"), as_file("") as log:
            expect_the_same(stderr=log, preexec_fn=limit_files_to(100))
        with self.subTest("closed"):
            expect_the_same(preexec_fn=lambda: os.close(2))


unittest.main()
